// The tools for thinking with.
import ../state/play

pub view PencilCase() {
  <div class="pencil-case"><RoseSetting/></div>
}

view RoseSetting() {
  <div class="rose-setting" role="group" aria-labelledby="rose-will">
    <p id="rose-will">"The rose will"</p>
    <div class="choices">
      <button class="plain" aria-pressed={not play.is_crossing} on.click={play.set_crossing(false)}>
        "Draw"
      </button>
      <button class="plain" aria-pressed={play.is_crossing} on.click={play.set_crossing(true)}>
        "Cross off"
      </button>
    </div>
  </div>
}
