// The tools for thinking with.
import icons { Icon }
import ../rules/line { Ending }
import ../state/keys
import ../state/moves
import ../state/play
import ../words

pub view PencilCase() {
  <div class="pencil-case"><RoseSetting/><LineTools/></div>
}

view RoseSetting() {
  <div class="rose-setting" role="group" aria-labelledby="rose-will">
    <p id="rose-will">"The rose will"</p>
    <div class="choices">
      <button class="plain" aria-pressed={not play.is_crossing} on.click={play.set_crossing(false)}>
        "Draw"
      </button>
      <button class="plain" aria-pressed={play.is_crossing} on.click={play.set_crossing(true)}>
        "Cross off"
      </button>
    </div>
  </div>
}

// A button goes away when it's pressed, so it hands the focus to the chart.
view LineTools() {
  <div class="line-tools" class.open={play.is_line_open} role="group" aria-label="Line">
    <p role="status">{words.line_status(play.sheet)}</p>
    <div class="choices">
      if play.is_line_open {
        for ending in Ending.all {
          <button
            disabled={not play.sheet.can_end_line(ending)}
            on.click={
              moves.end_line(ending)
              keys.focus_selection()
            }
          >
            {ending.label}
          </button>
        }
      } else {
        <button
          on.click={
            moves.open_line()
            keys.focus_selection()
          }
        >
          <Icon name={icons.pencil}/>"Try a line"
        </button>
      }
    </div>
  </div>
}
