// The compass rose, which sets the wind of the selected square.
import icons { Icon }
import ../rules/compass { Direction }
import ../state/play
import ../words
import ./layers { Arrow }

pub view Rose() {
  <div class="rose" role="group" aria-label="Wind in {play.selected.name()}">
    for wind in Direction.all { <Petal wind={wind}/> }
    <button
      class="plain eraser"
      aria-label="Rub out"
      disabled={not play.can_mark}
      on.click={play.mark(none)}
    >
      <Icon name={icons.eraser}/>
    </button>
  </div>
}

view Petal(wind: Direction) {
  <button
    class="plain petal"
    class.unlikely={not play.game.chart.allows(play.selected, wind)}
    style.--turn="{Int(wind) * 45}deg"
    aria-label="Blow {wind.label}"
    aria-pressed={play.game.chart.wind_at(play.selected) == wind}
    disabled={not play.can_mark}
    on.pointerenter={play.try_out(wind)}
    on.pointerleave={play.try_out(none)}
    on.click={play.mark(wind)}
  >
    <svg viewBox="-40 -40 80 80" aria-hidden="true"><Arrow/></svg>
  </button>
}

pub view SquareNote() {
  <div class="square-note">
    <h3>"Square {play.selected.name()}"</h3>
    if play.can_mark and play.game.winds_drawn() == 0 {
      <p class="prompt">"Pick its wind on the rose, or drag one out of the square."</p>
    }
    <p class="advice">{words.advice(play.sea, play.game, play.selected)}</p>
    <div class="pinned">
      for report in words.pin_reports(play.birds, play.selected) { <p>{report}</p> }
    </div>
    <p class="visitors">{words.visitors(play.birds, play.selected)}</p>
  </div>
}
