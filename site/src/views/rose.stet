// The compass rose, which sets the wind of the selected square.
import icons { Icon }
import ../rules/compass { Direction }
import ../state/moves
import ../state/play
import ../words
import ./shapes { Arrow, Cross, PencilArrow }

pub view Rose() {
  <div
    class="rose"
    class.crossing={play.is_crossing}
    role="group"
    aria-label="Wind in {play.selected.name()}"
  >
    for wind in Direction.all { <Petal wind={wind}/> }
    <button
      class="plain eraser"
      aria-label="Rub out"
      disabled={not play.can_mark}
      on.click={moves.rub_out()}
    >
      <Icon name={icons.eraser}/>
    </button>
  </div>
}

table petal_label(wind: Str, is_crossing: Bool, is_crossed: Bool) -> Text {
  _ | false | false => "Blow {wind}"
  _ | false | true  => "Blow {wind}, crossed off"
  _ | true  | false => "Cross off {wind}"
  _ | true  | true  => "Bring back {wind}"
}

view Petal(wind: Direction) {
  live is_crossed = play.crosses_here.has(wind)

  <button
    class="plain petal"
    class.unlikely={not play.ink_and_pencil.chart.allows(play.selected, wind)}
    style.--turn="{wind.degrees()}deg"
    aria-label={petal_label(wind.label, play.is_crossing, @is_crossed)}
    aria-pressed={
      if not play.is_crossing { play.ink_and_pencil.chart.wind_at(play.selected) == wind }
    }
    disabled={not if play.is_crossing { play.can_cross } else { play.can_mark }}
    on.pointerenter={play.try_out(wind)}
    on.pointerleave={play.try_out(none)}
    on.click={moves.pick(wind)}
  >
    <svg viewBox="-40 -40 80 80" aria-hidden="true">
      if play.is_line_open { <PencilArrow/> } else { <Arrow/> }
      // The petal is turned, so its cross is turned back to stay an X.
      if @is_crossed {
        <g transform="rotate({-wind.degrees()})"><Cross reach={19.0}/></g>
      }
    </svg>
  </button>
}

pub view SquareNote() {
  <div class="square-note">
    <h3>"Square {play.selected.name()}"</h3>
    if play.is_crossing {
      <p class="prompt">
        if play.can_cross {
          "Pick a wind to cross it off or bring it back."
        } else {
          "Only a blank square takes crosses."
        }
      </p>
    } else if play.can_mark and play.ink_and_pencil.winds_drawn() == 0 {
      <p class="prompt">"Pick its wind on the rose, or drag one out of the square."</p>
    }
    <p class="line-report">{words.line_report(play.sheet, play.selected)}</p>
    <p class="advice">{words.advice(play.sea, play.ink_and_pencil, play.selected)}</p>
    <p class="crossed-off">{words.cross_report(play.sheet, play.selected)}</p>
    <div class="pinned">
      for report in words.pin_reports(play.birds, play.selected) { <p>{report}</p> }
    </div>
    <p class="visitors">{words.visitors(play.birds, play.selected)}</p>
  </div>
}
