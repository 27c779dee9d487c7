// A button for each square, laid over the drawings of the chart.
import page
import ../rules/square { Square }
import ../state/play
import ../state/stroke
import ../words

pub view Squares() {
  // A hint or another chart moves the selection too, and the focus ring mustn't be left behind.
  task keep_focus_on_selection {
    restart on play.selected

    if page.exists(".squares :focus-visible") { Window.focus("square-{play.selected.name()}") }
  }

  <div class="squares" role="group" aria-label="Chart">
    for square in Square.all() if play.sea.shows(square) key square.name() {
      <SquareButton square={square}/>
    }
  </div>
}

view SquareButton(square: Square) {
  live is_selected = play.selected == square

  <button
    id="square-{square.name()}"
    class="plain"
    class.hinted={play.hint is some(hint) and hint.square() == square}
    aria-label="{square.name()}: {words.contents(play.sea, play.sheet, square)}"
    aria-current={if @is_selected { "true" }}
    tabindex={if @is_selected { 0 } else { -1 }}
    on.click={play.select(square)}
    on.pointerdown={stroke.begin(square, event)}
    on.pointermove={stroke.extend(event)}
    on.pointerup={stroke.finish(event)}
    on.pointercancel={stroke.cancel()}
  ></button>
}
