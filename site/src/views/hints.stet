// The card that shows a hint.
import ../state/moves
import ../state/play
import ../words

pub view HintCard() {
  // On a phone, the card may be below the screen.
  task come_into_sight {
    restart on play.hint

    if play.hint is not none { Window.scroll_into_view("hint") }
  }

  <div class="hint-place" role="status">
    if play.hint is some(hint) {
      <div id="hint" class="hint">
        <p>{words.explain(hint, play.birds)}</p>
        <button class="small" on.click={moves.take_hint()}>
          match hint {
            :mistake(_) => "Rub it out"
            :crossed_off(_, _) => "Bring it back"
            :step(_) => "Draw it"
          }
        </button>
      </div>
    }
  </div>
}
