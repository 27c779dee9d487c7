// The card that shows a hint.
import ../state/play
import ../words

pub view HintCard() {
  <div class="hint-place" role="status">
    if play.hint is some(hint) {
      <div class="hint">
        <p>{words.explain(hint, play.birds)}</p>
        <button class="small" on.click={play.take_hint()}>
          match hint {
            :mistake(_) => "Rub it out"
            :crossed_off(_, _) => "Bring it back"
            :step(_) => "Draw it"
          }
        </button>
      </div>
    }
  </div>
}
