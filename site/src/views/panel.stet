// Everything beside the chart.
import icons { Icon }
import ../state/keys
import ../state/moves
import ../state/play
import ./finale { Congratulations }
import ./flock { FlightLog, Flock }
import ./help { Primer }
import ./hints { HintCard }
import ./pencil { PencilCase }
import ./rose { Rose, SquareNote }
import ./voyage { ChartStepper }

pub view Panel() {
  <aside class="panel">
    <Heading/>
    if play.sea == :hauraki and not play.is_won { <Primer/> }
    if not play.is_won { <PencilCase/> }
    <div class="actions" aria-live="polite">
      if play.is_won {
        <Congratulations/>
      } else {
        <section class="helm"><Rose/><SquareNote/></section>
      }
    </div>
    <div class="actions"><Tools/><HintCard/></div>
    <Flock/>
    <FlightLog bird={play.followed_bird}/>
  </aside>
}

view Heading() {
  live inked = play.counts.ink
  live total = play.game.winds_to_find()

  <header class="heading">
    <h2>{play.sea.title}</h2>
    <ChartStepper/>
    <p class="season">{play.sea.season}</p>
    <progress aria-label="Winds drawn" value={@inked} max={@total}></progress>
    <span class="tally">
      "{@inked} of {@total} winds"
      if play.counts.pencil > 0 { ", {play.counts.pencil} in pencil" }
    </span>
  </header>
}

view Tools() {
  <div class="tools">
    <button disabled={play.is_won or play.is_line_open} on.click={play.ask_for_hint()}>
      <Icon name={icons.lightbulb}/>"Hint"
    </button>
    // A press always disables it, so it hands the focus to the chart.
    <button
      disabled={not play.can_fill_in}
      on.click={
        moves.fill_in()
        keys.focus_selection()
      }
    >
      <Icon name={icons.paint_bucket}/>"Fill in"
    </button>
    <button class="ghost" disabled={not play.can_undo} on.click={moves.undo_step()}>
      <Icon name={icons.undo_2}/>"Undo"
    </button>
    <button class="ghost" disabled={not play.can_redo} on.click={moves.redo_step()}>
      <Icon name={icons.redo_2}/>"Redo"
    </button>
    <button class="ghost" disabled={not play.can_start_over} on.click={moves.ask_to_start_over()}>
      <Icon name={icons.rotate_ccw}/>"Start over"
    </button>
  </div>
}
