// The chart, in its frame.
import ../rules/square { column_name }
import ../state/play
import ./finale { Migration }
import ./layers { Clashes, CrossedOff, Land, Streams, Water, Winds }
import ./squares { Squares }
import ./tracks { Tracks }

pub view Board() {
  live sea = play.sea

  <div class="board" style.--columns={@sea.columns()} style.--rows={@sea.rows()}>
    <div class="ruler across" aria-hidden="true">
      for column in 0..@sea.columns() { <span>{column_name(column)}</span> }
    </div>
    <div class="ruler down" aria-hidden="true">
      for row in 1..=@sea.rows() { <span>"{row}"</span> }
    </div>
    <div class="layers" class.won={play.is_won} class.in-line={play.is_line_open}>
      <Water sea={@sea} chart={play.game.chart}/>
      // Winning starts the streams afresh, or those that had died down would all resume in step.
      <Streams key={play.is_won} sea={@sea} chart={play.game.chart}/>
      <Land sea={@sea}/>
      <Winds sea={@sea} chart={play.shown} sheet={play.sheet}/>
      if play.is_won { <Migration/> } else { <Tracks/> }
      <CrossedOff sea={@sea} sheet={play.sheet} shown={play.shown}/>
      <Clashes sea={@sea} clashes={play.ink_and_pencil.clashes()}/>
      <Squares/>
    </div>
  </div>
}
