// The chart, in its frame.
import ../rules/puzzle { Puzzle }
import ../rules/square { Coordinate, column_name }
import ../setting/seas { Sea }
import ./layers { Land, Water, Winds }

pub view Board(sea: Sea, puzzle: Puzzle) {
  <div class="board" style.--columns={sea.columns()} style.--rows={sea.rows()}>
    <div class="ruler across" aria-hidden="true">
      for column in 0..sea.columns() { <span>{column_name(column)}</span> }
    </div>
    <div class="ruler down" aria-hidden="true">
      for row in 1..=sea.rows() { <span>"{row}"</span> }
    </div>
    <div class="layers">
      <Water sea={sea} chart={puzzle.givens}/>
      <Land sea={sea}/>
      <Winds sea={sea} chart={puzzle.givens} givens={puzzle.givens}/>
    </div>
  </div>
}
