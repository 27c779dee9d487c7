// All that a player has put on a chart: the game, whose winds are in ink, and the notes beside it.
import ./compass { Direction }
import ./crosses { Crosses, is_one_change }
import ./game { Game }
import ./square { Square }

pub type Worksheet { pub readonly game: Game, pub readonly crosses: Crosses }
  claim are_at_sea(@crosses, @game)
  claim every method { @game.puzzle == old @game.puzzle }

// Land and given winds have no crosses.
pub spec fn are_at_sea(crosses: Crosses, game: Game) -> Bool {
  every square: Square { game.can_change(square) or crosses.bits(square) == 0 }
}

pub fn Worksheet.new(take game: Game, take crosses: Crosses = Crosses()) -> Worksheet {
  proved require are_at_sea(crosses, game)

  Worksheet { game, crosses }
}

pub fn Worksheet.can_mark(self, square: Square) -> Bool {
  @game.can_change(square) and not @game.is_won()
}

// Draws a wind in a square, or rubs it out. Its crosses wait underneath.
pub fn Worksheet.mark(edit self, square: Square, wind: Direction?) {
  claim @crosses == old @crosses

  if @can_mark(square) { @game.mark(square, wind) }
}

pub fn Worksheet.can_cross(self, square: Square) -> Bool { @game.chart.at(square) == :blank }

// Crosses a wind off in a blank square, or brings it back.
pub fn Worksheet.set_cross(edit self, square: Square, wind: Direction, is_crossed: Bool) {
  claim @game == old @game
  claim if @game.chart.at(square) == :blank {
    is_one_change(old @crosses, @crosses, square, wind, is_crossed)
  } else {
    @crosses == old @crosses
  }

  if @can_cross(square) { @crosses.set(square, wind, is_crossed) }
}

// A wind hides its square's crosses.
pub fn Worksheet.crosses_shown(self, square: Square) -> List<Direction> {
  claim every wind: Direction {
    result.has(wind) == (@crosses.has(square, wind) and @game.chart.at(square) == :blank)
  }

  if @can_cross(square) { @crosses.at(square) } else { [] }
}

// The winds that aren't crossed off in a square, and suit its neighbors.
pub fn Worksheet.winds_left(self, square: Square) -> List<Direction> {
  claim every wind: Direction {
    result.has(wind) == (not @crosses.has(square, wind) and @game.chart.allows(square, wind))
  }

  Direction.all.filter(wind => not @crosses.has(square, wind) and @game.chart.allows(square, wind))
}

pub fn Worksheet.start_over(edit self) {
  claim @game.chart == @game.puzzle.givens and @crosses == Crosses()

  @game.start_over()
  @crosses = Crosses()
}
