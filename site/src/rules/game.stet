// A puzzle that's being played.
import ./chart { Chart, same_squares_make_same_chart }
import ./compass { Direction }
import ./puzzle { Puzzle, solves }
import ./square { Square }

pub type Game { pub readonly puzzle: Frozen<Puzzle>, pub readonly chart: Chart }
  // The player can put a wind in any square that began blank, and can change nothing else.
  claim every square: Square {
    if @puzzle.givens.at(square) == :blank {
      @chart.at(square) != :land
    } else {
      @chart.at(square) == @puzzle.givens.at(square)
    }
  }
  claim every method { @puzzle == old @puzzle }

// Two neighbors whose winds are more than an eighth of a turn apart.
pub data Clash { first: Square, second: Square }

pub fn Game.new(take puzzle: Puzzle) -> Game {
  chart = copy puzzle.givens
  Game { puzzle: Frozen.of(puzzle), chart }
}

pub fn Game.can_change(self, square: Square) -> Bool { @puzzle.givens.at(square) == :blank }

// Draws a wind in a square, or rubs it out. It does nothing on land, or to a given wind.
pub fn Game.mark(edit self, square: Square, wind: Direction?) {
  claim if @can_change(square) { @chart.wind_at(square) == wind }
  claim every other: Square { other == square or @chart.at(other) == old @chart.at(other) }

  if not @can_change(square) { return }
  @chart.set(square, if wind is some(drawn) { :wind(drawn) } else { :blank })
}

pub fn Game.start_over(edit self) {
  claim @chart == @puzzle.givens

  @chart = @puzzle.givens
}

pub fn Game.winds_to_find(self) -> Int { @puzzle.givens.blanks().size }
pub fn Game.winds_drawn(self) -> Int { @winds_to_find() - @chart.blanks().size }

pub fn Game.is_won(self) -> Bool {
  // Any chart that keeps the rules wins, and no other does.
  claim result == solves(@chart, @puzzle.givens, @puzzle.flights)

  proof same_squares_make_same_chart(@chart, @puzzle.answer)
  @chart == @puzzle.answer
}

pub spec fn are_at_odds(chart: Chart, a: Square, b: Square) -> Bool {
  a.touches(b)
    and chart.at(a) is :wind(first)
    and chart.at(b) is :wind(second)
    and not first.is_near(second)
}

// Each pair is listed once, since only the sides that come later in reading order are looked at.
pub fn Game.clashes(self) -> List<Clash> {
  claim every clash in result { are_at_odds(@chart, clash.first, clash.second) }
  claim every a: Square {
    every b: Square {
      if are_at_odds(@chart, a, b) {
        result.has(Clash { first: a, second: b }) or result.has(Clash { first: b, second: a })
      }
    }
  }

  @chart.sea().flat_map(first => @clashes_after(first))
}

fn Game.clashes_after(self, first: Square) -> List<Clash> {
  claim every clash in result { are_at_odds(@chart, clash.first, clash.second) }
  claim every second: Square {
    if are_at_odds(@chart, first, second)
        and (first.row, first.column) < (second.row, second.column) {
      result.has(Clash { first, second })
    }
  }

  var found = List<Clash>()
  wind = @chart.wind_at(first) else return found
  for side in [Direction.east, :southeast, :south, :southwest] {
    second = first.step(side) else continue
    if @chart.clashes(first, wind, side) { found.push(Clash { first, second }) }
  }

  found
}
