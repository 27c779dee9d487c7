// A chart says what's in each square, and whether its winds keep the smoothness rule.
import ./compass { Direction }
import ./square { Square, max_side }

// Only the sea has winds. Whatever lies past the edge of a smaller chart counts as land.
pub type Cell = land | blank | wind(Direction)

pub type Chart { cells: [Cell; max_side * max_side] }

// A chart that has no sea yet.
pub fn Chart.new() -> Chart { Chart { cells: [:land; max_side * max_side] } }

pub fn Chart.at(self, square: Square) -> Cell { @cells[square.row * max_side + square.column] }

pub fn Chart.set(edit self, square: Square, cell: Cell) {
  claim @at(square) == cell
  claim every other: Square { other == square or @at(other) == old @at(other) }

  @cells[square.row * max_side + square.column] = cell
}

pub fn Chart.wind_at(self, square: Square) -> Direction? {
  if @at(square) is :wind(wind) { wind } else { none }
}

pub fn Chart.sea(self) -> List<Square> {
  claim every square: Square { result.has(square) == (@at(square) != :land) }

  Square.all().filter(square => @at(square) != :land)
}

pub fn Chart.blanks(self) -> List<Square> {
  claim every square: Square { result.has(square) == (@at(square) == :blank) }
  claim every later in 0..result.size {
    every earlier in 0..later { result[earlier] != result[later] }
  }

  Square.all().filter(square => @at(square) == :blank)
}

// The first blank square in reading order.
pub fn Chart.first_blank(self) -> Square? {
  claim every square: Square {
    if @at(square) == :blank {
      result is some(first)
        and @at(first) == :blank
        and (first.row, first.column) <= (square.row, square.column)
    }
  }

  Square.all().first_where(square => @at(square) == :blank)
}

// The smoothness rule, as the brief gives it.
pub spec fn is_smooth(chart: Chart) -> Bool {
  every a: Square {
    every b: Square {
      if a.touches(b) and chart.at(a) is :wind(first) and chart.at(b) is :wind(second) {
        first.is_near(second)
      }
    }
  }
}

// Whether this wind, in this square, would be within an eighth of a turn of all its neighbors.
pub fn Chart.allows(self, square: Square, wind: Direction) -> Bool {
  claim result == every other: Square {
    if square.touches(other) and @at(other) is :wind(beside) { wind.is_near(beside) }
  }

  Direction.all.all(side => not @clashes(square, wind, side))
}

// Whether this wind, in this square, would be too far from its neighbor on one side.
pub fn Chart.clashes(self, square: Square, wind: Direction, side: Direction) -> Bool {
  square.step(side) is some(other) and @at(other) is :wind(beside) and not wind.is_near(beside)
}

pub fn Chart.keeps_smoothness(self) -> Bool {
  claim result == is_smooth(self)

  Square.all().all(square => @at(square) is not :wind(wind) or @allows(square, wind))
}

// Whether `full` is this chart with a wind in each of its blank squares.
pub spec fn completes(full: Chart, chart: Chart) -> Bool {
  every square: Square {
    if chart.at(square) == :blank {
      full.at(square) is :wind(_)
    } else {
      full.at(square) == chart.at(square)
    }
  }
}

// Whether `fuller` is this chart with winds in some of its blank squares, or in none or all of
// them.
pub spec fn extends(fuller: Chart, chart: Chart) -> Bool {
  every square: Square {
    if chart.at(square) == :blank {
      fuller.at(square) != :land
    } else {
      fuller.at(square) == chart.at(square)
    }
  }
}

pub fn Chart.with_wind(self, square: Square, wind: Direction) -> Chart {
  claim result.at(square) == :wind(wind)
  claim every other: Square { other == square or result.at(other) == @at(other) }
  claim if is_smooth(self) and @allows(square, wind) { is_smooth(result) }

  var changed = copy self
  changed.set(square, :wind(wind))
  changed
}

pub proof fn more_winds_allow_no_more(fuller: Chart, chart: Chart) {
  require extends(fuller, chart)
  claim every square: Square {
    every wind: Direction {
      chart.allows(square, wind) or not fuller.allows(square, wind)
    }
  }
}

pub proof fn same_squares_make_same_chart(a: Chart, b: Chart) {
  claim if every square: Square { a.at(square) == b.at(square) } { a == b }

  if every square: Square { a.at(square) == b.at(square) } {
    prove every i in 0..max_side * max_side { a.cells[i] == b.cells[i] } by {
      square = Square { column: i % max_side, row: i / max_side }
      prove a.at(square) == b.at(square)
    }

    prove a.cells == b.cells
  }
}
