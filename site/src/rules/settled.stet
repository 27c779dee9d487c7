// The blank squares whose neighbors allow only one wind.
import ./chart { Chart, completes, is_smooth }
import ./compass { Direction }
import ./square { Square }

pub spec fn is_settled(chart: Chart, square: Square, wind: Direction) -> Bool {
  chart.at(square) == :blank and every way: Direction { chart.allows(square, way) == (way == wind) }
}

pub spec fn has_settled_square(chart: Chart) -> Bool {
  any square: Square {
    any wind: Direction { is_settled(chart, square, wind) }
  }
}

pub proof fn a_settled_wind_is_true(full: Chart, chart: Chart, square: Square, wind: Direction) {
  require is_smooth(full) and is_settled(chart, square, wind)
  claim if completes(full, chart) { full.at(square) == :wind(wind) }

  if completes(full, chart) and full.at(square) is :wind(true_wind) {
    prove chart.allows(square, true_wind)
  }
}

fn settled_wind(chart: Chart, square: Square) -> Direction? {
  claim every wind: Direction { (result == wind) == is_settled(chart, square, wind) }

  if chart.at(square) != :blank { return none }
  if Direction.all.filter(wind => chart.allows(square, wind)) is [wind] { wind } else { none }
}

// The first settled square in reading order, and its wind.
pub fn first_settled(chart: Chart) -> (Square, Direction)? {
  claim (result is not none) == has_settled_square(chart)
  claim if result is some((first, wind)) {
    is_settled(chart, first, wind) and every other: Square {
      (first.row, first.column) <= (other.row, other.column)
        or every way: Direction { not is_settled(chart, other, way) }
    }
  }

  square = try Square.all().first_where(it => settled_wind(chart, it) is not none)
  (square, try settled_wind(chart, square))
}
