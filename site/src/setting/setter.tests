import ../rules/compass { Direction }
import ../rules/flight { Flight }

test "every chart on offer can be set, and suits its sea" {
  set_time_limit(180s)
  for sea in Sea.all {
    for number in 1..=charts_in_a_sea { expect_suits(sea, set_puzzle(sea, number)) }
  }
}

fn expect_suits(sea: Sea, puzzle: Puzzle) {
  expect puzzle.answer.sea() == sea.blank_chart().sea()
  expect puzzle.givens.blanks().size * 2 >= puzzle.answer.sea().size
  expect puzzle.flights.size == sea.birds
  expect legs_of(puzzle.flights).all(leg => leg.days() <= sea.longest_leg)
  expect puzzle.flights.all(flight => sea.place_at(flight.landfall().square) is not none)
}

test "every wind that's given is one that the solver couldn't do without" {
  puzzle = set_puzzle(each(Sea.hauraki, Sea.coral), each(1..=3))
  for square in puzzle.givens.sea().filter(it => puzzle.givens.at(it) != :blank) {
    var fewer = copy puzzle.givens
    fewer.set(square, :blank)
    expect deduce(fewer, legs_of(puzzle.flights)).at(square) == :blank
  }
}

// This shares nothing with the solver or its claims, so it would notice a rule that both misstate.
test "a search of every possible chart finds the answer, and no other" {
  puzzle = set_puzzle(each(Sea.hauraki, Sea.tasman), each(1..=5))
  expect search(puzzle.givens, puzzle.flights) == [puzzle.answer]
}

fn search(chart: Chart, flights: [Flight]) -> List<Chart> {
  if not flights.all(flight => is_on_course(chart, flight)) { return [] }
  square = chart.blanks().first() else return [chart]
  Direction.all
    .filter(wind => is_gentle(chart, square, wind))
    .flat_map(wind => search(chart.with_wind(square, wind), flights))
}

fn is_gentle(chart: Chart, square: Square, wind: Direction) -> Bool {
  chart.sea().all(other => {
    beside = chart.wind_at(other) else return true
    is_far = (other.column - square.column).abs() > 1 or (other.row - square.row).abs() > 1
    is_far or (Int(wind) - Int(beside) + 9) % 8 <= 2
  })
}

// Whether a bird is at each of its fixes, for as far as the chart has winds.
fn is_on_course(chart: Chart, flight: Flight) -> Bool {
  var at = flight.fixes[0].square
  for day in 1..=flight.landfall().day {
    wind = chart.wind_at(at) else return chart.at(at) == :blank
    column = at.column + flight.heading.across + wind.across
    at = Square.at(column, at.row + flight.heading.down + wind.down) else return false
    if flight.fixes.any(fix => fix.day == day and fix.square != at) { return false }
  }

  true
}

// Saved winds and shared links name a chart only by its sea and number. So if a change to the
// setter fails this test, the logbook needs a new key.
test "a sea and a number still give the puzzle that they always have" {
  expect Sea.all.map(sea => set_puzzle(sea, 1).givens.blanks().size) == [17, 41, 45, 45, 65, 78]
  expect Sea.all.map(sea => set_puzzle(sea, 5).givens.blanks().size) == [16, 35, 42, 44, 60, 80]
}
