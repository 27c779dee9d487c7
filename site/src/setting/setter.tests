import codec
import sha256
import ../rules/compass { Direction }
import ../rules/flight { Flight }

test "every chart on offer can be set, and suits its sea" {
  set_time_limit(180s)
  for sea in Sea.all {
    for number in 1..=charts_in_a_sea { expect_suits(sea, set_puzzle(sea, number)) }
  }
}

fn expect_suits(sea: Sea, puzzle: Puzzle) {
  expect puzzle.answer.sea() == sea.blank_chart().sea()
  expect puzzle.givens.blanks().size * 2 >= puzzle.answer.sea().size
  expect puzzle.flights.size == sea.birds
  expect legs_of(puzzle.flights).all(leg => leg.days() <= sea.longest_leg)
  expect puzzle.flights.all(flight => sea.place_at(flight.landfall().square) is not none)

  // Each bird sets out from a square of its own, in the sea beside a coast.
  departures = puzzle.flights.map(flight => flight.departure().square)
  expect Set.of(departures).size == departures.size
  for departure in departures {
    expect puzzle.givens.at(departure) != :land
    expect Square.all().any(it => it.touches(departure) and sea.place_at(it) is not none)
  }
}

test "on every chart, each wind that's given is one that the solver couldn't do without" {
  set_time_limit(180s)
  for sea in Sea.all {
    for number in 1..=charts_in_a_sea {
      puzzle = set_puzzle(sea, number)
      for square in puzzle.givens.sea().filter(it => puzzle.givens.at(it) != :blank) {
        var fewer = copy puzzle.givens
        fewer.set(square, :blank)
        expect deduce(fewer, legs_of(puzzle.flights)).at(square) == :blank
      }
    }
  }
}

test "no two charts of a sea have the same answer" {
  set_time_limit(180s)
  for sea in Sea.all {
    answers = List.filled_by(charts_in_a_sea, i => set_puzzle(sea, i + 1).answer)
    numbers = List.filled_by(charts_in_a_sea, i => i + 1)
    expect numbers.filter(it => answers[..it - 1].has(answers[it - 1])) == []
  }
}

// This shares nothing with the solver or its claims, so it would notice a rule that both misstate.
test "a search of every possible chart finds the answer, and no other" {
  puzzle = set_puzzle(each(Sea.hauraki, Sea.tasman), each(1..=5))
  expect search(puzzle.givens, puzzle.flights) == [puzzle.answer]
}

fn search(chart: Chart, flights: [Flight]) -> List<Chart> {
  if not flights.all(flight => is_on_course(chart, flight)) { return [] }
  square = chart.blanks().first() else return [chart]
  Direction.all
    .filter(wind => is_gentle(chart, square, wind))
    .flat_map(wind => search(chart.with_wind(square, wind), flights))
}

fn is_gentle(chart: Chart, square: Square, wind: Direction) -> Bool {
  chart.sea().all(other => {
    beside = chart.wind_at(other) else return true
    is_far = (other.column - square.column).abs() > 1 or (other.row - square.row).abs() > 1
    is_far or (Int(wind) - Int(beside) + 9) % 8 <= 2
  })
}

// Whether a bird is at each of its fixes, for as far as the chart has winds.
fn is_on_course(chart: Chart, flight: Flight) -> Bool {
  var at = flight.fixes[0].square
  for day in 1..=flight.landfall().day {
    wind = chart.wind_at(at) else return chart.at(at) == :blank
    column = at.column + flight.heading.across + wind.across
    at = Square.at(column, at.row + flight.heading.down + wind.down) else return false
    if flight.fixes.any(fix => fix.day == day and fix.square != at) { return false }
  }

  true
}

// All that makes a puzzle what it is: the land, every wind, which are given, and each bird in
// order.
fn written_out(puzzle: Puzzle) -> Text {
  squares = puzzle.answer.sea().map(square => {
    wind = puzzle.answer.wind_at(square) else panic("the answer has a blank")
    "{square.name()}={wind.initials}{if puzzle.givens.at(square) == :blank { "" } else { "*" }}"
  })

  flights = puzzle.flights.map(flight => {
    fixes = flight.fixes.map(fix => "{fix.square.name()} {fix.day}")
    "{flight.heading.label}: {fixes.join(", ")}"
  })

  ([squares.join(" ")] + flights).join("\n")
}

test "the first chart is the one that the page tests play" {
  expect written_out(set_puzzle(:hauraki, 1)).lines() == [
    "C1=S D1=SE E1=E B2=SW* C2=S D2=SE E2=SE F2=SE G2=S* B3=SW* C3=S D3=S E3=S F3=S "
      + "B4=SW C4=SW D4=SW E4=SW F4=SW C5=W D5=W* E5=W*",
    "west: F2 0, E4 2, A5 4",
    "north: F4 0, E4 1, C4 3, A4 5",
    "southwest: E1 0, E2 1, C6 3",
  ]
}

fn digest(puzzles: [Puzzle]) -> Text {
  codec.hex(sha256.sha256(puzzles.map(it => written_out(it)).join("\n\n"))[..8])
}

// Saved work names its puzzle only by a sea and a seed. So if a change to the setter fails this
// test or the next, the logbook needs new keys for its charts.
test "a sea and a seed still give the puzzle that they always have" {
  set_time_limit(180s)
  digests = Sea.all.map(
    sea => "{sea.name} {digest(List.filled_by(charts_in_a_sea, i => puzzle_from(sea, i + 1)))}"
  )

  expect digests == [
    "hauraki 2638666b714392d8",
    "tasman ebeb1bdd641288e2",
    "coral 86ce547546fdf09f",
    "yellow f3b1e7f7698903b9",
    "bering dc5f4fc0e3e41139",
    "pacific a159ebdbd4137c31",
  ]
}

test "only the charts that were repeats have other seeds, and they keep their new puzzles" {
  numbers = List.filled_by(charts_in_a_sea, i => i + 1)
  expect Sea.all[1..].all(sea => numbers.all(it => seed_of(sea, it) == it))
  reset = numbers.filter(it => seed_of(:hauraki, it) != it)
  expect reset
    == [20, 30, 39, 41, 45, 48, 49, 51, 53, 54, 60, 61, 70, 71, 74, 75, 80, 83, 86, 87, 89, 94, 95]
  expect digest(reset.map(it => set_puzzle(:hauraki, it))) == "53b8de00247f9406"
}
