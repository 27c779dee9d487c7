import ./drawing/marks { pins }
import ./rules/bird { birds_on }
import ./rules/deduction { Deduction }
import ./rules/helpers { chart_of, flight_of, named }
import ./rules/reckoning { reckon }
import ./rules/track
import ./setting/setter { ChartNumber, set_puzzle }

expect any_of([:east]) == "E"
expect any_of([:east, :southeast]) == "E or SE"
expect any_of([:north, :northeast, :northwest]) == "NW, N or NE"

expect marks(Counts { ink: 0, pencil: 1, crosses: 0 }) == "1 wind in pencil"
expect marks(Counts { ink: 0, pencil: 2, crosses: 3 }) == "2 winds in pencil and 3 crosses"
expect marks(Counts { ink: 2, pencil: 1, crosses: 0 }) == "2 winds and 1 in pencil"

test "the log takes the heading out of what's left to fly" {
  leg = flight_of(:east, "A4 0, D4 3").legs()[0]
  expect work_left(reckon(leg, named("A4"), 3)) == "From A4, 3 winds must cancel out."
  expect work_left(reckon(leg, named("C5"), 2))
    == "From C5, 2 winds must add up to 1 north and 1 west."
}

// Reads "2 south and 1 east" back as the squares east and south that it means.
fn total_in(sentence: Str) -> (Int, Int) {
  var east = 0, south = 0
  parts = sentence.replace(".", "").words().list()
  for i in 1..parts.size {
    count = parts[i - 1].to_int() else continue
    way = Direction.from_name(parts[i]) else continue
    east += count * way.across
    south += count * way.down
  }

  (east, south)
}

test "the log's totals are those of the answer's own winds" (sea: Sea, number: ChartNumber) {
  set_time_limit(120s)
  puzzle = set_puzzle(sea, number)
  for bird in birds_on(puzzle.givens, puzzle.flights) {
    for flown in bird.legs {
      to_come = track.follow(puzzle.answer, flown.leg).hops[flown.track.hops.size..]
      if to_come.size < 2 { continue }
      sentence = leg_report(flown)
      expect sentence.starts_with("From {to_come[0].from.name()}, {to_come.size} winds must ")
      expect total_in(sentence)
        == (to_come.sum(it => it.wind.across), to_come.sum(it => it.wind.down))
    }
  }
}

test "a square's note says what's there, and what its neighbors allow" {
  var game = Game(set_puzzle(:hauraki, 1))
  expect advice(:hauraki, game, named("G3")) == "This is Coromandel. Only the sea has winds."
  expect advice(:hauraki, game, named("G2")) == "This wind is given. It blows south."
  game.mark(named("D2"), :southeast)
  expect advice(:hauraki, game, named("C2")) == "Its neighbors allow only S."
}

test "every square's note agrees with the pins that are drawn in it" (
  sea: Sea,
  number: ChartNumber,
) {
  set_time_limit(120s)
  puzzle = set_puzzle(sea, number)
  birds = birds_on(puzzle.givens, puzzle.flights)
  drawn = pins(birds)
  for square in Square.all() {
    expect pin_reports(birds, square) == drawn.filter(pin => pin.fix.square == square).map(pin => {
      verb = if pin.is_landfall {
        "lands"
      } else if pin.fix.day == 0 {
        "sets out"
      } else {
        "is seen"
      }

      "{birds[pin.bird].name} {verb} here on day {pin.fix.day}."
    })
  }
}

test "a hint names each bird that it needs, and the fix that ends that bird's leg" {
  flights = [
    flight_of(:north, "A2 0, A1 1"),
    flight_of(:east, "A1 0, E2 2, G2 3"),
    flight_of(:south, "B1 0, A1 1, B5 3"),
  ]

  legs = [flights[1].legs()[0], flights[2].legs()[1]]
  hint = Hint.step(Deduction { square: named("A1"), wind: :southeast, legs })
  expect explain(hint, birds_on(chart_of(". ."), flights))
    == "With every wind kept smooth, only one in A1 lets Bering reach E2 on day 2 "
      + "and Comet reach B5 on day 3."
}
