import random
import ../setting/seas { Sea }
import ../setting/setter { ChartNumber, set_puzzle }
import ./helpers { named, small_puzzle }

test "a worksheet reads back as it was written" (sea: Sea, number: ChartNumber, seed: u32) {
  set_time_limit(120s)
  game = Game(set_puzzle(sea, number))
  var sheet = Worksheet(game), rng = random.new(seed)
  squares = game.chart.blanks()
  for _ in 0..rng.below(200) {
    (square, wind) = (squares[rng.below(squares.size)], Direction.of_eighths(rng.below(8)))
    if rng.chance(0.01) { sheet.open_line() }
    if rng.chance(0.2) { sheet.mark(square, wind) } else { sheet.set_cross(square, wind, true) }
  }

  expect restore(game, write(sheet)) == sheet
}

test "winds read back as they were written, over whatever was there" (
  sea: Sea,
  number: ChartNumber,
  seed: u32,
) {
  set_time_limit(120s)
  var game = Game(set_puzzle(sea, number)), rng = random.new(seed)
  var other = copy game
  for square in game.chart.blanks() {
    game.mark(square, Direction.all.get(rng.below(10)))
    other.mark(square, Direction.all.get(rng.below(10)))
  }

  restore_winds(edit other, write_winds(game))
  expect other.chart == game.chart
}

test "a wind is written as its eighths from north, in reading order" {
  var game = Game(set_puzzle(:hauraki, 1))
  for i, name in "D1 E1 C2 D2 E2 F2 C3 C5".words().list() {
    game.mark(named(name), Direction.all[i])
  }

  expect write_winds(game) == ".0123456........7"
}

test "text that doesn't fit leaves the chart blank" {
  var game = Game(small_puzzle())
  restore_winds(edit game, each("", "3", "344", "9x", "é"))
  expect write_winds(game) == ".."
}

test "crosses are two letters to a square, and aren't written when there are none" {
  var sheet = Worksheet(Game(small_puzzle()))
  expect write(sheet) == Work { winds: ".." }
  sheet.set_cross(named("A1"), :north, true)
  sheet.set_cross(named("B3"), :south, true)
  sheet.set_cross(named("B3"), :northwest, true)
  expect write(sheet) == Work { winds: "..", crosses: "abja" }
}

test "damaged crosses don't cost the ink" {
  work = Work { winds: "3.", crosses: each("", "ab", "abjaa", "zzzz", "éé") }
  expect write(restore(Game(small_puzzle()), work)) == Work { winds: "3." }
}

test "pencil is written apart from the ink, so that no release can take it for ink" {
  var sheet = Worksheet(Game(small_puzzle()))
  sheet.set_cross(named("A1"), :north, true)
  sheet.open_line()
  sheet.set_cross(named("A1"), :north, false)
  sheet.mark(named("B3"), :west)
  line = WrittenLine { winds: ".6", guess: 1, crosses_before: "abaa" }
  expect write(sheet) == Work { winds: "..", line }
}

test "a saved line that doesn't fit the ink is left out, and the ink is kept" {
  (ink, winds, guess) = each(
    ("3.", "26", some(1)),
    ("3.", ".6", some(1)),
    ("3.", "36", some(0)),
    ("3.", "36", some(-1)),
    ("3.", "36", some(2)),
    ("3.", "36", none),
    ("3.", "", none),
    ("34", "34", none),
  )

  work = Work { winds: ink, line: WrittenLine { winds, guess } }
  expect write(restore(Game(small_puzzle()), work)) == Work { winds: ink }
}
