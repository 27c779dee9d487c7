import random
import ../setting/seas { Sea }
import ../setting/setter { ChartNumber, set_puzzle }
import ./helpers { named, small_puzzle }

test "winds read back as they were written, over whatever was there" (
  sea: Sea,
  number: ChartNumber,
  seed: u32,
) {
  set_time_limit(120s)
  var game = Game(set_puzzle(sea, number)), rng = random.new(seed)
  var other = copy game
  for square in game.chart.blanks() {
    game.mark(square, Direction.all.get(rng.below(10)))
    other.mark(square, Direction.all.get(rng.below(10)))
  }

  restore(edit other, write(game))
  expect other.chart == game.chart
}

test "a wind is written as its eighths from north, in reading order" {
  var game = Game(set_puzzle(:hauraki, 1))
  for i, name in "D1 E1 C2 D2 E2 F2 C3 C5".words().list() {
    game.mark(named(name), Direction.all[i])
  }

  expect write(game) == ".0123456........7"
}

test "text that doesn't fit leaves the chart blank" {
  var game = Game(small_puzzle())
  restore(edit game, each("", "3", "344", "9x", "é"))
  expect write(game) == ".."
}
