import ./helpers { named, small_puzzle }

test "winds read back as they were written" (first: Direction?, second: Direction?) {
  var game = Game(small_puzzle()), other = Game(small_puzzle())
  game.mark(named("A1"), first)
  game.mark(named("B3"), second)
  other.mark(named("A1"), :west)
  restore(edit other, write(game))
  expect other.chart == game.chart
}

test "text that doesn't fit leaves the chart blank" {
  var game = Game(small_puzzle())
  restore(edit game, each("", "3", "344", "9x", "é"))
  expect write(game) == ".."
}
