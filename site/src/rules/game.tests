import random
import ../setting/setter { set_puzzle }
import ./helpers { chart_of, named, small_puzzle }

test "the game is won by the last right wind, and not by a full chart" {
  var game = Game(small_puzzle())
  game.mark(named("A1"), :southeast)
  expect (game.winds_drawn(), game.winds_to_find()) == (1, 2) and not game.is_won()
  game.mark(named("B3"), :southwest)
  expect not game.is_won()
  game.mark(named("B3"), :south)
  expect game.is_won()
}

test "land and given winds can't be changed" {
  var game = Game(small_puzzle())
  game.mark(named("B1"), :north)
  game.mark(named("A3"), :north)
  game.mark(named("A3"), none)
  expect game.chart == chart_of(". #\n# #\nS .")
}

test "a clash is listed once, and goes when its wind is rubbed out" {
  var game = Game(small_puzzle())
  game.mark(named("B3"), :east)
  expect game.clashes() == [Clash { first: named("A3"), second: named("B3") }]
  game.mark(named("B3"), none)
  expect game.clashes().is_empty()
}

test "every pair of neighbors that breaks the smoothness rule is a clash" (seed: u32) {
  var game = Game(set_puzzle(:hauraki, 1)), rng = random.new(seed)
  for square in game.chart.blanks() { game.mark(square, rng.choice(Direction.all)) }

  var expected = List<Clash>()
  sea = game.chart.sea()
  for i, first in sea {
    for second in sea[i + 1..] {
      (some(a), some(b)) = (game.chart.wind_at(first), game.chart.wind_at(second)) else continue
      if first.touches(second) and not a.is_near(b) { expected.push(Clash { first, second }) }
    }
  }

  expect game.clashes().size == expected.size and expected.all(it => game.clashes().has(it))
}
