import random
import ../setting/seas { Sea }
import ../setting/setter { ChartNumber, set_puzzle }
import ./helpers { named, small_puzzle }
import ./compass

test "a wrong wind is pointed out, though it breaks no rule yet" {
  var game = Game(small_puzzle())
  game.mark(named("B3"), :southwest)
  expect next_hint(game, named("A1")) == :mistake(named("B3"))
}

test "a step names only the bird that it needs" {
  game = Game(small_puzzle())
  expect next_hint(game, named("A1")) == :step(Deduction {
    square: named("A1"),
    wind: :southeast,
    legs: game.puzzle.flights[0].legs(),
  })
}

test "hints finish any chart, whatever the player has drawn" (
  sea: Sea,
  number: ChartNumber,
  seed: u32,
) {
  set_time_limit(120s)
  var game = Game(set_puzzle(sea, number)), rng = random.new(seed)
  for square in rng.sample(game.chart.blanks(), rng.below(20)) {
    guess = rng.choice(compass.Direction.all)
    game.mark(square, if rng.chance(0.8) { game.puzzle.answer.wind_at(square) } else { guess })
  }

  while next_hint(game, named("A1")) is some(next) {
    game.mark(next.square(), if next is :step(step) { step.wind } else { none })
  }

  expect game.is_won()
}
