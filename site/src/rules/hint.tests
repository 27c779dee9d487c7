import random
import ../setting/seas { Sea }
import ../setting/setter { ChartNumber, set_puzzle }
import ./helpers { named, small_puzzle }
import ./compass

test "a wrong wind is pointed out, though it breaks no rule yet" {
  var game = Game(small_puzzle())
  game.mark(named("B3"), :southwest)
  expect next_hint(game, Crosses(), named("A1")) == :mistake(named("B3"))
}

test "a step names only the bird that it needs" {
  game = Game(small_puzzle())
  expect next_hint(game, Crosses(), named("A1")) == :step(Deduction {
    square: named("A1"),
    wind: :southeast,
    legs: game.puzzle.flights[0].legs(),
  })
}

test "hints finish any chart, whatever the player has drawn" (
  sea: Sea,
  number: ChartNumber,
  seed: u32,
) {
  set_time_limit(120s)
  var game = Game(set_puzzle(sea, number)), rng = random.new(seed)
  for square in rng.sample(game.chart.blanks(), rng.below(20)) {
    guess = rng.choice(compass.Direction.all)
    game.mark(square, if rng.chance(0.8) { game.puzzle.answer.wind_at(square) } else { guess })
  }

  while next_hint(game, Crosses(), named("A1")) is some(next) {
    game.mark(next.square(), if next is :step(step) { step.wind } else { none })
  }

  expect game.is_won()
}

test "crosses change no step, unless one is on a blank square's true wind" (
  sea: Sea,
  number: ChartNumber,
  seed: u32,
) {
  set_time_limit(120s)
  var game = Game(set_puzzle(sea, number)), crosses = Crosses(), rng = random.new(seed)
  for square in game.chart.blanks() {
    truth = game.puzzle.answer.wind_at(square)
    is_drawn = rng.chance(0.3)
    if is_drawn { game.mark(square, truth) }
    for wind in Direction.all {
      crosses.set(square, wind, (is_drawn or wind != truth) and rng.chance(0.7))
    }
  }

  expect next_hint(game, crosses, named("A1")) == next_hint(game, Crosses(), named("A1"))
  square = rng.choice(game.chart.blanks()) else return
  wind = game.puzzle.answer.wind_at(square) else panic("the answer has a blank")
  crosses.set(square, wind, true)
  expect next_hint(game, crosses, named("A1")) == :crossed_off(square, wind)
}
