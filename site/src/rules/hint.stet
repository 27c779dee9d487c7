// The next thing that a player could do, and why.
import ./chart { Chart, completes }
import ./compass { Direction }
import ./crosses { Crosses }
import ./deduction { Deduction, deductions, only_choice, finishes }
import ./flight { Leg }
import ./game { Game }
import ./puzzle { is_leg_of }
import ./reasoning { fixes, waits_in }
import ./square { Square }
import ./track

pub type Hint = mistake(Square) | crossed_off(Square, Direction) | step(Deduction)

// A hint that's true never leads the player wrong.
pub spec fn is_true_of(hint: Hint, game: Game, crosses: Crosses) -> Bool {
  (chart, answer) = (game.chart, game.puzzle.answer)
  match hint {
    :mistake(square) => chart.at(square) is :wind(_) and chart.at(square) != answer.at(square)
    :crossed_off(square, wind) =>
      chart.at(square) == :blank and answer.at(square) == :wind(wind) and crosses.has(square, wind)
    :step(step) => chart.at(step.square) == :blank
      and answer.at(step.square) == :wind(step.wind)
      // Every wind that it reasons from is right.
      and completes(answer, chart)
      // Its reason is enough: the birds that it names wait there, and leave no other wind.
      and fixes(chart, step.legs, step.square, step.wind)
      and every leg in step.legs {
        is_leg_of(leg, game.puzzle.flights) and waits_in(step.square, chart, leg)
      }
  }
}

spec fn has_wrong_wind(game: Game) -> Bool {
  any square: Square { is_true_of(:mistake(square), game, Crosses()) }
}

spec fn has_wrong_cross(game: Game, crosses: Crosses) -> Bool {
  any square: Square {
    game.chart.at(square) == :blank
      and game.puzzle.answer.at(square) is :wind(wind)
      and crosses.has(square, wind)
  }
}

// A wrong wind comes first, since nothing can be deduced from it, and then a wrong cross. Otherwise
// it's the easiest step.
pub fn next_hint(game: Game, crosses: Crosses, near: Square) -> Hint? {
  // There's a hint until the chart is won.
  claim (result is none) == game.is_won()
  claim if result is some(hint) { is_true_of(hint, game, crosses) }
  claim (result is some(:mistake(_))) == has_wrong_wind(game)
  claim if result is some(:step(_)) { not has_wrong_cross(game, crosses) }

  (chart, answer) = (game.chart, game.puzzle.answer)
  mistakes = Square.all().filter(it => chart.at(it) != :blank and chart.at(it) != answer.at(it))
  if mistakes.min_by(it => it.distance_to(near)) is some(square) { return :mistake(square) }

  wrongly_crossed =
    chart.blanks().filter(it => answer.at(it) is :wind(wind) and crosses.has(it, wind))
  if wrongly_crossed.min_by(it => it.distance_to(near)) is some(square) {
    return :crossed_off(square, try answer.wind_at(square))
  }

  legs = game.puzzle.legs
  prove finishes(answer, chart, legs)
  steps = deductions(chart, legs)
  easiest = try steps.min_by(
    step => (effort(chart, needed_legs(chart, step)), step.square.distance_to(near))
  )
  :step(Deduction { square: easiest.square, wind: easiest.wind, legs: needed_legs(chart, easiest) })
}

pub fn Hint.square(self) -> Square {
  match self {
    :mistake(square) | :crossed_off(square, _) => square
    :step(step) => step.square
  }
}

// A step may follow from its neighbors alone, or from just one of the birds that wait there.
fn needed_legs(chart: Chart, step: Deduction) -> List<Leg> {
  proved require fixes(chart, step.legs, step.square, step.wind)
  proved require every leg in step.legs { waits_in(step.square, chart, leg) }
  claim fixes(chart, result, step.square, step.wind)
  claim every leg in result { step.legs.has(leg) }

  if only_choice(chart, step.square, []) == step.wind { return [] }
  enough = step.legs.filter(leg => only_choice(chart, step.square, [leg]) == step.wind)
  if enough.min_by(leg => days_left(chart, leg)) is some(leg) { [leg] } else { step.legs }
}

// Reading the neighbors is harder than a flight of one day, and easier than one of two.
fn effort(chart: Chart, legs: [Leg]) -> Int {
  if legs.is_empty() { 3 } else { legs.sum(leg => 2 * days_left(chart, leg)) }
}

fn days_left(chart: Chart, leg: Leg) -> Int { leg.days() - track.follow(chart, leg).hops.size }
