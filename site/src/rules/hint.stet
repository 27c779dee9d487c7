// The next thing that a player could do, and why.
import ./chart { Chart }
import ./deduction { Deduction, choices, deductions, finishes }
import ./flight { Leg }
import ./game { Game }
import ./puzzle { legs_of }
import ./square { Square }
import ./track

pub type Hint = mistake(Square) | step(Deduction)

// A wrong wind comes first, since nothing can be deduced from it. Then it's the easiest step.
pub fn next_hint(game: Game, near: Square) -> Hint? {
  // A hint never leads the player wrong.
  claim if result is some(:mistake(square)) {
    game.chart.at(square) is :wind(_) and game.chart.at(square) != game.puzzle.answer.at(square)
  }

  claim if result is some(:step(step)) {
    game.chart.at(step.square) == :blank and game.puzzle.answer.at(step.square) == :wind(step.wind)
  }

  (chart, answer) = (game.chart, game.puzzle.answer)
  mistakes = Square.all().filter(it => chart.at(it) != :blank and chart.at(it) != answer.at(it))
  if mistakes.min_by(it => it.distance_to(near)) is some(square) { return :mistake(square) }

  legs = legs_of(game.puzzle.flights)
  prove finishes(answer, chart, legs)
  steps = deductions(chart, legs)
  easiest = try steps.min_by(
    step => (effort(chart, needed_legs(chart, step)), step.square.distance_to(near))
  )
  :step(Deduction { square: easiest.square, wind: easiest.wind, legs: needed_legs(chart, easiest) })
}

pub fn Hint.square(self) -> Square {
  match self {
    :mistake(square) => square
    :step(step) => step.square
  }
}

// A step may follow from its neighbors alone, or from just one of the birds that wait there.
fn needed_legs(chart: Chart, step: Deduction) -> List<Leg> {
  if choices(chart, step.square, []).size == 1 { return [] }
  enough = step.legs.filter(leg => choices(chart, step.square, [leg]).size == 1)
  if enough.min_by(leg => days_left(chart, leg)) is some(leg) { [leg] } else { step.legs }
}

// Reading the neighbors is harder than a flight of one day, and easier than one of two.
fn effort(chart: Chart, legs: [Leg]) -> Int {
  if legs.is_empty() { 3 } else { legs.sum(leg => 2 * days_left(chart, leg)) }
}

fn days_left(chart: Chart, leg: Leg) -> Int { leg.days() - track.follow(chart, leg).hops.size }
