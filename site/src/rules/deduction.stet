// Works out winds one square at a time, as a person would, and never guesses.
import ./chart { Chart, completes, is_smooth }
import ./compass { Direction }
import ./flight { Leg, carries, days_move, explains_leg }
import ./square { Square }
import ./track { Ending }

// A blank square that only one wind fits, given its neighbors and the legs that wait in it.
pub data Deduction { square: Square, wind: Direction, legs: List<Leg> }

// Whether `full` is a way to finish the chart that keeps the rules.
pub spec fn finishes(full: Chart, chart: Chart, legs: [Leg]) -> Bool {
  completes(full, chart) and is_smooth(full) and every leg in legs { explains_leg(full, leg) }
}

// Whether the blanks on the way could be filled in so that the bird reaches `to` on time.
fn could_carry(chart: Chart, heading: Direction, from: Square, days: Int, to: Square) -> Bool {
  claim every full: Chart {
    if completes(full, chart) and is_smooth(full) and carries(full, heading, from, days, to) {
      result
    }
  }

  if days <= 0 { return from == to }

  // Nothing flies more than two squares a day, so most of the search ends here.
  if from.distance_to(to) > 2 * days { return false }

  match chart.at(from) {
    :land => false
    :wind(wind) => days_move(from, heading, wind) is some(next)
      and could_carry(chart, heading, next, days - 1, to)
    :blank => Direction.all.any(wind => {
      days_move(from, heading, wind) is some(next)
        and chart.allows(from, wind)
        and could_carry(chart.with_wind(from, wind), heading, next, days - 1, to)
    })
  }
}

// The winds that suit a blank square's neighbors, and leave each of these legs a way to its end.
pub fn choices(chart: Chart, square: Square, legs: [Leg]) -> List<Direction> {
  // The true wind is never ruled out.
  claim every full: Chart {
    if finishes(full, chart, legs) and full.at(square) is :wind(wind) { result.has(wind) }
  }

  Direction.all.filter(wind => {
    chart.allows(square, wind) and legs.all(leg => {
      could_carry(
        chart.with_wind(square, wind),
        leg.heading,
        leg.from.square,
        leg.days(),
        leg.to.square,
      )
    })
  })
}

// Every wind that follows in one step from those on the chart.
pub fn deductions(chart: Chart, legs: [Leg]) -> List<Deduction> {
  claim every found in result { chart.at(found.square) == :blank }
  claim every full: Chart {
    if finishes(full, chart, legs) {
      every found in result { full.at(found.square) == :wind(found.wind) }
    }
  }

  endings = legs.map(leg => track.follow(chart, leg).ending)
  var found = List<Deduction>()
  for square in chart.blanks() {
    waiting = waiting_in(square, legs, endings)
    if choices(chart, square, waiting) is [wind] {
      found.push(Deduction { square, wind, legs: waiting })
    }
  }

  found
}

fn waiting_in(square: Square, legs: [Leg], endings: [Ending]) -> List<Leg> {
  claim every leg in result { legs.has(leg) }

  var waiting = List<Leg>()
  for i, leg in legs {
    if endings[i] == :waiting(square) { waiting.push(leg) }
  }

  waiting
}

// The chart with every wind that can be worked out.
pub fn deduce(chart: Chart, legs: [Leg]) -> Chart {
  // No way of finishing the chart is lost, and nothing that was on it changes.
  claim every full: Chart {
    if finishes(full, chart, legs) { finishes(full, result, legs) }
  }

  claim every square: Square {
    if chart.at(square) == :blank {
      result.at(square) != :land
    } else {
      result.at(square) == chart.at(square)
    }
  }

  var known = copy chart
  loop {
    found = deductions(known, legs)
    if found.is_empty() { return known }
    for step in found { known.set(step.square, :wind(step.wind)) }
  }
}
