// Works out winds one square at a time, as a person would, and never guesses.
import ./chart { Chart, completes, extends, is_smooth }
import ./compass { Direction }
import ./flight { Leg, carries, days_move, explains_leg }
import ./reasoning {
  a_stuck_player_has_found, can_be_worked_out, fixes, has_a_way, is_stuck, leg_has_a_way, rules_out,
  waits_in,
}
import ./square { Square }
import ./track { Outcome }

// A blank square that only one wind fits, given its neighbors and the legs that wait in it.
pub data Deduction { square: Square, wind: Direction, legs: List<Leg> }

// Whether `full` is a way to finish the chart that keeps the rules.
pub spec fn finishes(full: Chart, chart: Chart, legs: [Leg]) -> Bool {
  completes(full, chart) and is_smooth(full) and every leg in legs { explains_leg(full, leg) }
}

// The reasoning is sound: a wind that it fixes is that of every chart that keeps the rules.
pub proof fn a_fixed_wind_is_true(
  full: Chart,
  chart: Chart,
  legs: [Leg],
  square: Square,
  wind: Direction,
) {
  require finishes(full, chart, legs) and fixes(chart, legs, square, wind)
  claim full.at(square) == :wind(wind)
}

// Whether the blanks on the way could be filled in so that the bird reaches `to` on time.
fn could_carry(chart: Chart, heading: Direction, from: Square, days: Int, to: Square) -> Bool {
  claim every fuller: Chart {
    if extends(fuller, chart) and is_smooth(fuller) and carries(fuller, heading, from, days, to) {
      result
    }
  }

  claim if result and is_smooth(chart) { has_a_way(chart, heading, from, days, to) }

  if days <= 0 { return from == to }

  // Nothing flies more than two squares a day, so most of the search ends here.
  if from.distance_to(to) > 2 * days { return false }

  match chart.at(from) {
    :land => false
    :wind(wind) => days_move(from, heading, wind) is some(next)
      and could_carry(chart, heading, next, days - 1, to)
    :blank => Direction.all.any(wind => {
      days_move(from, heading, wind) is some(next)
        and chart.allows(from, wind)
        and could_carry(chart.with_wind(from, wind), heading, next, days - 1, to)
    })
  }
}

// The winds that suit a blank square's neighbors, and leave each of these legs a way to its end.
pub fn choices(chart: Chart, square: Square, legs: [Leg]) -> List<Direction> {
  // The true wind is never ruled out.
  claim every full: Chart {
    if finishes(full, chart, legs) and full.at(square) is :wind(wind) { result.has(wind) }
  }

  // Nor is any other wind without a reason, and none is kept that has one.
  claim if chart.at(square) == :blank {
    every wind: Direction {
      if chart.allows(square, wind)
          and every leg in legs { leg_has_a_way(chart.with_wind(square, wind), leg) } {
        result.has(wind)
      }
    }
  }

  claim if is_smooth(chart) {
    every wind in result { not rules_out(chart, legs, square, wind) }
  }

  // A list of several has at least two different winds.
  claim every i in 1..result.size { result[i] != result[0] }

  Direction.all.filter(wind => {
    chart.allows(square, wind) and legs.all(leg => could_fly(chart.with_wind(square, wind), leg))
  })
}

fn could_fly(chart: Chart, leg: Leg) -> Bool {
  claim if is_smooth(chart) { result == leg_has_a_way(chart, leg) }
  claim if leg_has_a_way(chart, leg) { result }

  could_carry(chart, leg.heading, leg.from.square, leg.days(), leg.to.square)
}

// The wind that a blank square must have, if its neighbors and the legs that wait in it leave one.
pub fn only_choice(chart: Chart, square: Square, legs: [Leg]) -> Direction? {
  proved require chart.at(square) == :blank and every leg in legs { waits_in(square, chart, leg) }
  claim if result is some(wind) { fixes(chart, legs, square, wind) }
  claim every full: Chart {
    if finishes(full, chart, legs) {
      if result is some(wind) {
        full.at(square) == :wind(wind)
      } else {
        not can_be_worked_out(square, chart, legs)
      }
    }
  }

  if choices(chart, square, legs) is [wind] { wind } else { none }
}

// Every wind that follows in one step from those on the chart.
pub fn deductions(chart: Chart, legs: [Leg]) -> List<Deduction> {
  claim every found in result { fixes(chart, found.legs, found.square, found.wind) }
  claim every found in result {
    every leg in found.legs { legs.has(leg) and waits_in(found.square, chart, leg) }
  }

  claim every full: Chart {
    if finishes(full, chart, legs) {
      every found in result { full.at(found.square) == :wind(found.wind) }
    }
  }

  // No step is overlooked.
  claim every full: Chart {
    if finishes(full, chart, legs) and result.is_empty() { is_stuck(chart, legs) }
  }

  outcomes = legs.map(leg => track.follow(chart, leg).outcome)
  var found = List<Deduction>()
  blanks = chart.blanks()
  for at, square in blanks {
    invariant every full: Chart {
      if finishes(full, chart, legs) and found.is_empty() {
        every earlier in blanks[..at] { not can_be_worked_out(earlier, chart, legs) }
      }
    }

    waiting = waiting_in(square, legs, outcomes)

    // Only the legs that wait here can rule a wind out, so the rest can be left out.
    prove every leg in legs { waiting.has(leg) == waits_in(square, chart, leg) }
    prove every wind: Direction {
      rules_out(chart, legs, square, wind) == rules_out(chart, waiting, square, wind)
    }

    if only_choice(chart, square, waiting) is some(wind) {
      found.push(Deduction { square, wind, legs: waiting })
    }
  }

  found
}

fn waiting_in(square: Square, legs: [Leg], outcomes: [Outcome]) -> List<Leg> {
  claim every i, leg in legs {
    if outcomes[i] == :waiting(square) { result.has(leg) }
  }

  claim every leg in result {
    any i, other in legs { other == leg and outcomes[i] == :waiting(square) }
  }

  var waiting = List<Leg>()
  for i, leg in legs {
    if outcomes[i] == :waiting(square) { waiting.push(leg) }
  }

  waiting
}

// The chart with every wind that can be worked out.
pub fn deduce(chart: Chart, legs: [Leg]) -> Chart {
  // No way of finishing the chart is lost, and nothing that was on it changes.
  claim every full: Chart {
    if finishes(full, chart, legs) { finishes(full, result, legs) }
  }

  claim extends(result, chart)

  // A player who makes no mistake can't get stuck until they've found all of these.
  claim every full: Chart {
    if finishes(full, chart, legs) { comes_before_any_guess(result, chart, legs, full) }
  }

  var known = copy chart
  loop {
    invariant every full: Chart {
      if finishes(full, chart, legs) {
        finishes(full, known, legs) and comes_before_any_guess(known, chart, legs, full)
      }
    }

    found = deductions(known, legs)
    if found.is_empty() { return known }
    prove every step in found { can_be_worked_out(step.square, known, legs) }
    prove every step in found {
      every reached: Chart {
        if extends(reached, known) and is_stuck(reached, legs) { reached.at(step.square) != :blank }
      }
    } by {
      a_stuck_player_has_found(step.square, known, legs)
    }

    for step in found { known.set(step.square, :wind(step.wind)) }
  }
}

// Whether everyone who sets out from `start` toward `full` has the winds of `known` before they
// stick.
pub spec fn comes_before_any_guess(known: Chart, start: Chart, legs: [Leg], full: Chart) -> Bool {
  every reached: Chart {
    if extends(reached, start) and completes(full, reached) and is_stuck(reached, legs) {
      extends(reached, known)
    }
  }
}
