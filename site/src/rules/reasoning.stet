// What it means to work a wind out without guessing. The solver and the hints are held to this.
import ./chart { Chart, extends, is_smooth }
import ./compass { Direction }
import ./flight { Leg, carries, carries_on, days_move }
import ./square { Square }

// Whether the winds so far bring a bird to this blank square, with days of its leg still to fly.
pub spec fn waits_in(square: Square, chart: Chart, leg: Leg) -> Bool {
  chart.at(square) == :blank and any day in 0..leg.to.day - leg.from.day {
    carries(chart, leg.heading, leg.from.square, day, square)
  }
}

// A bird that has come to `at` can only wait there, or somewhere that the wind there sends it.
pub proof fn waits_no_earlier(chart: Chart, leg: Leg, flown: Int, at: Square) {
  require flown >= 0 and carries(chart, leg.heading, leg.from.square, flown, at)
  claim every square: Square {
    if waits_in(square, chart, leg) {
      flown < leg.to.day - leg.from.day
        and (square == at
          or chart.at(at) is :wind(wind) and days_move(at, leg.heading, wind) is not none)
    }
  }

  prove every square: Square {
    every day in 0..leg.to.day - leg.from.day {
      if chart.at(square) == :blank and carries(chart, leg.heading, leg.from.square, day, square) {
        flown <= day and carries(chart, leg.heading, at, day - flown, square)
      }
    }
  } by {
    if day < flown {
      carries_on(chart, leg.heading, leg.from.square, day, square, flown - day, at)
    } else {
      carries_on(chart, leg.heading, leg.from.square, flown, at, day - flown, square)
    }
  }
}

// Whether more winds could be drawn, smoothly, that take a bird to `to` on time. The blanks off its
// route can stay blank, so this asks about one bird and never about the whole puzzle.
pub spec fn has_a_way(
  chart: Chart,
  heading: Direction,
  from: Square,
  days: Int,
  to: Square,
) -> Bool {
  any fuller: Chart {
    extends(fuller, chart) and is_smooth(fuller) and carries(fuller, heading, from, days, to)
  }
}

pub spec fn leg_has_a_way(chart: Chart, leg: Leg) -> Bool {
  has_a_way(chart, leg.heading, leg.from.square, leg.to.day - leg.from.day, leg.to.square)
}

// A wind is ruled out if it clashes with a neighbor, or strands a bird that waits in the square.
pub spec fn rules_out(chart: Chart, legs: [Leg], square: Square, wind: Direction) -> Bool {
  not chart.allows(square, wind) or any leg in legs {
    waits_in(square, chart, leg) and not leg_has_a_way(chart.with_wind(square, wind), leg)
  }
}

// Whether a blank square's neighbors, and these legs, rule out every wind but this one.
pub spec fn fixes(chart: Chart, legs: [Leg], square: Square, wind: Direction) -> Bool {
  chart.at(square) == :blank
    and every other: Direction { other == wind or rules_out(chart, legs, square, other) }
}

pub spec fn can_be_worked_out(square: Square, chart: Chart, legs: [Leg]) -> Bool {
  any wind: Direction { fixes(chart, legs, square, wind) }
}

// A player who's stuck, and has blanks left, would have to guess.
pub spec fn is_stuck(chart: Chart, legs: [Leg]) -> Bool {
  every square: Square { not can_be_worked_out(square, chart, legs) }
}

pub proof fn a_stuck_player_has_found(square: Square, chart: Chart, legs: [Leg]) {
  require can_be_worked_out(square, chart, legs)
  claim every reached: Chart {
    if extends(reached, chart) and is_stuck(reached, legs) { reached.at(square) != :blank }
  }

  prove every reached: Chart {
    if extends(reached, chart) and reached.at(square) == :blank {
      can_be_worked_out(square, reached, legs)
    }
  } by {
    prove every wind: Direction {
      if fixes(chart, legs, square, wind) { fixes(reached, legs, square, wind) }
    } by {
      more_winds_fix_too(reached, chart, legs, square, wind)
    }
  }
}

pub proof fn more_winds_carry_too(
  fuller: Chart,
  chart: Chart,
  heading: Direction,
  from: Square,
  days: Int,
  to: Square,
) {
  require extends(fuller, chart)
  claim if carries(chart, heading, from, days, to) { carries(fuller, heading, from, days, to) }
}

// Drawing more winds never spoils a step, so a player can take the steps in any order.
proof fn more_winds_fix_too(
  fuller: Chart,
  chart: Chart,
  legs: [Leg],
  square: Square,
  wind: Direction,
) {
  require extends(fuller, chart) and fuller.at(square) == :blank
  require fixes(chart, legs, square, wind)
  claim fixes(fuller, legs, square, wind)

  prove every leg in legs {
    if waits_in(square, chart, leg) { waits_in(square, fuller, leg) }
  } by {
    prove every day in 0..leg.to.day - leg.from.day {
      if carries(chart, leg.heading, leg.from.square, day, square) {
        carries(fuller, leg.heading, leg.from.square, day, square)
      }
    } by {
      more_winds_carry_too(fuller, chart, leg.heading, leg.from.square, day, square)
    }
  }
}
