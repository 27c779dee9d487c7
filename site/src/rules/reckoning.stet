// What the winds on the rest of a leg have to add up to, once the bird's heading is taken out.
import ./chart { Chart }
import ./compass { Direction }
import ./flight { Day, Leg, carries, days_move }
import ./square { Square }

// Starting in `from`, the winds of so many days push the bird this far in all. West and north are
// negative.
pub data Reckoning { from: Square, days: Day, east: Int, south: Int }

pub fn reckon(leg: Leg, from: Square, days: Day) -> Reckoning {
  claim result.from == from and result.days == days
  claim every chart: Chart {
    carries(chart, leg.heading, from, days, leg.to.square) == adds_up(chart, leg.heading, result)
  }

  (to, heading) = (leg.to.square, leg.heading)
  sum = Reckoning {
    from,
    days,
    east: to.column - from.column - days * heading.across,
    south: to.row - from.row - days * heading.down,
  }

  prove every chart: Chart {
    carries(chart, heading, from, days, to) == adds_up(chart, heading, sum)
  } by {
    a_flight_is_its_headings_plus_its_winds(chart, heading, from, days, to)
  }

  sum
}

// Whether the bird meets a wind on each of those days, and they come to just that total.
pub spec fn adds_up(chart: Chart, heading: Direction, sum: Reckoning) -> Bool {
  winds_met(chart, heading, sum.from, sum.days) == some((sum.east, sum.south))
}

// The total of the winds that a bird meets in so many days. It's none if it runs out of winds.
spec fn winds_met(chart: Chart, heading: Direction, from: Square, days: Int) -> (Int, Int)? {
  if days <= 0 { return (0, 0) }
  :wind(wind) = chart.at(from) else return none
  (east, south) = try winds_met(chart, heading, try days_move(from, heading, wind), days - 1)
  (east + wind.across, south + wind.down)
}

proof fn a_flight_is_its_headings_plus_its_winds(
  chart: Chart,
  heading: Direction,
  from: Square,
  days: Int,
  to: Square,
) {
  require days >= 0
  claim carries(chart, heading, from, days, to)
    == (winds_met(chart, heading, from, days) == some(
      (to.column - from.column - days * heading.across, to.row - from.row - days * heading.down)
    ))

  if days > 0 and chart.at(from) is :wind(wind) and days_move(from, heading, wind) is some(next) {
    a_flight_is_its_headings_plus_its_winds(chart, heading, next, days - 1, to)
  }
}
