// How a bird moves, and what's known of its flight.
import ./chart { Chart }
import ./compass { Direction }
import ./square { Square, max_side }

// A flight is never longer than this, since there are no more squares to cross.
pub type Day = Int where 0 <= it <= max_side * max_side

// Where a bird was after so many days.
pub data Fix { day: Day, square: Square }

// The first fix is the departure, the last is the landfall, and any between are sightings.
pub data Flight { heading: Direction, fixes: List<Fix> }
  where fixes.size >= 2 and fixes[0].day == 0,
    every i in 1..fixes.size { fixes[i - 1].day < fixes[i].day }

// The part of a flight from one fix to the next.
pub data Leg { heading: Direction, from: Fix, to: Fix } where from.day < to.day

// Where a day's flight from this square ends. It's none if that's off every chart.
pub fn days_move(from: Square, heading: Direction, wind: Direction) -> Square? {
  // Every day's move is exactly the heading plus the wind.
  claim every to: Square {
    (result == to)
      == (to.column - from.column == heading.across + wind.across
        and to.row - from.row == heading.down + wind.down)
  }

  Square.at(from.column + heading.across + wind.across, from.row + heading.down + wind.down)
}

// Whether the chart's winds carry a bird from one square to another in exactly so many days.
pub spec fn carries(chart: Chart, heading: Direction, from: Square, days: Int, to: Square) -> Bool {
  if days <= 0 { return from == to }
  :wind(wind) = chart.at(from) else return false
  days_move(from, heading, wind) is some(next) and carries(chart, heading, next, days - 1, to)
}

// The rule for a flight: from its departure, the winds bring the bird to each fix on its day.
pub spec fn explains(chart: Chart, flight: Flight) -> Bool {
  every fix in flight.fixes {
    carries(chart, flight.heading, flight.fixes[0].square, fix.day, fix.square)
  }
}

pub spec fn explains_leg(chart: Chart, leg: Leg) -> Bool {
  carries(chart, leg.heading, leg.from.square, leg.to.day - leg.from.day, leg.to.square)
}

pub fn Flight.departure(self) -> Fix { @fixes[0] }
pub fn Flight.landfall(self) -> Fix { @fixes[@fixes.size - 1] }

pub fn Flight.legs(self) -> List<Leg> {
  claim result.size == @fixes.size - 1
  claim every i, leg in result {
    leg.heading == @heading and leg.from == @fixes[i] and leg.to == @fixes[i + 1]
  }

  List.filled_by(@fixes.size - 1, i => Leg {
    heading: @heading,
    from: @fixes[i],
    to: @fixes[i + 1],
  })
}

// The flight as one leg, without its sightings.
pub fn Flight.whole(self) -> Leg {
  Leg { heading: @heading, from: @departure(), to: @landfall() }
}

pub fn Leg.days(self) -> Int { @to.day - @from.day }

// A bird that passes through `middle` reaches `to` just if one that starts from there does. So
// each leg of a flight can be worked out by itself.
pub proof fn carries_on(
  chart: Chart,
  heading: Direction,
  from: Square,
  before: Int,
  middle: Square,
  after: Int,
  to: Square,
) {
  require before >= 0 and after >= 0 and carries(chart, heading, from, before, middle)
  claim carries(chart, heading, from, before + after, to)
    == carries(chart, heading, middle, after, to)

  if before > 0 and chart.at(from) is :wind(wind) and days_move(from, heading, wind) is some(next) {
    carries_on(chart, heading, next, before - 1, middle, after, to)
  }
}

pub proof fn legs_explain_flight(chart: Chart, flight: Flight) {
  claim if flight.legs() returns legs {
    explains(chart, flight) == every leg in legs { explains_leg(chart, leg) }
  }

  start = flight.fixes[0].square
  prove every i in 1..flight.fixes.size {
    if carries(chart, flight.heading, start, flight.fixes[i - 1].day, flight.fixes[i - 1].square) {
      carries(chart, flight.heading, start, flight.fixes[i].day, flight.fixes[i].square) == carries(
        chart,
        flight.heading,
        flight.fixes[i - 1].square,
        flight.fixes[i].day - flight.fixes[i - 1].day,
        flight.fixes[i].square,
      )
    }
  } by {
    (from, to) = (flight.fixes[i - 1], flight.fixes[i])
    carries_on(chart, flight.heading, start, from.day, from.square, to.day - from.day, to.square)
  }
}
