// Where the winds on a chart take a bird, which is what the page draws.
import ./chart { Chart, completes }
import ./compass { Direction }
import ./flight {
  Flight, Leg, carries, carries_on, days_move, explains, explains_leg, legs_explain_flight,
}
import ./reasoning { waits_in, waits_no_earlier }
import ./square { Square }

// One day of a track: the square that the bird began in, and the wind there.
pub data Hop { from: Square, wind: Direction }

pub type Outcome =
  // The bird is at its fix, on the right day.
  | arrived
  // It has days left, and begins the next in a square that's still blank.
  | waiting(Square)
  // It's somewhere else on the day of its fix.
  | missed(Square)
  // It has left the sea before that day.
  | lost

pub data Track { hops: List<Hop>, outcome: Outcome }

// Each hop starts where the rules put the bird on that day, and has the wind of that square. The
// hops go on to the end of the leg, unless the bird comes to where there's no wind.
pub spec fn traces(hops: [Hop], chart: Chart, leg: Leg) -> Bool {
  (start, days) = (leg.from.square, leg.to.day - leg.from.day)
  hops.size <= days
    and every day, hop in hops {
      carries(chart, leg.heading, start, day, hop.from) and chart.at(hop.from) == :wind(hop.wind)
    }
    and every next: Square {
      if hops.size < days and carries(chart, leg.heading, start, hops.size, next) {
        chart.at(next) is :land | :blank
      }
    }
}

// Flies a leg for as long as there are winds to fly on.
pub fn follow(chart: Chart, leg: Leg) -> Track {
  claim (result.outcome == :arrived) == explains_leg(chart, leg)
  claim if result.outcome == :arrived { result.hops.size == leg.days() }
  claim if result.outcome is :waiting(square) {
    chart.at(square) == :blank
      and result.hops.size < leg.days()
      and carries(chart, leg.heading, leg.from.square, result.hops.size, square)
  }

  claim every square: Square {
    (result.outcome == :waiting(square)) == waits_in(square, chart, leg)
  }

  // A bird is only called off course if no way of filling the blanks could bring it in.
  claim every full: Chart {
    if completes(full, chart) and explains_leg(full, leg) {
      result.outcome is :arrived | :waiting(_)
    }
  }

  claim traces(result.hops, chart, leg)

  var hops = List<Hop>(), square = leg.from.square
  for day in leg.from.day..leg.to.day {
    // What's left of the leg is a leg too, from where the bird is now.
    invariant explains_leg(chart, leg)
      == carries(chart, leg.heading, square, leg.to.day - day, leg.to.square)

    invariant every full: Chart {
      if completes(full, chart) and explains_leg(full, leg) {
        carries(full, leg.heading, square, leg.to.day - day, leg.to.square)
      }
    }

    // The hops so far lead here, and nowhere else.
    invariant every other: Square {
      carries(chart, leg.heading, leg.from.square, hops.size, other) == (other == square)
    }

    proof waits_no_earlier(chart, leg, hops.size, square)
    wind = match chart.at(square) {
      :wind(wind) => wind
      :blank => return Track { hops, outcome: :waiting(square) }
      :land => return Track { hops, outcome: :lost }
    }

    prove every other: Square {
      carries(chart, leg.heading, leg.from.square, hops.size + 1, other)
        == (days_move(square, leg.heading, wind) == other)
    } by {
      carries_on(chart, leg.heading, leg.from.square, hops.size, square, 1, other)
    }

    hops.push(Hop { from: square, wind })
    next = days_move(square, leg.heading, wind) else return Track { hops, outcome: :lost }
    square = next
  }

  Track { hops, outcome: if square == leg.to.square { :arrived } else { :missed(square) } }
}

// Whether the chart's winds fly this bird past all its sightings to its landfall.
pub fn is_recovered(chart: Chart, flight: Flight) -> Bool {
  claim result == explains(chart, flight)

  proof legs_explain_flight(chart, flight)
  flight.legs().all(leg => follow(chart, leg).outcome == :arrived)
}
