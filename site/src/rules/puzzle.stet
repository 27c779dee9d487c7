// A puzzle that keeps every rule of the brief. There's no way to make one that doesn't.
import ./chart { Chart, completes, extends, is_smooth }
import ./deduction { deduce, finishes }
import ./flight { Flight, Leg, carries, explains, explains_leg, legs_explain_flight }
import ./reasoning { is_stuck }
import ./square { Square }
import ./track

// `givens` has the land and the winds that the player starts with.
pub type Puzzle {
  pub readonly givens: Chart,
  pub readonly flights: List<Flight>,
  pub readonly legs: List<Leg>,
  pub readonly answer: Chart,
}
  // It has an answer, and no other chart fits the clues.
  claim solves(@answer, @givens, @flights)
  claim every other: Chart {
    if solves(other, @givens, @flights) {
      every square: Square { other.at(square) == @answer.at(square) }
    }
  }
  // Nobody has to guess. Whichever of its winds have been found, another square can be worked out.
  claim every reached: Chart {
    if extends(reached, @givens) and completes(@answer, reached) and is_stuck(reached, @legs) {
      every square: Square { reached.at(square) != :blank }
    }
  }
  claim every leg in @legs { is_leg_of(leg, @flights) }
  claim every leg in @legs { explains_leg(@answer, leg) }
  claim not @flights.is_empty()
  // Every flight ends on land, and crosses another in a square whose wind isn't given.
  claim every flight in @flights { @givens.at(flight.landfall().square) == :land }
  claim every i, flight in @flights {
    any j, other in @flights { i != j and cross(flight, other, @givens, @answer) }
  }

// Whether `full` keeps the given winds, fills the sea smoothly, and explains every flight.
pub spec fn solves(full: Chart, givens: Chart, flights: [Flight]) -> Bool {
  completes(full, givens) and is_smooth(full) and every flight in flights { explains(full, flight) }
}

// Whether a leg runs from one fix of a flight to its next.
pub spec fn is_leg_of(leg: Leg, flights: [Flight]) -> Bool {
  any flight in flights {
    any i in 1..flight.fixes.size {
      leg.heading == flight.heading
        and leg.from == flight.fixes[i - 1]
        and leg.to == flight.fixes[i]
    }
  }
}

spec fn begins_a_day_in(square: Square, flight: Flight, chart: Chart) -> Bool {
  any day in 0..flight.landfall().day {
    carries(chart, flight.heading, flight.departure().square, day, square)
  }
}

spec fn cross(a: Flight, b: Flight, givens: Chart, answer: Chart) -> Bool {
  any square: Square {
    givens.at(square) == :blank
      and begins_a_day_in(square, a, answer)
      and begins_a_day_in(square, b, answer)
  }
}

// The puzzle with these clues. It's none unless every blank can be worked out without guessing.
pub fn Puzzle.of(givens: Chart, flights: [Flight]) -> Puzzle? {
  if flights.is_empty() { return none }
  legs = legs_of(flights)
  answer = deduce(givens, legs)
  if not answer.blanks().is_empty() or not answer.keeps_smoothness() { return none }
  if not flights.all(flight => track.is_recovered(answer, flight)) { return none }
  if not flights.all(flight => givens.at(flight.landfall().square) == :land) { return none }
  if not all_cross(flights, givens, answer) { return none }
  Puzzle { givens, flights, legs, answer }
}

pub fn legs_of(flights: [Flight]) -> List<Leg> {
  claim every leg in result { is_leg_of(leg, flights) }
  claim every full: Chart {
    if every flight in flights { explains(full, flight) } {
      every leg in result { explains_leg(full, leg) }
    }
  }

  var legs = List<Leg>()
  for flight in flights {
    more = flight.legs()
    prove every full: Chart {
      if explains(full, flight) {
        every leg in more { explains_leg(full, leg) }
      }
    } by {
      legs_explain_flight(full, flight)
    }

    legs.append(more)
  }

  legs
}

// The squares where a bird begins its days.
pub fn route(chart: Chart, flight: Flight) -> List<Square> {
  claim every square in result { begins_a_day_in(square, flight, chart) }

  track.follow(chart, flight.whole()).hops.map(hop => hop.from)
}

fn all_cross(flights: [Flight], givens: Chart, answer: Chart) -> Bool {
  claim if result {
    every i, flight in flights {
      any j, other in flights { i != j and cross(flight, other, givens, answer) }
    }
  }

  every i, flight in flights {
    any j, other in flights { i != j and share_a_blank(flight, other, givens, answer) }
  }
}

fn share_a_blank(a: Flight, b: Flight, givens: Chart, answer: Chart) -> Bool {
  claim if result { cross(a, b, givens, answer) }

  others = route(answer, b)
  route(answer, a).any(square => givens.at(square) == :blank and others.has(square))
}
