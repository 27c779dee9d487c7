// A named bird, and how its flight goes on the player's chart.
import ./chart { Chart, completes }
import ./flight { Flight, Leg, carries, carries_on, explains, explains_leg, legs_explain_flight }
import ./reasoning { more_winds_carry_too, waits_in }
import ./reckoning { Reckoning, adds_up, reckon }
import ./square { Square }
import ./track { Track, traces }

const names: List<Text> = [
  "Aroha", "Bering", "Comet", "Dusky", "Ebb", "Fathom", "Gale", "Halley", "Isla", "Juno", "Kuaka",
  "Lagoon",
]

// Only a leg that waits for a wind has a reckoning.
pub data FlownLeg { leg: Leg, track: Track, reckoning: Reckoning? }

// `number` is its place in the puzzle's flights, from 0.
pub data Bird { key number: Int, name: Text, flight: Flight, legs: List<FlownLeg> }

pub type Standing = flying | astray | home

pub fn birds_on(chart: Chart, flights: [Flight]) -> List<Bird> {
  claim result.size == flights.size
  claim every i, bird in result {
    bird.number == i and bird.flight == flights[i] and is_told_truly(bird, chart)
  }

  List.filled_by(flights.size, number => bird_on(chart, flights[number], number))
}

fn bird_on(chart: Chart, flight: Flight, number: Int) -> Bird {
  claim result.number == number and result.flight == flight and is_told_truly(result, chart)

  legs = flight.legs()
  bird = Bird { number, name: names[number], flight, legs: legs.map(leg => fly(chart, leg)) }
  proof legs_explain_flight(chart, flight)
  prove every full: Chart {
    if explains(full, flight) {
      every leg in legs { explains_leg(full, leg) }
    }
  }

  bird
}

// What a player can rely on, of what the page says about a bird.
pub spec fn is_told_truly(bird: Bird, chart: Chart) -> Bool {
  // Its log has each leg of its flight, in order.
  bird.legs.size == bird.flight.fixes.size - 1
    and every i, flown in bird.legs {
      flown.leg.heading == bird.flight.heading
        and flown.leg.from == bird.flight.fixes[i]
        and flown.leg.to == bird.flight.fixes[i + 1]
        and is_logged_truly(flown, chart)
    }
    // It's home just when the winds bring it to every fix on time.
    and (bird.standing() == :home) == explains(chart, bird.flight)
    // It's astray just when one of its legs is, and then no way of filling the blanks can save it.
    and (bird.standing() == :astray) == any flown in bird.legs { flown.standing() == :astray }
    and every full: Chart {
      if completes(full, chart) and explains(full, bird.flight) { bird.standing() != :astray }
    }
}

// A leg's track is where the winds take the bird. It's home if they bring it in, flying if it waits
// for a wind, and else astray.
pub spec fn is_logged_truly(flown: FlownLeg, chart: Chart) -> Bool {
  leg = flown.leg
  is_waiting = any square: Square { waits_in(square, chart, leg) }
  traces(flown.track.hops, chart, leg)
    and (flown.standing() == :home) == explains_leg(chart, leg)
    and (flown.standing() == :flying) == is_waiting
    and every full: Chart {
      if completes(full, chart) and explains_leg(full, leg) { flown.standing() != :astray }
    }
    and if flown.reckoning is some(sum) { is_left_to_fly(sum, leg, chart) } else { not is_waiting }
}

// The bird waits where the reckoning starts, with that many days to go. However the blanks are
// filled, it arrives just if its winds from there add up as the reckoning says.
pub spec fn is_left_to_fly(sum: Reckoning, leg: Leg, chart: Chart) -> Bool {
  days_flown = leg.to.day - leg.from.day - sum.days
  waits_in(sum.from, chart, leg)
    and days_flown >= 0
    and carries(chart, leg.heading, leg.from.square, days_flown, sum.from)
    and every full: Chart {
      if completes(full, chart) { explains_leg(full, leg) == adds_up(full, leg.heading, sum) }
    }
}

fn fly(chart: Chart, leg: Leg) -> FlownLeg {
  claim result.leg == leg and is_logged_truly(result, chart)

  flown = track.follow(chart, leg)
  :waiting(square) = flown.outcome else return FlownLeg { leg, track: flown, reckoning: none }
  days_left = leg.days() - flown.hops.size
  prove every full: Chart {
    if completes(full, chart) {
      explains_leg(full, leg) == carries(full, leg.heading, square, days_left, leg.to.square)
    }
  } by {
    more_winds_carry_too(full, chart, leg.heading, leg.from.square, flown.hops.size, square)
    carries_on(
      full, leg.heading, leg.from.square, flown.hops.size, square, days_left, leg.to.square,
    )
  }

  FlownLeg { leg, track: flown, reckoning: reckon(leg, square, days_left) }
}

pub fn FlownLeg.standing(self) -> Standing {
  match @track.outcome {
    :arrived => :home
    :waiting(_) => :flying
    :missed(_) | :lost => :astray
  }
}

pub fn Bird.standing(self) -> Standing {
  if @legs.any(it => it.standing() == :astray) { return :astray }
  if @legs.all(it => it.standing() == :home) { :home } else { :flying }
}

// The blank squares that hold this bird up, earliest first.
pub fn Bird.waits(self) -> List<Square> {
  @legs.filter_map(it => if it.track.outcome is :waiting(square) { square } else { none })
}

pub fn Bird.has_fix_in(self, square: Square) -> Bool {
  @flight.fixes.any(fix => fix.square == square)
}

pub fn Bird.begins_a_day_in(self, square: Square) -> Bool {
  @waits().has(square) or @legs.any(it => it.track.hops.any(hop => hop.from == square))
}

// The bird whose flight has this leg.
pub fn flier(birds: [Bird], leg: Leg) -> read Bird {
  claim birds.has(result) and any flown in result.legs { flown.leg == leg }

  birds.first_where(bird => bird.legs.any(it => it.leg == leg)) else panic("no bird flies that leg")
}
