// A named bird, and how its flight goes on the player's chart.
import ./chart { Chart }
import ./flight { Flight, Leg }
import ./square { Square }
import ./track { Track }

const names: List<Text> = [
  "Aroha", "Bering", "Comet", "Dusky", "Ebb", "Fathom", "Gale", "Halley", "Isla", "Juno", "Kuaka",
  "Lagoon",
]

pub data FlownLeg { leg: Leg, track: Track }

// `number` is its place in the puzzle's flights, from 0.
pub data Bird { key number: Int, name: Text, flight: Flight, legs: List<FlownLeg> }

pub type Standing = flying | astray | home

pub fn birds_on(chart: Chart, flights: [Flight]) -> List<Bird> {
  List.filled_by(flights.size, number => Bird {
    number,
    name: names[number],
    flight: flights[number],
    legs: flights[number].legs().map(leg => FlownLeg { leg, track: track.follow(chart, leg) }),
  })
}

pub fn FlownLeg.standing(self) -> Standing {
  match @track.ending {
    :arrived => :home
    :waiting(_) => :flying
    :missed(_) | :lost => :astray
  }
}

pub fn Bird.standing(self) -> Standing {
  if @legs.any(it => it.standing() == :astray) { return :astray }
  if @legs.all(it => it.standing() == :home) { :home } else { :flying }
}

// The blank squares that hold this bird up, earliest first.
pub fn Bird.waits(self) -> List<Square> {
  @legs.filter_map(it => if it.track.ending is :waiting(square) { square } else { none })
}

pub fn Bird.has_fix_in(self, square: Square) -> Bool {
  @flight.fixes.any(fix => fix.square == square)
}

pub fn Bird.begins_a_day_in(self, square: Square) -> Bool {
  @waits().has(square) or @legs.any(it => it.track.hops.any(hop => hop.from == square))
}

// The bird whose flight has this leg.
pub fn flier(birds: [Bird], leg: Leg) -> read Bird {
  claim birds.has(result) and any flown in result.legs { flown.leg == leg }

  birds.first_where(bird => bird.legs.any(it => it.leg == leg)) else panic("no bird flies that leg")
}
