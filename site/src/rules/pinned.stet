// What the pins in a square stand for.
import ./bird { Bird }
import ./chart { Chart }
import ./flight { Day, Flight, carries, explains }
import ./square { Square }

pub type Event = departure | sighting | landfall

// `bird` is a place in the flock.
pub data Pinned { bird: Int, event: Event, day: Day }

// Whether the flight has a fix in this square on that day, and it's of that kind.
spec fn is_pin_of(pin: Pinned, flight: Flight, square: Square) -> Bool {
  (any fix in flight.fixes { fix.square == square and fix.day == pin.day })
    and (pin.event == :departure) == (pin.day == 0)
    and (pin.event == :landfall) == (pin.day == flight.landfall().day)
}

pub fn pinned_in(square: Square, birds: [Bird]) -> List<Pinned> {
  // It has just the pins that are there, once each, in the flock's order.
  claim every pin in result {
    0 <= pin.bird < birds.size and is_pin_of(pin, birds[pin.bird].flight, square)
  }

  claim every number, bird in birds {
    every fix in bird.flight.fixes {
      if fix.square == square {
        any pin in result { pin.bird == number and pin.day == fix.day }
      }
    }
  }

  claim every i in 1..result.size {
    (result[i - 1].bird, result[i - 1].day) < (result[i].bird, result[i].day)
  }

  // It can't mislead, since the right winds do bring each of those birds there on that day.
  claim every chart: Chart {
    every pin in result {
      flight = birds[pin.bird].flight
      if explains(chart, flight) {
        carries(chart, flight.heading, flight.departure().square, pin.day, square)
      }
    }
  }

  var found = List<Pinned>()
  for number, bird in birds {
    for fix in bird.flight.fixes {
      if fix.square != square { continue }
      found.push(Pinned { bird: number, event: event_on(fix.day, bird.flight), day: fix.day })
    }
  }

  found
}

fn event_on(day: Day, flight: Flight) -> Event {
  if day == 0 { return :departure }
  if day == flight.landfall().day { :landfall } else { :sighting }
}
