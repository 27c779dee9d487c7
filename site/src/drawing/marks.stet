// Where the birds' marks and tracks go on the chart.
import ../rules/bird { Bird }
import ../rules/chart { Chart }
import ../rules/compass { Direction }
import ../rules/flight { Fix, Flight }
import ../rules/puzzle { route }
import ../rules/track { Hop }
import ./point { Point, center, line_through }

// A line stops this far from the middle of a square, to leave the wind's arrow clear.
const clearance = 30.0
const barb = 11.0

// The marks in a square go round its edge, in the corners first.
const berths = [
  (-31.0, -31.0), (31.0, -31.0), (31.0, 31.0), (-31.0, 31.0),
  (0.0, -33.0), (33.0, 0.0), (0.0, 33.0), (-33.0, 0.0),
]

pub data Pin { bird: Int, heading: Direction, fix: Fix, is_landfall: Bool, at: Point }

// A mark for each fix of each bird, placed so that those in one square don't cover each other.
pub fn pins(birds: [Bird]) -> List<Pin> {
  var placed = List<Pin>()
  for bird in birds {
    for fix in bird.flight.fixes {
      (x, y) = berths[placed.count(pin => pin.fix.square == fix.square) % berths.size]
      placed.push(Pin {
        bird: bird.number,
        heading: bird.flight.heading,
        fix,
        is_landfall: fix == bird.flight.landfall(),
        at: center(fix.square).moved(x, y),
      })
    }
  }

  placed
}

// Where a day ends, even if that's past the edge of the chart.
pub fn end_of(hop: Hop, heading: Direction) -> Point {
  center(hop.from).step(heading).step(hop.wind)
}

// An arrow between the middles of two squares. It's empty if they're the same square.
pub fn arrow_between(from: Point, to: Point, has_head: Bool = true) -> Text {
  length = from.distance_to(to)
  if length <= 2.0 * clearance { return "" }
  (tail, tip) = (from.toward(to, clearance / length), to.toward(from, clearance / length))
  if not has_head { return line_through([tail, tip]) }
  (x, y) = ((from.x - to.x) / length * barb, (from.y - to.y) / length * barb)
  line_through([tail, tip])
    + line_through([tip.moved(x - y * 0.6, y + x * 0.6), tip, tip.moved(x + y * 0.6, y - x * 0.6)])
}

// Where a bird is on each day of a flight that has been recovered.
pub fn course(chart: Chart, flight: Flight) -> List<Point> {
  (route(chart, flight) + [flight.landfall().square]).map(square => center(square))
}

// Where a bird is partway through a day. After its last day, it stays where it landed.
pub fn position_on(stops: [Point], day: F64) -> Point {
  last = stops.size - 1
  today = day.floor().to_int_clamped(0, last)
  stops[today].toward(stops[min(today + 1, last)], day - F64(today))
}
