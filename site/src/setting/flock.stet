// Chooses the birds of a puzzle, from all that could cross a sea in its winds.
import random { Rng }
import ../rules/chart { Chart }
import ../rules/compass { Direction }
import ../rules/flight { Fix, Flight, days_move }
import ../rules/square { Square }
import ./seas { Sea }

const fewest_days = 3
const most_days = 9

// More birds than this wouldn't leave room to draw their marks.
const most_landfalls_in_a_square = 2

// A whole flight, with the square where each day begins. A player is only told parts of it.
// `turns` counts the days whose wind isn't that of the day before.
pub data Passage { heading: Direction, starts: List<Square>, landfall: Square, turns: Int }

// Each bird after the first crosses an earlier one, and adds as much to the puzzle as it can.
pub fn choose(sea: Sea, winds: Chart, edit rng: Rng) -> List<Passage>? {
  var candidates = passages(sea, winds), flock = List<Passage>(), flown = Set<Square>()
  rng.shuffle(edit candidates)
  for _ in 0..sea.birds {
    best = try candidates
      .filter(passage => can_join(flock, flown, passage))
      .max_by(passage => interest(flock, flown, passage))
    for square in best.starts { flown.add(square) }
    flock.push(best)
  }

  flock
}

// New water matters most. Without the rest, the best birds would crawl in a line into a headwind.
fn interest(flock: [Passage], flown: Set<Square>, passage: Passage) -> Int {
  new_water = passage.starts.count(square => not flown.has(square))
  2 * new_water + passage.turns - flock.count(other => other.heading == passage.heading)
}

fn can_join(flock: [Passage], flown: Set<Square>, passage: Passage) -> Bool {
  crosses = passage.starts.any(square => flown.has(square))
  adds_water = passage.starts.any(square => not flown.has(square))
  (crosses or flock.is_empty())
    and adds_water
    and flock.all(other => other.starts[0] != passage.starts[0])
    and flock.count(other => other.landfall == passage.landfall) < most_landfalls_in_a_square
}

// Every flight that sets out from beside a coast, and ends on some other land.
fn passages(sea: Sea, winds: Chart) -> List<Passage> {
  var found = List<Passage>()
  for square in winds.sea() {
    coasts = Direction.all.filter_map(side => sea.place_at(try square.step(side)))
    if coasts.is_empty() { continue }
    for heading in Direction.all {
      passage = fly(winds, square, heading) else continue
      place = sea.place_at(passage.landfall) else continue
      if passage.starts.size >= fewest_days and not coasts.has(place) { found.push(passage) }
    }
  }

  found
}

// It's none for a bird that's blown off every chart, or is still at sea after the longest flight.
fn fly(winds: Chart, departure: Square, heading: Direction) -> Passage? {
  var starts = List<Square>(), square = departure, turns = 0
  while winds.wind_at(square) is some(wind) {
    if starts.size == most_days { return none }
    if starts.last() is some(before) and winds.wind_at(before) != wind { turns += 1 }
    starts.push(square)
    square = try days_move(square, heading, wind)
  }

  Passage { heading, starts, landfall: square, turns }
}

// What's known of a passage: its two ends, and as few sightings as keep each leg short enough.
pub fn Passage.report(self, longest_leg: Int) -> Flight {
  days = @starts.size
  leg_count = days.ceil_div(longest_leg)

  // Rounding down makes the first leg the shortest, which gives the player somewhere to start.
  var fixes = List.filled_by(leg_count, leg => {
    day = leg * days / leg_count
    Fix { day, square: @starts[day] }
  })

  fixes.push(Fix { day: days, square: @landfall })
  Flight { heading: @heading, fixes }
}
