// Sets puzzles. It only proposes clues, and `Puzzle.of` decides whether they keep the rules.
import random { Rng }
import ../rules/chart { Chart }
import ../rules/deduction { deduce }
import ../rules/flight { Leg }
import ../rules/puzzle { Puzzle, legs_of }
import ../rules/square { Square }
import ./flock { Passage }
import ./seas { Sea }
import ./weather

pub const charts_in_a_sea = 100

pub type ChartNumber = Int where 1 <= it <= charts_in_a_sea

// A flock is cheap to choose, so the setter looks at several and keeps the liveliest.
const candidates_to_compare = 8

// A chart that's mostly given would be dull.
const least_percent_blank = 60

data Candidate { winds: Chart, flock: List<Passage> }

// A chart's seed is its number, unless that gives an earlier chart's answer. Then it's the next
// seed past the last chart that gives a new one.
pub table seed_of(sea: Sea, number: ChartNumber) -> Int {
  :hauraki | 20 => 101
  :hauraki | 30 => 104
  :hauraki | 39 => 106
  :hauraki | 41 => 107
  :hauraki | 45 => 108
  :hauraki | 48 => 109
  :hauraki | 49 => 110
  :hauraki | 51 => 111
  :hauraki | 53 => 112
  :hauraki | 54 => 113
  :hauraki | 60 => 115
  :hauraki | 61 => 122
  :hauraki | 70 => 123
  :hauraki | 71 => 124
  :hauraki | 74 => 125
  :hauraki | 75 => 127
  :hauraki | 80 => 128
  :hauraki | 83 => 130
  :hauraki | 86 => 134
  :hauraki | 87 => 135
  :hauraki | 89 => 136
  :hauraki | 94 => 137
  :hauraki | 95 => 138
  _        | _  => number
}

pub fn set_puzzle(sea: Sea, number: ChartNumber) -> Puzzle {
  puzzle_from(sea, seed_of(sea, number))
}

// A sea and a seed always give the same puzzle.
fn puzzle_from(sea: Sea, seed: Int) -> Puzzle {
  var rng = random.stream(seed, Int(sea))
  loop {
    candidates = List.filled_by(candidates_to_compare, _ => new_candidate(sea, edit rng))
    best = candidates.max_by(it => it.liveliness()) else panic("there's always a candidate")
    flights = best.flock.map(passage => passage.report(sea.longest_leg))
    givens = hide_winds(best.winds, legs_of(flights), hiding_order(best, edit rng))
    if givens.blanks().size * 100 < givens.sea().size * least_percent_blank { continue }
    if Puzzle.of(givens, flights) is some(puzzle) { return puzzle }
  }
}

fn new_candidate(sea: Sea, edit rng: Rng) -> Candidate {
  loop {
    winds = weather.blow(sea.blank_chart(), edit rng)
    if flock.choose(sea, winds, edit rng) is some(birds) {
      return Candidate { winds, flock: birds }
    }
  }
}

// A good candidate has many squares that are flown over, flights that bend, and winds of every
// kind.
fn Candidate.liveliness(self) -> Int {
  flown = Set.of(@flock.flat_map(passage => passage.starts))
  kinds_of_wind = Set.of(@winds.sea().filter_map(square => @winds.wind_at(square)))
  flown.size + @flock.sum(passage => passage.turns) + 2 * kinds_of_wind.size
}

// The busiest squares are hidden first, so that the flights cross where the wind is unknown.
fn hiding_order(candidate: Candidate, edit rng: Rng) -> List<Square> {
  var squares = candidate.winds.sea()
  rng.shuffle(edit squares)
  squares.sorted_by(square => -candidate.flock.count(passage => passage.starts.has(square)))
}

// Blanks each square in turn, unless its wind could then no longer be worked out.
fn hide_winds(winds: Chart, legs: [Leg], order: [Square]) -> Chart {
  var givens = copy winds
  for square in order {
    givens.set(square, :blank)
    if deduce(givens, legs).at(square) == :blank { givens.set(square, winds.at(square)) }
  }

  givens
}
