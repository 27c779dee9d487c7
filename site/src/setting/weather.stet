// Makes up a sea's winds. It uses whole numbers only, so a seed gives the same winds everywhere.
import random { Rng }
import ../rules/chart { Chart }
import ../rules/compass { Direction }
import ../rules/square { Square, max_side }

// A bearing is chosen at random at points this many squares apart, and blended in between.
const spacing = 4
const points_a_side = max_side / spacing + 2

// Bearings are counted in fractions of an eighth, and may wind round more than once.
const eighth = spacing * spacing
const widest_bearing = 9 * eighth

// Fills a blank chart with winds that keep the smoothness rule.
pub fn blow(blank: Chart, edit rng: Rng) -> Chart {
  prevailing = rng.below(8)
  points = List.filled_by(points_a_side * points_a_side, _ => rng.below(widest_bearing))
  wanted = blank.sea().map(square => (square, blend(points, square)))

  var chart = copy blank
  for (square, _) in wanted {
    chart.set(square, :wind(Direction.of_eighths(prevailing + eased(wanted, square) / eighth)))
  }

  chart
}

// The bearing at a square, weighted by how near it is to each of the four points around it.
fn blend(points: [Int], square: Square) -> Int {
  corner = square.row / spacing * points_a_side + square.column / spacing
  (across, down) = (square.column % spacing, square.row % spacing)
  above = mix(points[corner], points[corner + 1], across)
  below = mix(points[corner + points_a_side], points[corner + points_a_side + 1], across)
  mix(above, below, down)
}

fn mix(from: Int, to: Int, steps: Int) -> Int { (from * (spacing - steps) + to * steps) / spacing }

// Lowers a square's bearing until it's at most an eighth per step above any other. That flattens
// turns that were too sharp into the sharpest allowed, which are the ones that a player can deduce.
fn eased(wanted: [(Square, Int)], square: Square) -> Int {
  limits = wanted.map(((other, bearing)) => bearing + square.distance_to(other) * eighth)
  limits.min() else panic("the square itself is among them")
}
