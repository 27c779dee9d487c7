// Streamlines, which drift through the squares that have winds.
import random
import ../rules/chart { Chart }
import ../rules/square { Square }
import ./point { Point, center, side }

const streams_in_a_square = 3

// A streamline is traced in strides of this length.
const stride = 22.0
const most_strides = 12

// `phase` is from 0 to 1, and keeps the streams from all moving in step.
pub data Stream { key id: Int, points: List<Point>, phase: F64 }

// A square's streams always start from the same points, so they stay put as the chart is filled.
pub fn streams(chart: Chart) -> List<Stream> {
  var found = List<Stream>(), rng = random.new(1)
  for i, square in Square.all() {
    for nth in 0..streams_in_a_square {
      start = center(square).moved((rng.float() - 0.5) * side, (rng.float() - 0.5) * side)
      stream = Stream {
        id: i * streams_in_a_square + nth,
        points: drift(chart, start),
        phase: rng.float(),
      }

      if stream.points.size > 3 { found.push(stream) }
    }
  }

  found
}

// Follows the wind from a point, for as long as it's over a square that has one.
fn drift(chart: Chart, start: Point) -> List<Point> {
  var points = List<Point>(), at = start
  while points.size <= most_strides
      and square_under(at) is some(square)
      and chart.wind_at(square) is not none {
    points.push(at)
    (x, y) = breeze(chart, at)
    strength = x.hypot(y)

    // Winds that clash can cancel out.
    if strength < 0.01 { break }
    at = at.moved(x / strength * stride, y / strength * stride)
  }

  points
}

// The winds of the four nearest squares, each weighted by how near its middle is.
fn breeze(chart: Chart, at: Point) -> (F64, F64) {
  var x = 0.0, y = 0.0
  for (across, down) in [(-0.5, -0.5), (0.5, -0.5), (-0.5, 0.5), (0.5, 0.5)] {
    square = square_under(at.moved(across * side, down * side)) else continue
    wind = chart.wind_at(square) else continue
    middle = center(square)
    weight = (1.0 - (middle.x - at.x).abs() / side) * (1.0 - (middle.y - at.y).abs() / side)
    length = F64(wind.across).hypot(F64(wind.down))
    x += weight * F64(wind.across) / length
    y += weight * F64(wind.down) / length
  }

  (x, y)
}

fn square_under(at: Point) -> Square? {
  Square.at(try (at.x / side).floor().to_int(), try (at.y / side).floor().to_int())
}
