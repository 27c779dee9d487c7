// Turns a sea's square blocks of land into coastlines that look surveyed.
import random { Rng }
import ../rules/square { Square }
import ../setting/seas { Sea }
import ./point { Point, line_through, side }

// How many times each stretch of coast is split in two, and how far its middle may stray.
const roughenings = 3
const roughness = 0.2

// How far into a square of land the water may reach, as a share of its side.
const deepest_bay = 0.2

// One side of a square, from a corner of the grid to the next, with land on its right.
data Edge { column: Int, row: Int, across: Int, down: Int }

// The outline of every piece of land.
pub fn coastlines(sea: Sea) -> List<List<Point>> {
  var rng = random.new(Int(sea)), edges = shore_edges(sea), outlines = List<List<Point>>()
  while edges.first() is some(first) {
    var outline = eroded(take_loop(edit edges, copy first), edit rng)
    for _ in 0..roughenings { outline = roughened(outline, edit rng) }
    outlines.push(outline)
  }

  outlines
}

pub fn coast_path(sea: Sea) -> Text {
  coastlines(sea).map(outline => line_through(outline) + "Z").join("")
}

// Land that meets the frame goes on for one more square, so that its outline closes out of sight.
fn is_land(sea: Sea, column: Int, row: Int) -> Bool {
  (columns, rows) = (sea.columns(), sea.rows())
  if not (-1 <= column <= columns and -1 <= row <= rows) { return false }
  nearest = Square { column: column.clamp(0, columns - 1), row: row.clamp(0, rows - 1) }
  sea.place_at(nearest) is not none
}

fn shore_edges(sea: Sea) -> List<Edge> {
  var edges = List<Edge>()
  for row in -1..=sea.rows() {
    for column in -1..=sea.columns() {
      if not is_land(sea, column, row) { continue }
      var edge = Edge { column, row, across: 1, down: 0 }
      for _ in 0..4 {
        if not is_land(sea, column + edge.down, row - edge.across) { edges.push(edge) }
        edge = edge.then(-edge.down, edge.across)
      }
    }
  }

  edges
}

fn Edge.then(self, across: Int, down: Int) -> Edge {
  Edge { column: @column + @across, row: @row + @down, across, down }
}

fn Edge.start(self) -> Point { Point { x: F64(@column) * side, y: F64(@row) * side } }

// Walks once round a shore. It turns right where it can, which parts lands that meet at a corner.
// The two squares of sea at that corner are neighbors, so they should look it.
fn take_loop(edit edges: List<Edge>, first: Edge) -> List<Point> {
  var walked = [first].list(), edge = first
  loop {
    turns = [
      edge.then(-edge.down, edge.across),
      edge.then(edge.across, edge.down),
      edge.then(edge.down, -edge.across),
    ]
    edge = turns.first_where(turn => edges.has(turn)) else panic("a shore has no loose end")
    if edge == first { break }
    walked.push(edge)
  }

  edges.retain(it => not walked.has(it))
  walked.map(it => it.start())
}

// Cuts a different amount off each corner, and lets the sea into each side.
fn eroded(outline: [Point], edit rng: Rng) -> List<Point> {
  var points = List<Point>()
  for (from, to) in stretches(outline) {
    points.push(beside(from, to, 0.2 + 0.25 * rng.float(), deepest_bay * rng.float()))
    points.push(beside(from, to, 0.8 - 0.25 * rng.float(), deepest_bay * rng.float()))
  }

  points
}

fn roughened(outline: [Point], edit rng: Rng) -> List<Point> {
  var points = List<Point>()
  for (from, to) in stretches(outline) {
    points.push(from)
    points.push(beside(from, to, 0.5, (rng.float() * 2.0 - 1.0) * roughness))
  }

  points
}

// A point along a stretch and inland of it. Both distances are shares of the stretch's length.
fn beside(from: Point, to: Point, along: F64, inland: F64) -> Point {
  from.toward(to, along).moved((from.y - to.y) * inland, (to.x - from.x) * inland)
}

// Each point of an outline, with the one after it.
fn stretches(outline: [Point]) -> List<(Point, Point)> {
  List.filled_by(outline.size, i => (outline[i], outline[(i + 1) % outline.size]))
}
