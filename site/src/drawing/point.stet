// Points in the chart's drawing.
import ../rules/compass { Direction }
import ../rules/square { Square }

// The side of a square, in the drawing's units.
pub const side = 100.0

pub data Point { x: F64, y: F64 }

pub fn center(square: Square) -> Point {
  Point { x: (F64(square.column) + 0.5) * side, y: (F64(square.row) + 0.5) * side }
}

pub fn Point.moved(self, x: F64, y: F64) -> Point { Point { x: @x + x, y: @y + y } }

// The point that's one square away.
pub fn Point.step(self, direction: Direction) -> Point {
  @moved(F64(direction.across) * side, F64(direction.down) * side)
}

// The point that's this share of the way to another.
pub fn Point.toward(self, other: Point, share: F64) -> Point {
  @moved((other.x - @x) * share, (other.y - @y) * share)
}

pub fn Point.distance_to(self, other: Point) -> F64 { (other.x - @x).hypot(other.y - @y) }

// The two numbers, as SVG writes them in a path or a transform.
pub fn Point.written(self) -> Text { "{@x.round_to(1)} {@y.round_to(1)}" }

pub fn line_through(points: [Point]) -> Text { "M" + points.map(it => it.written()).join("L") }

// The transform that puts a shape, drawn facing north, at a point and facing in a direction.
pub fn placed(at: Point, facing: Direction = :north) -> Text {
  "translate({at.written()}) rotate({facing.degrees()})"
}
