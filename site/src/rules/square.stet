// The squares of a chart, and the steps between them.
import ./compass { Direction }

// No chart has more rows or columns than this.
pub const max_side = 13

pub type Coordinate = Int where 0 <= it < max_side
pub data Square { column: Coordinate, row: Coordinate }

pub fn Square.at(column: Int, row: Int) -> Square? {
  Square { column: try Coordinate.of(column), row: try Coordinate.of(row) }
}

pub fn Square.step(self, direction: Direction) -> Square? {
  Square.at(@column + direction.across, @row + direction.down)
}

// The number of king's moves from one square to the other.
pub fn Square.distance_to(self, other: Square) -> Int {
  max((@column - other.column).abs(), (@row - other.row).abs())
}

// Squares are neighbors if they share a side or a corner.
pub fn Square.touches(self, other: Square) -> Bool { @distance_to(other) == 1 }

// Its name on the chart, such as "C4".
pub fn Square.name(self) -> Text { "{column_name(@column)}{@row + 1}" }

pub fn column_name(column: Coordinate) -> Text { "{Char(u8('A') + u8(column))}" }

// Every square that a chart could have, in reading order.
pub fn Square.all() -> List<Square> {
  claim every square: Square { result.has(square) }
  claim every i, square in result { square.row * max_side + square.column == i }

  squares =
    List.filled_by(max_side * max_side, i => { Square { column: i % max_side, row: i / max_side } })
  prove every square: Square { squares[square.row * max_side + square.column] == square }
  squares
}
