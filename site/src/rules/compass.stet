// The eight points of the compass, which serve for both winds and headings.

// How far one step goes along a row or a column.
pub type Step = Int where -1 <= it <= 1

// The points run clockwise. Rows are counted from the top, so north is a step of -1.
pub table Direction | across: Step | down: Step | label: Str  | initials: Str {
  north             | 0            | -1         | "north"     | "N"
  northeast         | 1            | -1         | "northeast" | "NE"
  east              | 1            | 0          | "east"      | "E"
  southeast         | 1            | 1          | "southeast" | "SE"
  south             | 0            | 1          | "south"     | "S"
  southwest         | -1           | 1          | "southwest" | "SW"
  west              | -1           | 0          | "west"      | "W"
  northwest         | -1           | -1         | "northwest" | "NW"
}

// The point that's this many eighths of a turn clockwise from north.
pub fn Direction.of_eighths(eighths: Int) -> Direction { Direction.all[eighths.floor_mod(8)] }

// How far round it is, clockwise from north.
pub fn Direction.degrees(self) -> Int { Int(self) * 45 }

// Whether two directions differ by at most an eighth of a turn.
pub fn Direction.is_near(self, other: Direction) -> Bool {
  // Said another way, their steps end in the same square or in two that share a side.
  claim result == ((@across - other.across).abs() + (@down - other.down).abs() <= 1)

  (Int(self) - Int(other)).abs() is 0 | 1 | 7
}
