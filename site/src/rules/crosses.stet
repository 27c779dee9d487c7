// The winds that a player has crossed off, square by square.
import ./compass { Direction }
import ./square { Square, max_side }

// A square has a byte, with a bit for each wind.
pub type Crosses { cells: [u8; max_side * max_side] }

pub fn Crosses.new() -> Crosses { Crosses { cells: [0; max_side * max_side] } }

fn bit_for(wind: Direction) -> u8 { 1 << Int(wind) }

pub fn Crosses.bits(self, square: Square) -> u8 { @cells[square.row * max_side + square.column] }

pub fn Crosses.set_bits(edit self, square: Square, bits: u8) {
  claim @bits(square) == bits
  claim every other: Square { other == square or @bits(other) == old @bits(other) }

  @cells[square.row * max_side + square.column] = bits
}

pub fn Crosses.has(self, square: Square, wind: Direction) -> Bool {
  (@bits(square) & bit_for(wind)) != 0
}

// Crosses a wind off, or brings it back.
pub fn Crosses.set(edit self, square: Square, wind: Direction, is_crossed: Bool) {
  claim is_one_change(old self, self, square, wind, is_crossed)

  others = @bits(square) & ~bit_for(wind)
  @set_bits(square, if is_crossed { others | bit_for(wind) } else { others })
}

// Whether `after` has this wind crossed off, or not, and is otherwise the same as `before`.
pub spec fn is_one_change(
  before: Crosses,
  after: Crosses,
  square: Square,
  wind: Direction,
  is_crossed: Bool,
) -> Bool {
  after.has(square, wind) == is_crossed
    and every way: Direction {
      way == wind or after.has(square, way) == before.has(square, way)
    }
    and every other: Square { other == square or after.bits(other) == before.bits(other) }
}

// A square's crosses, clockwise from north.
pub fn Crosses.at(self, square: Square) -> List<Direction> {
  claim every wind: Direction { result.has(wind) == @has(square, wind) }

  Direction.all.filter(wind => @has(square, wind))
}

pub fn Crosses.count(self) -> Int { @cells.sum(bits => Int(bits.count_ones())) }
