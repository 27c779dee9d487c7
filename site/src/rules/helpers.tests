// Charts and squares written as text, for the tests.
import ./chart { Cell, Chart }
import ./compass { Direction }
import ./flight { Fix, Flight }
import ./puzzle { Puzzle }
import ./square { Square }

// The first chart's true winds as they're written down, but for C1, which blows south.
pub const all_but_c1 = ".3243334444555556"

// The square with a name such as "C4".
pub fn named(name: Str) -> Square {
  Square.all().first_where(square => square.name() == name) else panic("no square is {name}")
}

// Reads a row from each line, where "#" is land, "." is blank and "NE" is a wind.
pub fn chart_of(picture: Str) -> Chart {
  var chart = Chart()
  for row, line in picture.lines() {
    for column, word in line.words().list() { chart.set(Square { column, row }, cell_of(word)) }
  }

  chart
}

fn cell_of(word: Str) -> Cell {
  match word {
    "#" => :land
    "." => :blank
    else => :wind(Direction.all.first_where(it => it.initials == word) else panic("not a wind"))
  }
}

// Reads fixes such as "A1 0, C1 1", each of which is a square and a day.
pub fn flight_of(heading: Direction, fixes: Str) -> Flight {
  Flight { heading, fixes: fixes.split_text(", ").map(fix => fix_of(fix)) }
}

fn fix_of(text: Str) -> Fix {
  (name, day) = text.cut(' ')
  Fix { square: named(name), day: (day else "").to_int() else panic("{text} has no day") }
}

// Two birds leave A1. One fixes the wind there, as southeast, and the other that of B3, as south.
pub fn small_puzzle() -> Puzzle {
  flights = [flight_of(:east, "A1 0, C2 1"), flight_of(:south, "A1 0, B5 2")]
  Puzzle.of(chart_of(". #\n# #\nS ."), flights) else panic("the puzzle was refused")
}
