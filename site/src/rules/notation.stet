// Writes a player's winds as short text, for saving. Each square that began blank gets a letter.
import ./compass { Direction }
import ./game { Game }

// A wind is its number of eighths from north, and a square that's still blank is a dot.
fn letter_of(wind: Direction?) -> u8 {
  claim result < 128 and wind_of(result) == wind

  if wind is some(blowing) { u8('0') + u8(Int(blowing)) } else { '.' }
}

fn wind_of(letter: u8) -> Direction? {
  letter.to_digit(8).map(eighths => Direction.of_eighths(Int(eighths)))
}

// Whether the text has the game's wind, or its lack of one, for each square that began blank.
pub spec fn records(text: Str, game: Game) -> Bool {
  squares = game.puzzle.givens.blanks()
  text.size == squares.size
    and every i, square in squares { wind_of(text[i]) == game.chart.wind_at(square) }
}

pub fn write(game: Game) -> Text {
  claim records(result, game)

  var text = ""
  for square in game.puzzle.givens.blanks() { text.push(letter_of(game.chart.wind_at(square))) }
  text
}

// Puts saved winds in place of the game's own. Text of the wrong length isn't about this chart.
pub fn restore(edit game: Game, text: Str) {
  claim game.puzzle == old game.puzzle
  claim if text.size == game.puzzle.givens.blanks().size {
    records(text, game)
  } else {
    game.chart == game.puzzle.givens
  }

  game.start_over()
  squares = game.puzzle.givens.blanks()
  if text.size != squares.size { return }
  for i, square in squares {
    invariant every done in 0..i { wind_of(text[done]) == game.chart.wind_at(squares[done]) }

    game.mark(square, wind_of(text[i]))
  }
}

// Winds read back as they were written, whatever has been drawn on the chart since.
pub fn reads_back(saved: Game, take later: Game) -> Bool {
  proved require saved.puzzle == later.puzzle
  claim result

  restore(edit later, write(saved))
  later.chart == saved.chart
}
