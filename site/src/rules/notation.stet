// Writes a player's winds as short text, for saving. Each square that began blank gets a letter.
import ./compass { Direction }
import ./game { Game }

// A wind is its number of eighths from north, and a square that's still blank is a dot.
pub fn write(game: Game) -> Text {
  letters = game.puzzle.givens.blanks().map(square => {
    if game.chart.wind_at(square) is some(wind) { "{Int(wind)}" } else { "." }
  })

  letters.join("")
}

// Puts saved winds in place of the game's own. Text of the wrong length isn't about this chart.
pub fn restore(edit game: Game, text: Str) {
  game.start_over()
  squares = game.puzzle.givens.blanks()
  if text.size != squares.size { return }
  for i, square in squares {
    game.mark(square, text[i].to_digit(8).map(eighths => Direction.of_eighths(Int(eighths))))
  }
}
