// A worksheet written as short text, for saving and for Undo.
import ./crosses { Crosses }
import ./game { Game }
import ./notation { records }
import ./worksheet { Worksheet, are_at_sea }

// `winds` is just the ink, as every release has written it.
pub data Work { winds: Text = "", crosses: Text? = none }

pub fn write(sheet: Worksheet) -> Work {
  claim records(result.winds, sheet.game)

  Work { winds: notation.write(sheet.game), crosses: write_crosses(sheet.crosses, sheet.game) }
}

// The worksheet that has this work on a game's puzzle.
pub fn restore(take game: Game, work: Work) -> Worksheet {
  claim result.game.puzzle == game.puzzle
  claim if work.winds.size == game.winds_to_find() { records(work.winds, result.game) }

  notation.restore(edit game, work.winds)
  Worksheet(game, crosses: read_crosses(work.crosses, game))
}

// Each square that began blank gets two letters from a to p, which hold four of its bits each.
fn write_crosses(crosses: Crosses, game: Game) -> Text? {
  if crosses == Crosses() { return none }
  var text = ""
  for square in game.puzzle.givens.blanks() {
    text.push('a' + crosses.bits(square) / 16)
    text.push('a' + crosses.bits(square) % 16)
  }

  text
}

fn bits_of(high: u8, low: u8) -> u8 {
  if high is 'a'..='p' and low is 'a'..='p' { (high - 'a') * 16 + (low - 'a') } else { 0 }
}

// Text of the wrong length isn't about this chart.
fn read_crosses(written: Text?, game: Game) -> Crosses {
  claim are_at_sea(result, game)

  var crosses = Crosses()
  text = written else return crosses
  squares = game.puzzle.givens.blanks()
  if text.size != 2 * squares.size { return crosses }
  for i, square in squares {
    crosses.set_bits(square, bits_of(text[2 * i], text[2 * i + 1]))
  }

  crosses
}
