// A worksheet written as short text, for saving and for Undo.
import json { Json }
import ./crosses { Crosses }
import ./game { Game }
import ./line { Line }
import ./notation { records }
import ./worksheet { Worksheet, are_at_sea, is_on }

// `winds` is just the ink, as every release has written it.
pub data Work { winds: Text = "", crosses: Text? = none, line: WrittenLine? = none }

// `winds` has the pencil and the ink. `guess` is the position of the guess's letter in it.
pub data WrittenLine { winds: Text = "", guess: Int? = none, crosses_before: Text? = none }

pub WrittenLine is Json

pub fn write(sheet: Worksheet) -> Work {
  claim records(result.winds, sheet.game)

  Work {
    winds: notation.write(sheet.game),
    crosses: write_crosses(sheet.crosses, sheet.game),
    line: sheet.line.map(line => write_line(line)),
  }
}

// The worksheet that has this work on a game's puzzle.
pub fn restore(take game: Game, work: Work) -> Worksheet {
  claim result.game.puzzle == game.puzzle
  claim if work.winds.size == game.winds_to_find() { records(work.winds, result.game) }

  notation.restore(edit game, work.winds)
  line = work.line.map(written => read_line(written, game))
  Worksheet(game, crosses: read_crosses(work.crosses, game), line: line)
}

fn write_line(line: Line) -> WrittenLine {
  WrittenLine {
    winds: notation.write(line.game),
    guess: if line.guess is some(square) {
      line.game.puzzle.givens.blanks().find(square)
    } else {
      none
    },
    crosses_before: write_crosses(line.crosses_before, line.game),
  }
}

fn read_line(written: WrittenLine, take game: Game) -> Line {
  claim is_on(result, game)

  notation.restore(edit game, written.winds)
  guess = if written.guess is some(at) { game.puzzle.givens.blanks().get(at) } else { none }
  Line { game, guess, crosses_before: read_crosses(written.crosses_before, game) }
}

// Each square that began blank gets two letters from a to p, which hold four of its bits each.
fn write_crosses(crosses: Crosses, game: Game) -> Text? {
  if crosses == Crosses() { return none }
  var text = ""
  for square in game.puzzle.givens.blanks() {
    text.push('a' + crosses.bits(square) / 16)
    text.push('a' + crosses.bits(square) % 16)
  }

  text
}

fn bits_of(high: u8, low: u8) -> u8 {
  if high is 'a'..='p' and low is 'a'..='p' { (high - 'a') * 16 + (low - 'a') } else { 0 }
}

// Text of the wrong length isn't about this chart.
fn read_crosses(written: Text?, game: Game) -> Crosses {
  claim are_at_sea(result, game)

  var crosses = Crosses()
  text = written else return crosses
  squares = game.puzzle.givens.blanks()
  if text.size != 2 * squares.size { return crosses }
  for i, square in squares {
    crosses.set_bits(square, bits_of(text[2 * i], text[2 * i + 1]))
  }

  crosses
}
