// A worksheet written as short text, for saving and for Undo.
import json { Json }
import ./compass { Direction }
import ./crosses { Crosses }
import ./game { Game }
import ./line { Line }
import ./worksheet { Worksheet, are_at_sea, is_on }

// `winds` is just the ink, as every release has written it.
pub data Work { winds: Text = "", crosses: Text? = none, line: WrittenLine? = none }

// Even an empty chart has a letter for each blank, so work with no letters was never written.
pub fn Work.is_missing(self) -> Bool { @winds.is_empty() }

// `winds` has the pencil and the ink. `guess` is the position of the guess's letter in it.
pub data WrittenLine { winds: Text = "", guess: Int? = none, crosses_before: Text? = none }

pub WrittenLine is Json

pub fn write(sheet: Worksheet) -> Work {
  claim records(result.winds, sheet.game)

  Work {
    winds: write_winds(sheet.game),
    crosses: write_crosses(sheet.crosses, sheet.game),
    line: sheet.line.map(line => write_line(line)),
  }
}

// The worksheet that has this work on a game's puzzle.
pub fn restore(take game: Game, work: Work) -> Worksheet {
  claim result.game.puzzle == game.puzzle
  claim if work.winds.size == game.winds_to_find() { records(work.winds, result.game) }

  restore_winds(edit game, work.winds)
  line = work.line.map(written => read_line(written, game))
  Worksheet(game, crosses: read_crosses(work.crosses, game), line: line)
}

fn write_line(line: Line) -> WrittenLine {
  WrittenLine {
    winds: write_winds(line.game),
    guess: if line.guess is some(square) {
      line.game.puzzle.givens.blanks().find(square)
    } else {
      none
    },
    crosses_before: write_crosses(line.crosses_before, line.game),
  }
}

fn read_line(written: WrittenLine, take game: Game) -> Line {
  claim is_on(result, game)

  restore_winds(edit game, written.winds)
  guess = if written.guess is some(at) { game.puzzle.givens.blanks().get(at) } else { none }
  Line { game, guess, crosses_before: read_crosses(written.crosses_before, game) }
}

// A wind is its number of eighths from north, and a square that's still blank is a dot.
fn letter_of(wind: Direction?) -> u8 {
  claim result < 128 and wind_of(result) == wind

  if wind is some(blowing) { u8('0') + u8(Int(blowing)) } else { '.' }
}

fn wind_of(letter: u8) -> Direction? {
  letter.to_digit(8).map(eighths => Direction.of_eighths(Int(eighths)))
}

// Each square that began blank gets a letter, for the game's wind there or its lack of one.
pub spec fn records(text: Str, game: Game) -> Bool {
  squares = game.puzzle.givens.blanks()
  text.size == squares.size
    and every i, square in squares { wind_of(text[i]) == game.chart.wind_at(square) }
}

fn write_winds(game: Game) -> Text {
  claim records(result, game)

  var text = ""
  for square in game.puzzle.givens.blanks() { text.push(letter_of(game.chart.wind_at(square))) }
  text
}

// Puts saved winds in place of the game's own. Text of the wrong length isn't about this chart.
fn restore_winds(edit game: Game, text: Str) {
  claim game.puzzle == old game.puzzle
  claim if text.size == game.puzzle.givens.blanks().size {
    records(text, game)
  } else {
    game.chart == game.puzzle.givens
  }

  game.start_over()
  squares = game.puzzle.givens.blanks()
  if text.size != squares.size { return }
  for i, square in squares {
    invariant every done in 0..i { wind_of(text[done]) == game.chart.wind_at(squares[done]) }

    game.mark(square, wind_of(text[i]))
  }
}

// Each square that began blank gets two letters from a to p, which hold four of its bits each.
spec fn records_crosses(written: Text?, crosses: Crosses, game: Game) -> Bool {
  squares = game.puzzle.givens.blanks()
  if written is some(text) {
    text.size == 2 * squares.size and every i, square in squares {
      bits_of(text[2 * i], text[2 * i + 1]) == crosses.bits(square)
    }
  } else {
    crosses == Crosses()
  }
}

fn write_crosses(crosses: Crosses, game: Game) -> Text? {
  claim records_crosses(result, crosses, game)

  if crosses == Crosses() { return none }
  var text = ""
  squares = game.puzzle.givens.blanks()
  for i, square in squares {
    invariant text.size == 2 * i

    text.push('a' + crosses.bits(square) / 16)
    text.push('a' + crosses.bits(square) % 16)
  }

  text
}

fn bits_of(high: u8, low: u8) -> u8 {
  if high is 'a'..='p' and low is 'a'..='p' { (high - 'a') * 16 + (low - 'a') } else { 0 }
}

// Text of the wrong length isn't about this chart.
fn read_crosses(written: Text?, game: Game) -> Crosses {
  claim are_at_sea(result, game)
  claim if written is not some(text) or text.size == 2 * game.winds_to_find() {
    records_crosses(written, result, game)
  }

  var crosses = Crosses()
  text = written else return crosses
  squares = game.puzzle.givens.blanks()
  if text.size != 2 * squares.size { return crosses }
  for i, square in squares {
    invariant are_at_sea(crosses, game)

    crosses.set_bits(square, bits_of(text[2 * i], text[2 * i + 1]))
  }

  crosses
}

// Ink, pencil, the guess and both sets of crosses read back as they were written.
pub proof fn reads_back(saved: Worksheet, later: Game) {
  require saved.game.puzzle == later.puzzle
  claim restore(later, write(saved)) == saved

  work = write(saved)
  restored = restore(later, work)
  text_records_one_chart(work.winds, saved.game, restored.game)
  text_records_one_set_of_crosses(work.crosses, saved.crosses, restored.crosses, saved.game)
  if saved.line is some(line) { line_reads_back(line, saved.game) }
}

proof fn line_reads_back(line: Line, game: Game) {
  require is_on(line, game) and if line.guess is some(square) { game.can_change(square) }
  claim read_line(write_line(line), game) == line

  written = write_line(line)
  restored = read_line(written, game)
  text_records_one_chart(written.winds, line.game, restored.game)
  text_records_one_set_of_crosses(
    written.crosses_before, line.crosses_before, restored.crosses_before, game,
  )
}

proof fn text_records_one_chart(text: Str, a: Game, b: Game) {
  require a.puzzle == b.puzzle and records(text, a) and records(text, b)
  claim a == b
}

proof fn text_records_one_set_of_crosses(written: Text?, a: Crosses, b: Crosses, game: Game) {
  require are_at_sea(a, game) and records_crosses(written, a, game)
  require are_at_sea(b, game) and records_crosses(written, b, game)
  claim a == b
}
