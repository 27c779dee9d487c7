import random
import ../rules/helpers { all_but_c1, named }

// A given, some land and three blanks of the first chart, so that steps often meet in one square.
type Place = g2 | a1 | c1 | e1 | f4

type Step =
  | select(Place)
  | try_out(Direction?)
  | mark(Direction?)
  | fill_in
  | set_cross(Direction, Bool)
  | open_line
  | end_line(Ending)
  | hint
  | start_over
  | undo
  | redo
  | load

fn act(edit session: Session, step: Step, saved: Work) {
  match step {
    :select(place) => session.select(named(place.name.upper_ascii()))
    :try_out(wind) => session.try_out(wind)
    :mark(wind) => session.mark(wind)
    :fill_in => session.fill_in()
    :set_cross(wind, is_crossed) => session.set_cross(wind, is_crossed)
    :open_line => session.open_line()
    :end_line(ending) => session.end_line(ending)
    :hint => {
      session.ask_for_hint()
      session.take_hint()
    }
    :start_over => session.start_over()
    :undo => session.undo_step()
    :redo => session.redo_step()
    :load => session.load(saved)
  }
}

test "Undo and Redo agree with a plain list of worksheets" (
  steps: List<Step>,
  is_nearly_won: Bool,
) {
  // With only C1 left, a mark or a hint can finish the chart.
  saved = Work { winds: if is_nearly_won { all_but_c1 } else { "" } }
  var session = Session(:hauraki, 1, saved)
  opened = copy session.sheet
  var sheets: List<Worksheet> = [opened], at = 0
  for step in steps {
    act(edit session, step, saved)
    match step {
      :undo => at = max(at - 1, 0)
      :redo => at = min(at + 1, sheets.size - 1)
      :load => (sheets, at) = ([opened], 0)
      else => if session.sheet != sheets[at] {
        sheets.truncate(at + 1)
        sheets.push(session.sheet)
        at += 1
      }
    }

    expect session.sheet == sheets[at]
    expect session.history.can_undo() == (at > 0)
    expect session.history.can_redo() == (at < sheets.size - 1)
  }
}

test "a trial wind stays behind when the selection moves, and isn't shown on land or a given" {
  var session = Session(:hauraki, 1, Work {})
  session.try_out(:north)
  expect session.shown().wind_at(named("E1")) == :north and session.sheet.game.winds_drawn() == 0
  session.select(named(each("A1", "G2")))
  expect session.shown() == session.sheet.game.puzzle.givens
  session.try_out(:north)
  expect session.shown() == session.sheet.game.puzzle.givens
}

test "the last hint finishes the chart, which then takes no trial wind" {
  var session = Session(:hauraki, 1, Work { winds: all_but_c1 })
  session.ask_for_hint()
  session.take_hint()
  session.try_out(:north)
  expect session.sheet.game.is_won() and session.shown() == session.sheet.game.puzzle.answer
}

test "whatever is done in a line, even Undo or a reload, dropping it puts everything back" (
  first: List<Step>,
  in_line: List<Step>,
) {
  var session = Session(:hauraki, 1, Work {})
  for step in first { act(edit session, step, Work {}) }
  session.end_line(:ink)
  before = copy session.sheet
  session.open_line()
  for step in in_line {
    if step is :end_line(_) | :start_over { continue }
    act(edit session, step, session.work())

    // Undo may have gone back past the line's opening.
    if session.sheet.line is none { session.redo_step() }
    expect session.sheet.game == before.game and session.hint is none
  }

  session.end_line(:drop)
  expect session.sheet == before
}

test "a trial wind isn't shown over ink in a line, or over a guess that's fixed" {
  var session = Session(:hauraki, 1, Work { winds: "..2.............." })
  session.open_line()
  for name in ["F2", "C1"] {
    session.select(named(name))
    session.mark(:south)
  }

  session.select(named(each("E1", "F2")))
  session.try_out(:north)
  expect session.shown() == session.sheet.ink_and_pencil().chart
}

test "Fill in pays no heed to a trial wind" {
  var session = Session(:hauraki, 1, Work {})
  session.try_out(:east)
  session.fill_in()
  expect session.sheet.game.winds_drawn() == 0 and not session.history.can_undo()
  session.mark(:east)
  session.try_out(:west)
  session.fill_in()
  expect ["E1", "F2"].map(it => session.shown().wind_at(named(it))) == [:east, :southeast]
}

test "where a chart opens doesn't give away that a cross is wrong" {
  var session = Session(:hauraki, 1, Work {})
  session.select(named("C1"))
  session.set_cross(:south, true)
  expect Session(:hauraki, 1, session.work()).selected == named("E1")
}

test "a chart opens the same way whatever winds fill its squares" (sea: Sea, seed: u32) {
  set_time_limit(120s)
  empty = Session(sea, 1, Work {})
  var rng = random.new(seed), right = copy empty.sheet, wrong = copy empty.sheet
  var squares = empty.sheet.game.chart.blanks()
  rng.shuffle(edit squares)

  // The chart is often full, and any number of its winds may be in pencil.
  filled = min(rng.below(squares.size * 3 / 2), squares.size)
  inked = rng.below(filled * 2 + 1)
  for i, square in squares[..filled] {
    if i == inked {
      right.open_line()
      wrong.open_line()
    }

    right.mark(square, right.game.puzzle.answer.wind_at(square))
    wrong.set_cross(square, Direction.of_eighths(rng.below(8)), true)
    wrong.mark(square, Direction.of_eighths(rng.below(8)))
  }

  (first, second) = (Session(sea, 1, work.write(right)), Session(sea, 1, work.write(wrong)))
  expect (first.selected, first.followed) == (second.selected, second.followed)
  if filled > 0 and squares[filled..].min_by(it => (it.row, it.column)) is some(blank) {
    expect first.selected == blank
  } else {
    expect (first.selected, first.followed) == (empty.selected, empty.followed)
  }
}
