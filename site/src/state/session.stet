// One chart while it's open, and everything that the player can do to it. It has no vars, so that
// its claims can be proved, and they hold whichever handler calls it.
import extra/undo
import ../rules/bird { Bird, birds_on }
import ../rules/chart { Chart, extends }
import ../rules/compass { Direction }
import ../rules/crosses { Crosses, is_one_change }
import ../rules/game { Game }
import ../rules/hint { Hint, is_true_of, next_hint }
import ../rules/line { Ending }
import ../rules/settled { has_settled_square }
import ../rules/square { Square }
import ../rules/work { Work, records }
import ../rules/worksheet { Worksheet, does_no_harm, ends_line, keeps_line_open }
import ../setting/seas { Sea }
import ../setting/setter { ChartNumber, set_puzzle }
import ./selection { Selection }

pub type Session {
  pub readonly sea: Sea,
  pub readonly number: ChartNumber,
  pub readonly sheet: Worksheet,
  // It keeps only the player's work, so Undo has no way to bring back another puzzle.
  pub readonly history: undo.History<Work> = undo.History<Work>.new(),
  pub readonly selected: Square = Square { column: 0, row: 0 },
  // The number of the bird whose flight is picked out.
  pub readonly followed: Int = 0,
  // A wind that's being tried in the selected square. It's shown, but isn't part of the game yet.
  pub readonly trial: Direction? = none,
  // Whether the rose crosses winds off, in place of drawing them.
  pub readonly is_crossing: Bool = false,
  // The hint that was asked for. It lasts until the chart changes.
  pub readonly hint: Hint? = none,
}
  // The puzzle is the one that its sea and number name, and nothing that a player does changes
  // them.
  claim @sheet.game.puzzle == Frozen.of(set_puzzle(@sea, @number))
  claim every method {
    @sea == old @sea and @number == old @number and @sheet.game.puzzle == old @sheet.game.puzzle
  }
  // A wind is only tried where it could be drawn.
  claim if @trial is not none { @sheet.can_mark(@selected) and not @is_crossing }
  // A hint on show is true of the chart as it is now, and there's none while a line is open.
  claim if @hint is some(shown) {
    is_true_of(shown, @sheet.game, @sheet.crosses) and @sheet.line is none
  }
  // No move in a line touches the ink, or the crosses that dropping it brings back.
  claim every pub method except [end_line, start_over, undo_step, redo_step, load] {
    keeps_line_open(old @sheet, @sheet)
  }
  // Nor does any make or move a line's guess, but for drawing a wind by hand.
  claim every pub method except [mark, end_line, start_over, undo_step, redo_step, load] {
    @sheet.guess() == old @sheet.guess()
  }
  claim 0 <= @followed < @sheet.game.puzzle.flights.size

// Opens a chart with the work that was saved for it.
pub fn Session.new(sea: Sea, number: ChartNumber, saved: Work) -> Session {
  claim result.sea == sea and result.number == number
  claim if saved.winds.size == result.sheet.game.winds_to_find() {
    records(saved.winds, result.sheet.game)
  }

  claim is_at_first_blank(result)

  var session = Session { sea, number, sheet: Worksheet(Game(set_puzzle(sea, number))) }
  session.load(saved)
  session.go_to_start()
  session
}

// If there's any ink or pencil, no blank square comes before the selected one in reading order, and
// it's blank itself unless none is.
spec fn is_at_first_blank(session: Session) -> Bool {
  (game, at) = (session.sheet.ink_and_pencil(), session.selected)
  game.chart == game.puzzle.givens or every square: Square {
    if game.chart.at(square) == :blank {
      game.chart.at(at) == :blank and (at.row, at.column) <= (square.row, square.column)
    }
  }
}

// Selects the square and the bird that a chart opens with. Its first blank square counts only if it
// has some ink or pencil.
pub fn Session.go_to_start(edit self) {
  claim @sheet == old @sheet and is_at_first_blank(self)

  (chart, puzzle) = (@sheet.ink_and_pencil().chart, @sheet.game.puzzle)
  first_blank = if chart != puzzle.givens { chart.first_blank() } else { none }
  @set_selection(Selection.opening(puzzle, first_blank))
}

fn Session.selection(self) -> Selection { Selection { square: @selected, bird: @followed } }

fn Session.set_selection(edit self, selection: Selection) {
  proved require 0 <= selection.bird < @sheet.game.puzzle.flights.size

  (@selected, @followed, @trial) = (selection.square, selection.bird, none)
}

pub fn Session.can_mark(self) -> Bool { @sheet.can_mark(@selected) }

// The chart as the page shows it: the ink, the pencil and the trial wind.
pub fn Session.shown(self) -> Chart {
  // It has all the land and the givens, and differs from the ink and pencil only by the trial wind.
  claim extends(result, @sheet.game.puzzle.givens)
  claim every square: Square {
    result.at(square)
      == if square == @selected and @trial is some(wind) {
        :wind(wind)
      } else {
        @sheet.ink_and_pencil().chart.at(square)
      }
  }

  chart = @sheet.ink_and_pencil().chart
  if @trial is some(wind) { chart.with_wind(@selected, wind) } else { chart }
}

fn Session.birds(self) -> List<Bird> {
  birds_on(@sheet.ink_and_pencil().chart, @sheet.game.puzzle.flights)
}

// Picks out a bird, and goes to where it needs a wind.
pub fn Session.follow(edit self, number: Int) {
  require 0 <= number < @sheet.game.puzzle.flights.size
  claim @followed == number and @sheet == old @sheet

  @set_selection(Selection.of_bird(@birds()[number]))
}

pub fn Session.select(edit self, square: Square) {
  claim @selected == square and @trial is none and @sheet == old @sheet

  @set_selection(@selection().moved_to(square, @birds()))
}

pub fn Session.try_out(edit self, wind: Direction?) {
  claim @sheet == old @sheet
    and @trial == if @can_mark() and not @is_crossing { wind } else { none }

  if @can_mark() and not @is_crossing { @trial = wind }
}

pub fn Session.set_crossing(edit self, is_crossing: Bool) {
  claim @is_crossing == is_crossing and @sheet == old @sheet

  (@trial, @is_crossing) = (none, is_crossing)
}

// Draws a wind in the selected square, or rubs it out. In a line, it's in pencil.
pub fn Session.mark(edit self, wind: Direction?) {
  claim if old @can_mark() {
    @sheet.ink_and_pencil().chart.wind_at(old @selected) == wind
  } else {
    @sheet == old @sheet
  }

  claim every other: Square {
    other == old @selected
      or @sheet.ink_and_pencil().chart.at(other) == old @sheet.ink_and_pencil().chart.at(other)
  }

  claim @sheet.crosses == old @sheet.crosses and (@sheet.line is none) == (old @sheet.line is none)

  if not @can_mark() { return }
  var marked = copy @sheet
  marked.mark(@selected, wind)
  @take_step(marked)
}

// Draws all that the neighbors settle, as one step. In a line, it's in pencil.
pub fn Session.fill_in(edit self) {
  claim does_no_harm(
    old @sheet.ink_and_pencil().chart,
    @sheet.ink_and_pencil().chart,
    @sheet.game.puzzle.answer,
  )
  claim @sheet.awaits_guess() or not has_settled_square(@sheet.ink_and_pencil().chart)
  claim @sheet.crosses == old @sheet.crosses and (@sheet.line is none) == (old @sheet.line is none)
  claim @selected == old @selected and @is_crossing == old @is_crossing
  claim if old @sheet.can_fill_in() { @hint is none } else { identical(self, old self) }

  if not @sheet.can_fill_in() { return }
  var filled = copy @sheet
  filled.fill_in()
  prove does_no_harm(
    @sheet.ink_and_pencil().chart,
    filled.ink_and_pencil().chart,
    @sheet.game.puzzle.answer,
  )
  spec after = filled.ink_and_pencil().chart
  @take_step(filled)
  prove @sheet.ink_and_pencil().chart == after
}

// Crosses a wind off in the selected square, or brings it back.
pub fn Session.set_cross(edit self, wind: Direction, is_crossed: Bool) {
  claim @sheet.game == old @sheet.game and @sheet.line == old @sheet.line
  claim if @sheet.ink_and_pencil().chart.at(@selected) == :blank {
    is_one_change(old @sheet.crosses, @sheet.crosses, @selected, wind, is_crossed)
  } else {
    @sheet.crosses == old @sheet.crosses
  }

  if not @sheet.can_cross(@selected) { return }
  var crossed = copy @sheet
  crossed.set_cross(@selected, wind, is_crossed)
  @take_step(crossed)
}

pub fn Session.open_line(edit self) {
  claim @sheet.game == old @sheet.game and @sheet.crosses == old @sheet.crosses
  claim (@sheet.line is none) == @sheet.game.is_won()
  claim if old @sheet.line is none and @sheet.line is some(line) {
    line.crosses_before == @sheet.crosses
  }

  var opened = copy @sheet
  opened.open_line()
  @take_step(opened)
}

pub fn Session.end_line(edit self, ending: Ending) {
  claim ends_line(old @sheet, @sheet, ending)
  claim if ending == :rule_out and old @sheet.line?.guess is some(square) { @selected == square }

  if not @sheet.can_end_line(ending) { return }
  guess = @sheet.guess()
  var ended = copy @sheet
  ended.end_line(ending)
  @take_step(ended)
  if ending == :rule_out and guess is some((square, _)) { @select(square) }
}

pub fn Session.start_over(edit self) {
  claim @sheet.game.chart == @sheet.game.puzzle.givens
  claim @sheet.crosses == Crosses() and @sheet.line is none

  var emptied = copy @sheet
  emptied.start_over()
  @take_step(emptied)
}

// Makes a change that can be undone. One that changes nothing isn't a step.
fn Session.take_step(edit self, take changed: Worksheet) {
  proved require changed.game.puzzle == @sheet.game.puzzle

  if changed != @sheet { @history.record(@work()) }
  (@sheet, @trial, @hint) = (changed, none, none)
}

// The player's work, as it's saved.
pub fn Session.work(self) -> Work {
  claim records(result.winds, @sheet.game)

  work.write(@sheet)
}

pub fn Session.undo_step(edit self) {
  var written = @work()
  if @history.undo(edit written) { @restore(written) }
}

pub fn Session.redo_step(edit self) {
  var written = @work()
  if @history.redo(edit written) { @restore(written) }
}

// Takes up saved work. It may be another tab's, so it can't be undone.
pub fn Session.load(edit self, saved: Work) {
  claim if saved.winds.size == @sheet.game.winds_to_find() { records(saved.winds, @sheet.game) }

  @history.clear()
  @restore(saved)
}

fn Session.restore(edit self, written: Work) {
  (@trial, @hint) = (none, none)
  @sheet = work.restore(@sheet.game, written)
}

pub fn Session.ask_for_hint(edit self) {
  claim @sheet == old @sheet
  claim (@hint is none) == (@sheet.game.is_won() or @sheet.line is not none)

  if @sheet.line is not none { return }
  @hint = next_hint(@sheet.game, @sheet.crosses, @selected)
  if @hint is some(found) { @look_at(copy found) }
}

pub fn Session.take_hint(edit self) {
  // Taking a hint draws the true wind, or rubs out a wrong one, and touches no other square.
  claim if old @hint is some(:step(step)) {
    @sheet.game.chart.at(step.square) == @sheet.game.puzzle.answer.at(step.square)
  }

  claim if old @hint is some(:mistake(square)) { @sheet.game.chart.at(square) == :blank }
  claim every square: Square {
    @sheet.game.chart.at(square) == old @sheet.game.chart.at(square)
      or old @hint is some(taken) and taken.square() == square
  }

  // Or else it brings back the true wind, and that's all. No other hint touches a cross.
  claim if old @hint is some(:crossed_off(square, wind)) {
    @sheet.game == old @sheet.game
      and is_one_change(old @sheet.crosses, @sheet.crosses, square, wind, false)
  } else {
    @sheet.crosses == old @sheet.crosses
  }

  taken = copy @hint else return
  @look_at(taken)
  match taken {
    :mistake(_) => @mark(none)
    :crossed_off(_, wind) => @set_cross(wind, false)
    :step(step) => @mark(step.wind)
  }
}

fn Session.look_at(edit self, found: Hint) {
  @set_selection(@selection().moved_to_hint(found, @birds()))
}
