// The chart that's open, and what the page shows of it. Session has the rules of play. This knows
// nothing of saving: logbook.stet brings it saved work, and moves.stet makes and saves its moves.
import ../rules/bird { birds_on }
import ../rules/compass { Direction }
import ../rules/square { Square }
import ../rules/work { Work }
import ../setting/seas { Sea }
import ../setting/setter { ChartNumber }
import ./session { Session }

var current = Session(:hauraki, 1, Work {})

pub live sea = @current.sea
pub live number = @current.number
pub live sheet = @current.sheet
pub live game = @sheet.game
pub live selected = @current.selected
pub live followed = @current.followed
pub live hint = @current.hint
pub live can_undo = @current.history.can_undo()
pub live can_redo = @current.history.can_redo()
pub live can_mark = @current.can_mark()
pub live is_crossing = @current.is_crossing
pub live shown = @current.shown()

pub live ink_and_pencil = @sheet.ink_and_pencil()
pub live is_line_open = @sheet.line is not none
pub live is_won = @game.is_won()
pub live can_cross = @sheet.can_cross(@selected)
pub live can_fill_in = @sheet.can_fill_in()
pub live crosses_here = @sheet.crosses_shown(@selected)
pub live counts = @sheet.counts()
pub live can_start_over = @counts.ink + @counts.pencil + @counts.crosses > 0
pub live birds = birds_on(@shown, @game.puzzle.flights)
pub live followed_bird = @birds[@followed]

pub fn work() -> Work { @current.work() }

pub fn open(new_sea: Sea, new_number: ChartNumber, saved: Work) {
  @current = Session(new_sea, new_number, saved)
}

// Shows work that was saved elsewhere. Returns false if there's none, or it's on the chart already.
pub fn take_up(saved: Work) -> Bool {
  if saved.is_missing() or saved == work() { return false }
  @current.load(saved)
  true
}

// Takes up work that comes just as the chart opens, as if the chart had opened with it.
pub fn reopen_with(saved: Work) {
  if take_up(saved) { @current.go_to_start() }
}

// This is only for moves.stet, which saves the result.
pub fn change(move: fn(edit Session)) { move(edit @current) }

// None of the rest changes the player's work.

pub fn follow(bird: Int) { @current.follow(bird) }
pub fn select(square: Square) { @current.select(square) }
pub fn try_out(wind: Direction?) { @current.try_out(wind) }
pub fn set_crossing(is_on: Bool) { @current.set_crossing(is_on) }
pub fn ask_for_hint() { @current.ask_for_hint() }

pub fn move_selection(way: Direction) {
  if @selected.step(way) is some(next) and @sea.shows(next) { select(next) }
}
