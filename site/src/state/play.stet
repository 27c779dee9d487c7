// The chart that's open. Session has the rules of play, and this keeps it in step with the logbook.
import widgets/dialog
import ../rules/bird { birds_on }
import ../rules/compass { Direction }
import ../rules/line { Ending }
import ../rules/square { Square }
import ../rules/work { Work }
import ../setting/seas { Sea }
import ../setting/setter { ChartNumber }
import ../words
import ./logbook
import ./session { Session }

var current = Session(:hauraki, 1, Work {})
var wants_to_start_over = false

pub live sea = @current.sea
pub live number = @current.number
pub live sheet = @current.sheet
pub live game = @sheet.game
pub live selected = @current.selected
pub live followed = @current.followed
pub live hint = @current.hint
pub live can_undo = @current.history.can_undo()
pub live can_redo = @current.history.can_redo()
pub live can_mark = @current.can_mark()
pub live is_crossing = @current.is_crossing
pub live shown = @current.shown()

pub live drawn = @sheet.drawn()
pub live is_line_open = @sheet.line is not none
pub live is_won = @game.is_won()
pub live can_cross = @sheet.can_cross(@selected)
pub live can_fill_in = @sheet.can_fill_in()
pub live crosses_here = @sheet.crosses_shown(@selected)
pub live counts = @sheet.counts()
pub live can_start_over = @counts.ink + @counts.pencil + @counts.crosses > 0
pub live birds = birds_on(@shown, @game.puzzle.flights)
pub live followed_bird = @birds[@followed]

pub fn open(new_sea: Sea, new_number: ChartNumber) {
  @current = Session(new_sea, new_number, logbook.work_on(new_sea, new_number))
  @wants_to_start_over = false
  logbook.note_visit(new_sea, new_number)
}

// Takes up the work that another tab has done on this chart. Work that's rescued from a crash comes
// as the chart opens, so the chart opens on that.
pub fn catch_up() {
  saved = logbook.work_on(@sea, @number)
  if saved.winds.is_empty() or saved == @current.work() { return }
  @current.load(saved)
  if not logbook.is_rescue_over() { @current.go_to_start() }
}

pub fn follow(bird: Int) { @current.follow(bird) }
pub fn select(square: Square) { @current.select(square) }
pub fn try_out(wind: Direction?) { @current.try_out(wind) }
pub fn set_crossing(is_on: Bool) { @current.set_crossing(is_on) }
pub fn ask_for_hint() { @current.ask_for_hint() }

pub fn move_selection(way: Direction) {
  if @selected.step(way) is some(next) and @sea.shows(next) { select(next) }
}

// Does with a wind whatever the rose is set to do. A key or a stroke does the same.
pub fn pick(wind: Direction) {
  if not @is_crossing { return make_move(session => session.mark(wind)) }
  is_crossed = @crosses_here.has(wind)
  make_move(session => session.set_cross(wind, not is_crossed))
}

pub fn rub_out() { make_move(session => session.mark(none)) }
pub fn fill_in() { make_move(session => session.fill_in()) }
pub fn open_line() { make_move(session => session.open_line()) }
pub fn end_line(ending: Ending) { make_move(session => session.end_line(ending)) }
pub fn take_hint() { make_move(session => session.take_hint()) }
pub fn undo_step() { make_move(session => session.undo_step()) }
pub fn redo_step() { make_move(session => session.redo_step()) }

pub fn ask_to_start_over() {
  logbook.read_again()
  @wants_to_start_over = true
}

// The question counts the marks, so it's put again if another tab changes their numbers.
task confirm_start_over {
  run while @wants_to_start_over
  restart on @counts

  counted = @counts
  is_agreed = @can_start_over
    and await dialog.confirm(
      "Start over?",
      detail: "This would rub out {words.marks(counted)} that you've drawn.",
      accept: "Rub them out",
      decline: "Keep them",
      is_destructive: true,
    )

  if is_agreed {
    logbook.read_again()
    if @counts != counted { return }
    start_over()
  }

  @wants_to_start_over = false
}

fn start_over() { make_move(session => session.start_over()) }

// A move that changes nothing still saves those that were made too early to be saved.
task save_early_moves {
  await logbook.wait_for_rescue()
  make_move(_ => {})
}

// A move saves the whole chart, so it first takes up any work that this tab hasn't heard of.
fn make_move(move: fn(edit Session)) {
  logbook.read_again()
  before = @current.work()
  move(edit @current)
  after = @current.work()
  if after != before { logbook.note_work(@sea, @number, after, @is_won) }
  logbook.save()
}
