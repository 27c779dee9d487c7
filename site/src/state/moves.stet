// The player's moves. Each is made on the open chart, and then saved in the logbook.
import widgets/dialog
import ../rules/compass { Direction }
import ../rules/line { Ending }
import ../words
import ./logbook
import ./play
import ./session { Session }

// A move saves the whole chart, so it first takes up any work that this tab hasn't heard of.
fn make_move(move: fn(edit Session)) {
  logbook.read_again()
  before = play.work()
  play.change(move)
  after = play.work()
  if after != before { logbook.note_work(play.sea, play.number, after, play.is_won) }
  logbook.save()
}

// Does with a wind whatever the rose is set to do. A key or a stroke does the same.
pub fn pick(wind: Direction) {
  if not play.is_crossing { return make_move(session => session.mark(wind)) }
  is_crossed = play.crosses_here.has(wind)
  make_move(session => session.set_cross(wind, not is_crossed))
}

pub fn rub_out() { make_move(session => session.mark(none)) }
pub fn fill_in() { make_move(session => session.fill_in()) }
pub fn open_line() { make_move(session => session.open_line()) }
pub fn end_line(ending: Ending) { make_move(session => session.end_line(ending)) }
pub fn take_hint() { make_move(session => session.take_hint()) }
pub fn undo_step() { make_move(session => session.undo_step()) }
pub fn redo_step() { make_move(session => session.redo_step()) }

var wants_to_start_over = false

pub fn ask_to_start_over() {
  logbook.read_again()
  @wants_to_start_over = true
}

pub fn stop_asking() { @wants_to_start_over = false }

// The question counts the marks, so it's put again if another tab changes their numbers.
task confirm_start_over {
  run while @wants_to_start_over
  restart on play.counts

  counted = play.counts
  is_agreed = play.can_start_over
    and await dialog.confirm(
      "Start over?",
      detail: "This would rub out {words.marks(counted)} that you've drawn.",
      accept: "Rub them out",
      decline: "Keep them",
      is_destructive: true,
    )

  if is_agreed {
    logbook.read_again()
    if play.counts != counted { return }
    start_over()
  }

  stop_asking()
}

fn start_over() { make_move(session => session.start_over()) }
