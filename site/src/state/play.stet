// The game in progress, and everything that the player can do to it.
import extra/undo
import ../rules/bird { birds_on, flier }
import ../rules/chart { Chart }
import ../rules/compass { Direction }
import ../rules/game { Game }
import ../rules/hint { Hint, next_hint }
import ../rules/notation
import ../rules/square { Square }
import ../setting/seas { Sea }
import ../setting/setter { ChartNumber, set_puzzle }
import ./logbook

pub var sea = Sea.hauraki
pub var number: ChartNumber = 1
pub var game = Game(set_puzzle(:hauraki, 1))
pub var history = undo.History<Game>.new()
pub var selected = Square { column: 0, row: 0 }

// The number of the bird whose flight is picked out.
pub var followed = 0

// A wind that's being tried in the selected square. It's drawn, but it isn't part of the game yet.
pub var trial: Direction? = none

// The hint that was asked for. It lasts until the chart changes.
pub var hint: Hint? = none

pub live is_won = @game.is_won()
pub live can_mark = @game.can_change(@selected) and not @is_won

pub live shown: Chart = if @trial is some(wind) {
  @game.chart.with_wind(@selected, wind)
} else {
  @game.chart
}

pub live birds = birds_on(@shown, @game.puzzle.flights)
pub live followed_bird = @birds[@followed]

pub fn open(new_sea: Sea, new_number: ChartNumber) {
  (@sea, @number) = (new_sea, new_number)
  @game = Game(set_puzzle(new_sea, new_number))
  load_winds()
  logbook.note_visit(new_sea, new_number)
  follow(0)

  // The player starts where the first step is easiest.
  if next_hint(@game, @selected) is some(first) { look_at(first) }
}

// Takes up the winds that another tab has drawn on this chart.
pub fn catch_up() {
  saved = logbook.winds_on(@sea, @number)
  if not saved.is_empty() and saved != notation.write(@game) { load_winds() }
}

fn load_winds() {
  notation.restore(edit @game, logbook.winds_on(@sea, @number))
  @history.clear()
  @trial = none
  @hint = none
}

// Picks out a bird, and goes to where it needs a wind.
pub fn follow(bird: Int) {
  @trial = none
  @followed = bird
  @selected = @followed_bird.waits().first() else @followed_bird.flight.departure().square
}

// Selects a square. If it's another bird's business and not this one's, that bird is followed.
pub fn select(square: Square) {
  @trial = none
  @selected = square
  if @followed_bird.begins_a_day_in(square) or @followed_bird.has_fix_in(square) { return }
  if @birds.find_where(bird => bird.waits().has(square) or bird.has_fix_in(square)) is some(other) {
    @followed = other
  }
}

pub fn move_selection(way: Direction) {
  if @selected.step(way) is some(next) and @sea.shows(next) { select(next) }
}

pub fn try_out(wind: Direction?) {
  if @can_mark { @trial = wind }
}

// Draws a wind in the selected square, or rubs it out.
pub fn mark(wind: Direction?) {
  if not @can_mark { return }
  square = @selected
  @history.change(edit @game, it => it.mark(square, wind))
  after_change()
}

pub fn start_over() {
  @history.change(edit @game, it => it.start_over())
  after_change()
}

pub fn undo_step() {
  if @history.undo(edit @game) { after_change() }
}

pub fn redo_step() {
  if @history.redo(edit @game) { after_change() }
}

pub fn ask_for_hint() {
  @hint = next_hint(@game, @selected)
  if @hint is some(found) { look_at(copy found) }
}

pub fn take_hint() {
  taken = copy @hint else return
  look_at(taken)
  mark(if taken is :step(step) { step.wind } else { none })
}

fn look_at(found: Hint) {
  select(found.square())
  if found is :step(step) and step.legs.first() is some(leg) {
    @followed = flier(@birds, leg).number
  }
}

fn after_change() {
  @trial = none
  @hint = none
  logbook.note_winds(@sea, @number, notation.write(@game), @is_won)
}
