// What the browser remembers: the work on each chart, and which charts were open last.
import json { Json }
import storage
import ../rules/work { Work }
import ../setting/seas { Sea }
import ../setting/setter { ChartNumber, charts_in_a_sea, seed_of }
import ./drafts { Draft, Entry, merged }
import ./play

data Charts { entries: Map<Text, Entry> = Map() }

data Logbook {
  // Earlier releases kept the winds here. They stand for any chart that hasn't been played since.
  entries: Map<Text, Entry> = Map(),
  last_sea: Sea = :hauraki,
  last_numbers: Map<Text, ChartNumber> = Map(),
}

Charts is Json
Logbook is Json

// The winds outlast a crash, and come back a moment after the page opens. So a visit, which is
// noted before then, has to go in another slot.
live charts = storage.slot("charts", Charts {}, area: :unsent, on.outside_change: catch_up())
live saved = storage.slot("logbook", Logbook {}, on.outside_change: catch_up())

// A slot stops hearing other tabs once a save has failed. So those two only read, and these write.
live charts_writer = storage.slot("charts", Charts {}, area: :unsent)
live logbook_writer = storage.slot("logbook", Logbook {})

// What this tab hasn't saved yet. The visits are in order, with one to a sea at most.
var unsaved_work = Map<Text, Draft>()
var unsaved_visits = List<(Sea, ChartNumber)>()

// Until what a crash took is back, saving any winds would erase it. So they wait as drafts.
var is_rescuing = true

pub fn is_rescue_over() -> Bool { not @is_rescuing }

// Nothing is heard if there's nothing to rescue. But Storage's calls that wait are made in order,
// and the rescue is the first, so it's over once any other is. test/early_moves.py checks that.
pub fn wait_for_rescue() {
  _ = await Storage.get_file("none")
  @charts.read_again()
  @is_rescuing = false
}

// Work is kept under its puzzle's seed, so a chart that gets a new puzzle leaves its work behind.
fn key_of(sea: Sea, number: ChartNumber) -> Text { key_of_seed(sea, seed_of(sea, number)) }
fn key_of_seed(sea: Sea, seed: Int) -> Text { "{sea.name}-{seed}" }

fn saved_entry(key: Str) -> Entry {
  earlier = @saved.value.entries.get(key) else Entry {}
  latest = @charts.value.entries.get(key) else return earlier
  Entry { ..latest, was_finished: latest.was_finished or earlier.was_finished }
}

fn entry(sea: Sea, number: ChartNumber) -> Entry {
  key = key_of(sea, number)
  @unsaved_work.get(key)?.entry else saved_entry(key)
}

// Every chart's first puzzle had its number for a seed, and a finish on that still counts.
fn is_finished(sea: Sea, number: ChartNumber) -> Bool {
  entry(sea, number).was_finished
    or seed_of(sea, number) != number and saved_entry(key_of_seed(sea, number)).was_finished
}

pub fn work_on(sea: Sea, number: ChartNumber) -> Work { entry(sea, number).work() }
pub fn last_sea() -> Sea { @unsaved_visits.last()?.0 else @saved.value.last_sea }

pub fn last_number(sea: Sea) -> ChartNumber {
  @unsaved_visits.first_where(it => it.0 == sea)?.1
    else @saved.value.last_numbers.get(sea.name)
    else 1
}

pub fn charts_finished(sea: Sea) -> Int {
  List.filled_by(charts_in_a_sea, i => is_finished(sea, i + 1)).count(it => it)
}

// The next chart in this sea that hasn't been finished, going round to the first after the last.
pub fn next_unfinished(sea: Sea, after: ChartNumber) -> ChartNumber? {
  for step in 0..charts_in_a_sea {
    number = (after + step) % charts_in_a_sea + 1
    if not is_finished(sea, number) { return number }
  }

  none
}

// If another tab has saved meanwhile, the open chart catches up before this returns.
pub fn read_again() { @charts.read_again() }

fn catch_up() {
  for key in @unsaved_work.keys() {
    @unsaved_work[key] = @unsaved_work[key].reconciled_with(saved_entry(key))
  }

  play.catch_up()
}

pub fn note_visit(sea: Sea, number: ChartNumber) {
  @unsaved_visits.retain(it => it.0 != sea)
  @unsaved_visits.push((sea, number))
  save_visits()
}

pub fn note_work(sea: Sea, number: ChartNumber, work: Work, is_won: Bool) {
  key = key_of(sea, number)
  was_finished = is_won or entry(sea, number).was_finished
  @unsaved_work[key] = Draft {
    entry: Entry.of(work, was_finished),
    replaces: saved_entry(key).work(),
  }
}

// Saves all that this tab has noted. Whatever there's no room for waits for the next time.
pub fn save() {
  if is_rescue_over() { save_work() }
  save_visits()
}

fn save_work() {
  if @unsaved_work.is_empty() { return }
  @charts.read_again()
  @charts_writer.set(Charts { entries: merged(@charts.value.entries, @unsaved_work) })
  if @charts_writer.has_failed { return }
  @unsaved_work.clear()
  @charts.read_again()
}

fn save_visits() {
  if @unsaved_visits.is_empty() { return }
  @saved.read_again()
  var logbook = copy @saved.value
  for (sea, number) in @unsaved_visits {
    logbook.last_sea = sea
    logbook.last_numbers[sea.name] = number
  }

  @logbook_writer.set(logbook)
  if @logbook_writer.has_failed { return }
  @unsaved_visits.clear()
  @saved.read_again()
}
