// Keeps each chart's work in the browser. A move is noted as a draft, and drafts are saved once
// there's room and a crash's rescue is over. Work that's saved elsewhere goes to the open chart.
import json { Json }
import storage
import ../rules/work { Work }
import ../setting/seas { Sea }
import ../setting/setter { ChartNumber, seed_of }
import ./drafts { Draft, Entry, merged }
import ./play
import ./rescue
import ./visiting

data StoredWork { entries: Map<Text, Entry> = Map() }

StoredWork is Json

// A slot stops hearing other tabs once a save has failed. So one only reads, and one only writes.
// What's in `:unsent` outlasts a crash.
live reader =
  storage.slot("charts", StoredWork {}, area: :unsent, on.outside_change: hear_of_change())

live writer = storage.slot("charts", StoredWork {}, area: :unsent)

pub live visits = visiting.visits(on.outside_change: hear_of_change())

var unsaved_work = Map<Text, Draft>()

// Work is kept under its puzzle's seed, so a chart that gets a new puzzle leaves its work behind.
fn key_of(sea: Sea, number: ChartNumber) -> Text { key_of_seed(sea, seed_of(sea, number)) }
fn key_of_seed(sea: Sea, seed: Int) -> Text { "{sea.name}-{seed}" }

// The first release's work stands for any chart that hasn't been played since.
fn saved_entry(key: Str) -> Entry {
  earlier = @visits.first_release_entry(key)
  latest = @reader.value.entries.get(key) else return earlier
  Entry { ..latest, was_finished: latest.was_finished or earlier.was_finished }
}

fn entry(sea: Sea, number: ChartNumber) -> Entry {
  key = key_of(sea, number)
  @unsaved_work.get(key)?.entry else saved_entry(key)
}

// Every chart's first puzzle had its number for a seed, and a finish on that still counts.
pub fn is_finished(sea: Sea, number: ChartNumber) -> Bool {
  entry(sea, number).was_finished
    or seed_of(sea, number) != number and saved_entry(key_of_seed(sea, number)).was_finished
}

pub fn work_on(sea: Sea, number: ChartNumber) -> Work { entry(sea, number).work() }

// If another tab has saved meanwhile, the open chart has its work before this returns.
pub fn read_again() { @reader.read_again() }

// What's stored has changed, by another tab's save, this tab's or the rescue.
fn hear_of_change() {
  for key in @unsaved_work.keys() {
    @unsaved_work[key] = @unsaved_work[key].reconciled_with(saved_entry(key))
  }

  work = work_on(play.sea, play.number)
  if rescue.is_over() { _ = play.take_up(work) } else { play.reopen_with(work) }
}

pub fn note_visit(sea: Sea, number: ChartNumber) {
  @visits.note(sea, number)
  save_visits()
}

pub fn note_work(sea: Sea, number: ChartNumber, work: Work, is_won: Bool) {
  key = key_of(sea, number)
  was_finished = is_won or entry(sea, number).was_finished
  @unsaved_work[key] = Draft {
    entry: Entry.of(work, was_finished),
    replaces: saved_entry(key).work(),
  }
}

// Saves all that this tab has noted. Whatever there's no room for waits for the next time.
pub fn save() {
  if rescue.is_over() { save_work() }
  save_visits()
}

// Moves that were made before the rescue was over have waited as drafts.
task save_after_rescue {
  await rescue.wait(() => read_again())
  save()
}

fn save_work() {
  if @unsaved_work.is_empty() { return }
  @reader.read_again()
  @writer.set(StoredWork { entries: merged(@reader.value.entries, @unsaved_work) })
  if @writer.has_failed { return }
  @unsaved_work.clear()
  @reader.read_again()
}

fn save_visits() { @visits.save() }
