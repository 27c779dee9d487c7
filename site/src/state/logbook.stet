// What the browser remembers: the winds on each chart, and which charts were open last.
import json { Json }
import storage
import ../setting/seas { Sea }
import ../setting/setter { ChartNumber, charts_in_a_sea }
import ./play

// A chart stays finished even if it's started over.
data Entry { winds: Text = "", was_finished: Bool = false }

data Charts { entries: Map<Text, Entry> = Map() }

data Logbook {
  // Earlier releases kept the winds here. They stand for any chart that hasn't been played since.
  entries: Map<Text, Entry> = Map(),
  last_sea: Sea = :hauraki,
  last_numbers: Map<Text, ChartNumber> = Map(),
}

Charts is Json
Logbook is Json

// The winds outlast a crash, and come back a moment after the page opens. So a visit, which is
// noted before then, has to go in another slot.
live charts = storage.slot("charts", Charts {}, area: :unsent, on.outside_change: play.catch_up())
live saved = storage.slot("logbook", Logbook {}, on.outside_change: play.catch_up())

fn key_of(sea: Sea, number: ChartNumber) -> Text { "{sea.name}-{number}" }

fn entry(sea: Sea, number: ChartNumber) -> Entry {
  key = key_of(sea, number)
  @charts.value.entries.get(key) else @saved.value.entries.get(key) else Entry {}
}

pub fn winds_on(sea: Sea, number: ChartNumber) -> Text { entry(sea, number).winds }
pub fn last_sea() -> Sea { @saved.value.last_sea }
pub fn last_number(sea: Sea) -> ChartNumber { @saved.value.last_numbers.get(sea.name) else 1 }

pub fn charts_finished(sea: Sea) -> Int {
  List.filled_by(charts_in_a_sea, i => entry(sea, i + 1)).count(it => it.was_finished)
}

// The next chart in this sea that hasn't been finished, going round to the first after the last.
pub fn next_unfinished(sea: Sea, after: ChartNumber) -> ChartNumber? {
  for step in 0..charts_in_a_sea {
    number = (after + step) % charts_in_a_sea + 1
    if not entry(sea, number).was_finished { return number }
  }

  none
}

// If another tab has saved meanwhile, the open chart catches up before this returns.
pub fn read_again() { @charts.read_again() }

pub fn note_visit(sea: Sea, number: ChartNumber) {
  @saved.change(it => {
    it.last_sea = sea
    it.last_numbers[sea.name] = number
  })
}

pub fn note_winds(sea: Sea, number: ChartNumber, winds: Text, is_won: Bool) {
  earlier = entry(sea, number)
  @charts.change(it => {
    edit noted = it.entries.get_or_insert(key_of(sea, number), earlier)
    noted.winds = winds
    if is_won { noted.was_finished = true }
  })
}
