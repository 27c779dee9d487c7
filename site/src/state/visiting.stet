// Which charts were open last. They're saved as the page opens, before a crash's rescue is over, so
// they can't be stored with the work.
import json { Json }
import storage
import ../setting/seas { Sea }
import ../setting/setter { ChartNumber }
import ./drafts { Entry }

// The first release stored everything under one key, "logbook". Its work is still there, in
// `entries`, which is only read now.
data StoredVisits {
  entries: Map<Text, Entry> = Map(),
  last_sea: Sea = :hauraki,
  last_numbers: Map<Text, ChartNumber> = Map(),
}

StoredVisits is Json

pub helper visits(on.outside_change) {
  // A slot stops hearing other tabs once a save has failed. So one only reads, and one only writes.
  live reader = storage.slot("logbook", StoredVisits {}, on.outside_change: on.outside_change())
  live writer = storage.slot("logbook", StoredVisits {})

  // These are in order, with one to a sea at most.
  var unsaved = List<(Sea, ChartNumber)>()

  pub fn last_sea() -> Sea { @unsaved.last()?.0 else @reader.value.last_sea }

  pub fn last_number(sea: Sea) -> ChartNumber {
    @unsaved.first_where(it => it.0 == sea)?.1 else @reader.value.last_numbers.get(sea.name) else 1
  }

  pub fn first_release_entry(key: Str) -> Entry { @reader.value.entries.get(key) else Entry {} }

  pub fn note(sea: Sea, number: ChartNumber) {
    @unsaved.retain(it => it.0 != sea)
    @unsaved.push((sea, number))
  }

  // If there's no room, the visits wait for the next time.
  pub fn save() {
    if @unsaved.is_empty() { return }
    @reader.read_again()
    var stored = copy @reader.value
    for (sea, number) in @unsaved {
      stored.last_sea = sea
      stored.last_numbers[sea.name] = number
    }

    @writer.set(stored)
    if @writer.has_failed { return }
    @unsaved.clear()
    @reader.read_again()
  }
}
