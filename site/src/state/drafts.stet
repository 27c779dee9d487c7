// The work that a tab hasn't saved yet, and how that joins what other tabs have saved meanwhile.
import ../rules/work { Work, WrittenLine }

// A chart's Work and its finish, as they're stored. A chart stays finished even if it's started
// over, so the finish isn't part of Work, which Undo brings back. This repeats Work's fields, in
// place of holding one, because every release stores them flat, beside `was_finished`.
pub data Entry {
  winds: Text = "",
  was_finished: Bool = false,
  crosses: Text? = none,
  line: WrittenLine? = none,
}

pub fn Entry.of(work: Work, was_finished: Bool) -> Entry {
  claim result.work() == work and result.was_finished == was_finished

  Entry { winds: work.winds, was_finished, crosses: work.crosses, line: work.line }
}

pub fn Entry.work(self) -> Work { Work { winds: @winds, crosses: @crosses, line: @line } }

// An entry that's waiting to be saved, with the saved work that it's to replace.
pub data Draft { entry: Entry, replaces: Work }

// Whether another tab has saved this chart since. If its work is missing, storage has been cleared.
fn Draft.is_overtaken_by(self, saved: Entry) -> Bool {
  theirs = saved.work()
  not theirs.is_missing() and theirs != @replaces
}

// Work that got saved wins over work that didn't, but a finish counts whichever tab made it.
pub fn Draft.reconciled_with(self, saved: Entry) -> Draft {
  winner = if @is_overtaken_by(saved) { saved.work() } else { @entry.work() }
  Draft {
    entry: Entry.of(winner, @entry.was_finished or saved.was_finished),
    replaces: saved.work(),
  }
}

// What to save, given the newest saved entries and this tab's drafts.
pub fn merged(saved: Map<Text, Entry>, drafts: Map<Text, Draft>) -> Map<Text, Entry> {
  // The only saved work that's replaced is what this tab's draft was made on, and no finish is
  // lost.
  claim every key, theirs in saved {
    result.get(key) is some(kept)
      and (kept.was_finished or not theirs.was_finished)
      and (kept.work() == theirs.work()
        or theirs.winds == ""
        or drafts.get(key) is some(draft) and draft.replaces == theirs.work())
  }

  // Every draft's finish is saved. So is its work, unless another tab has changed that chart.
  claim every key, draft in drafts {
    result.get(key) is some(kept)
      and (kept.was_finished or not draft.entry.was_finished)
      and (kept.work() == draft.entry.work()
        or saved.get(key) is some(theirs)
          and theirs.winds != ""
          and theirs.work() != draft.replaces)
  }

  // A chart that this tab has no draft of is left just as it is.
  claim every key: Text { drafts.has(key) or result.get(key) == saved.get(key) }

  var entries = copy saved
  for key, draft in drafts {
    entries[key] = draft.reconciled_with(saved.get(key) else Entry {}).entry
  }

  entries
}
