// What a tab has drawn and not yet saved, and how that joins what other tabs have saved meanwhile.

// A chart stays finished even if it's started over.
pub data Entry { winds: Text = "", was_finished: Bool = false }

// An entry that's waiting to be saved, with the saved winds that it's to replace.
pub data Draft { entry: Entry, replaces: Text }

// Whether another tab has saved this chart since. If there are no winds, storage has been cleared.
fn Draft.is_overtaken_by(self, saved: Entry) -> Bool {
  not saved.winds.is_empty() and saved.winds != @replaces
}

// Winds that got saved win over those that didn't, but a finish counts whichever tab made it.
pub fn Draft.reconciled_with(self, saved: Entry) -> Draft {
  Draft {
    entry: Entry {
      winds: if @is_overtaken_by(saved) { saved.winds } else { @entry.winds },
      was_finished: @entry.was_finished or saved.was_finished,
    },
    replaces: saved.winds,
  }
}

// What to save, given the newest saved entries and this tab's drafts.
pub fn merged(saved: Map<Text, Entry>, drafts: Map<Text, Draft>) -> Map<Text, Entry> {
  // The only saved winds that are replaced are those that this tab drew over, and no finish is
  // lost.
  claim every key, theirs in saved {
    result.get(key) is some(kept)
      and (kept.was_finished or not theirs.was_finished)
      and (kept.winds == theirs.winds
        or theirs.winds == ""
        or drafts.get(key) is some(draft) and draft.replaces == theirs.winds)
  }

  // Every draft's finish is saved. So are its winds, unless another tab has changed that chart.
  claim every key, draft in drafts {
    result.get(key) is some(kept)
      and (kept.was_finished or not draft.entry.was_finished)
      and (kept.winds == draft.entry.winds
        or saved.get(key) is some(theirs) and theirs.winds != "" and theirs.winds != draft.replaces)
  }

  // A chart that this tab hasn't drawn on is left just as it is.
  claim every key: Text { drafts.has(key) or result.get(key) == saved.get(key) }

  var entries = copy saved
  for key, draft in drafts {
    entries[key] = draft.reconciled_with(saved.get(key) else Entry {}).entry
  }

  entries
}
