// What's saved, and where. Other tabs, full storage and earlier releases have files of their own.
import test_tabs { open_tab }
import ./playing { blow, contents, finish_by_hints, start_over, text_of }
import ./saves { save_on_new_puzzle }

with test_tabs

test "every kind of change is saved, where a crash can't take it" {
  tab = open_tab("/")
  blow(tab, "east", "E1")
  (buttons, tally) = each(
    ("Start over, Rub them out", "0 of 17 winds"),
    ("Undo", "0 of 17 winds"),
    ("Undo, Redo", "1 of 17 winds"),
    ("Rub out", "0 of 17 winds"),
    ("Hint, Draw it", "2 of 17 winds"),
  )

  for button in buttons.split_text(", ") { tab.click(button) }
  tab.reload()
  expect text_of(tab, ".tally") == tally

  // A crash may take anything that's in :local.
  for key in tab.stored_keys(:local) { tab.store(:local, key, none, is_heard: false) }
  tab.reload()
  expect text_of(tab, ".tally") == tally
}

// Work comes back a moment after a crash, and by then the page has opened a chart.
test "going from chart to chart writes nothing where the work is kept" {
  tab = open_tab("/")
  for link in ["Next chart", "Tasman Sea"] { tab.click(link) }
  tab.back()
  expect tab.stored_keys(:unsent).is_empty()
  tab.press("w")
  expect not tab.stored_keys(:unsent).is_empty()
}

test "play goes on when nothing can be saved, or what was saved is damaged" {
  tab = open_tab("/")
  tab.store(:local, "logbook", "\{oops")
  tab.store(:unsent, "charts", "\{oops")
  tab.reload()
  tab.set_storage_full(true)
  blow(tab, "south", "C1 C2")
  expect text_of(tab, ".tally") == "2 of 17 winds"
}

test "work is stored under its puzzle's seed, and that text opens its chart" {
  tab = open_tab("/?chart=89")
  blow(tab, "north", "D3")
  expect tab.stored(:unsent, "charts") == save_on_new_puzzle

  elsewhere = open_tab("/", browser: "another")
  elsewhere.store(:unsent, "charts", save_on_new_puzzle)
  elsewhere.visit("/?chart=89")
  expect contents(elsewhere, "D3") == "north" and text_of(elsewhere, ".tally") == "1 of 17 winds"
}

test "a finish that's stored under a puzzle's seed outlasts starting over" {
  set_time_limit(120s)
  tab = open_tab("/?chart=89")
  blow(tab, "north", "D3")
  tab.click("Rub out")
  finish_by_hints(tab)
  expect text_of(tab, ".seas .count") == "1/100"
  start_over(tab)
  tab.reload()
  expect text_of(tab, ".tally") == "0 of 17 winds" and text_of(tab, ".seas .count") == "1/100"
}
