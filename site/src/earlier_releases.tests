// Work that an earlier release saved, even on a chart that has since had a new puzzle.
import test_tabs { BrowserTab, TabStorageArea, css, open_blank_tab, open_tab }
import ./playing { blow, contents, finish_by_hints, press_each, start_over, text_of }
import ./saves {
  entry, first_release_logbook, save_before_lines, save_of, save_with_13_winds,
  save_with_filled_in_guess, save_with_repeats, save_with_winds,
}
import ./setting/setter { set_puzzle }

with test_tabs

// The setter's own tests run as native code, so this also shows that a browser sets the same
// charts.
test "winds that the first release saved are still in their squares, on the same charts" {
  tab = open_blank_tab()
  tab.store(:local, "logbook", first_release_logbook)
  tab.visit("/")
  expect (contents(tab, "E1"), contents(tab, "C5")) == ("east", "west")
  expect text_of(tab, ".tally") == "2 of 17 winds"
    and tab.count(css(".seas .count", text: "1/100")) == 6
  expect tab.count(css(".finished")) == 0
  for sea in ["hauraki", "tasman", "coral", "yellow", "bering", "pacific"] {
    tab.visit("/?sea={sea}&chart=37")
    expect tab.count(css(".finished")) == 1
  }
}

test "a chart from the first release can be played on, and still counts as finished" {
  tab = open_blank_tab()
  tab.store(:local, "logbook", first_release_logbook)
  tab.visit("/?chart=37")
  start_over(tab)
  tab.reload()
  expect text_of(tab, ".tally") == "0 of 16 winds"
    and tab.count(css(".seas .count", text: "1/100")) == 6
}

test "saved winds read back, in place of those from the first release" {
  tab = open_tab("/")
  tab.store(:local, "logbook", save_with_winds("0................"))
  tab.store(:unsent, "charts", save_with_13_winds)
  tab.reload()
  expect (contents(tab, "C1"), contents(tab, "D1")) == ("blank", "southeast")
  expect text_of(tab, ".tally") == "13 of 17 winds" and text_of(tab, ".seas .count") == "1/100"
}

test "winds still come from a tab that has an earlier release open" {
  tab = open_tab("/")
  tab.store(:local, "logbook", first_release_logbook)
  expect text_of(tab, ".tally") == "2 of 17 winds"
}

test "an earlier release's save is all ink" {
  tab = open_tab("/")
  (area, key) = each((TabStorageArea.local, "logbook"), (:unsent, "charts"))
  tab.store(area, key, save_before_lines)
  tab.reload()
  expect tab.count(css(".winds .ink")) == 3 and tab.count(css(".pencil-arrow, .cross")) == 0
  press_each(tab, "t p")
  expect text_of(open_tab("/"), ".tally") == "3 of 17 winds"
}

test "a saved line keeps the guess that an earlier release's Fill in made" {
  tab = open_tab("/")
  tab.store(:unsent, "charts", save_with_filled_in_guess)
  tab.reload()
  blow(tab, "north", "F4")
  tab.click("Fill in")
  expect tab.is_visible("Line open: SE in F2?") and contents(tab, "E4") == "northwest, in pencil"
}

fn expect_empty(tab: BrowserTab) {
  expect text_of(tab, ".tally").starts_with("0 of") and tab.is_disabled("Start over")
  expect tab.is_visible("No line is open.") and tab.count(css(".cross")) == 0
}

test "an old puzzle's work doesn't show on the new one, and its finish counts once" {
  set_time_limit(120s)
  tab = open_tab("/")
  tab.store(:unsent, "charts", save_with_repeats)
  tab.visit("/?chart=88")
  expect tab.attribute("New winds here", "href") == "?sea=hauraki&chart=90"
  tab.visit("/?chart=5")
  expect text_of(tab, ".tally") == "1 of 16 winds"
  tab.visit("/?chart=30")
  expect_empty(tab)
  tab.press("w")
  tab.reload()
  expect text_of(tab, ".tally") == "1 of 16 winds"
  tab.visit("/?chart=89")
  expect_empty(tab)
  expect text_of(tab, ".seas .count") == "2/100"
  finish_by_hints(tab)
  tab.reload()
  expect tab.count(css(".finished")) == 1 and text_of(tab, ".seas .count") == "2/100"
}

test "no new puzzle takes work from an earlier release, even if it would fit" {
  set_time_limit(120s)
  (area, key) = each((TabStorageArea.local, "logbook"), (:unsent, "charts"))
  repeats = [
    20, 30, 39, 41, 45, 48, 49, 51, 53, 54, 60, 61, 70, 71, 74, 75, 80, 83, 86, 87, 89, 94, 95,
  ]
  entries = repeats.map(number => {
    winds = "4".repeat(set_puzzle(:hauraki, number).givens.blanks().size)
    entry(:hauraki, number, winds: winds, was_finished: true)
  })

  tab = open_tab("/")
  tab.store(area, key, save_of(entries))
  expect text_of(tab, ".seas .count") == "23/100"
  for number in repeats {
    tab.visit("/?chart={number}")
    expect_empty(tab)
  }
}
