// Going from chart to chart, and coming back later.
import test_tabs { BrowserTab, css, open_blank_tab, open_tab }
import ./playing {
  all_but_finish, blow, contents, finish_by_hints, press_each, start_over, text_of,
}
import ./rules/helpers { all_but_c1 }
import ./saves { entry, save_of, save_with_13_winds }
import ./setting/seas { Sea }

with test_tabs

test "each chart keeps its own winds, and Undo doesn't reach back to another" {
  tab = open_tab("/")
  blow(tab, "east", "E1")
  tab.click("Next chart")
  expect tab.address() == "/?sea=hauraki&chart=2" and text_of(tab, ".stepper span") == "Chart 2"
  expect text_of(tab, ".tally") == "0 of 20 winds" and tab.is_disabled("Undo")
  tab.back()
  expect contents(tab, "E1") == "east" and text_of(tab, ".tally") == "1 of 17 winds"
}

test "the page opens where it was left" {
  tab = open_tab("/?sea=tasman&chart=3")
  tab.click("Hint")
  tab.click("Draw it")
  tab.close()
  again = open_tab("/")
  expect again.address() == "/?sea=tasman&chart=3" and text_of(again, ".tally") == "1 of 37 winds"
}

test "an address that names no chart opens the first" {
  tab = open_tab(each("/?sea=atlantic", "/?chart=0", "/?chart=101", "/?sea=&chart=x"))
  expect tab.address() == "/?sea=hauraki&chart=1"
}

test "the first and last charts have no way past them" {
  tab = open_tab("/?chart=100")
  expect tab.is_visible("Previous chart") and not tab.is_visible("Next chart")
  tab.visit("/?chart=1")
  expect tab.is_visible("Next chart") and not tab.is_visible("Previous chart")
}

test "a smaller sea can be opened while its last bird is followed" {
  tab = open_tab("/?sea=pacific")
  tab.click(css(".flock .bird-11"))
  tab.click("Hauraki Gulf")
  expect text_of(tab, ".flock span") == "Aroha | Bering | Comet"
}

test "a finished chart is counted for good, and leads on" {
  tab = open_tab("/")
  all_but_finish(tab)
  expect tab.count(css(".seas .count")) == 0
  blow(tab, "south", "C1")
  tab.reload()
  expect tab.attribute("Next: Tasman Sea", "href") == "?sea=tasman&chart=1"
  expect tab.attribute("New winds here", "href") == "?sea=hauraki&chart=2"
  start_over(tab)
  expect tab.count(css(".seas .count")) == 1
    and text_of(tab, ".seas [aria-current] .count") == "1/100"
}

test "two tabs on one chart share its winds, and neither undoes the other's" {
  (first, second) = (open_tab("/"), open_tab("/"))
  blow(first, "east", "E1")
  blow(second, "south", "C1")
  expect contents(first, "C1") == "south" and contents(second, "E1") == "east"
  expect first.is_disabled("Undo")
}

test "a move keeps the winds of another tab that this one hasn't heard from" {
  tab = open_tab("/")
  tab.store(:unsent, "charts", save_with_13_winds, is_heard: false)
  tab.press("w")
  tab.reload()
  expect text_of(tab, ".tally") == "13 of 17 winds" and contents(tab, "E1") == "north"
}

test "every kind of move is made on the newest winds, and saves what it shows" {
  tab = open_tab("/")

  // This leaves a step to undo, one to redo, and a hint to rub out E1.
  press_each(tab, "w x ctrl+z h")
  tab.store(:unsent, "charts", save_with_13_winds, is_heard: false)

  // The other tab's work takes away the steps and the hint, as it would if it had been heard.
  (buttons, tally, wind) = each(
    ("Blow west", "13 of 17 winds", "west"),
    ("Rub out", "12 of 17 winds", "blank"),
    ("Rub it out", "13 of 17 winds", "east"),
    ("Undo", "13 of 17 winds", "east"),
    ("Redo", "13 of 17 winds", "east"),
    ("Start over, Rub them out", "0 of 17 winds", "blank"),
    ("Start over, Rub them out, Undo", "13 of 17 winds", "east"),
  )

  for button in buttons.split_text(", ") { tab.press_in(button, "enter") }
  expect (text_of(tab, ".tally"), contents(tab, "E1")) == (tally, wind)
  tab.reload()
  expect (text_of(tab, ".tally"), contents(tab, "E1")) == (tally, wind)
}

test "a hint goes away when another tab changes the chart under it" {
  (first, second) = (open_tab("/"), open_tab("/"))
  first.click("Hint")
  expect first.count(css(".hint")) == 1
  blow(second, "north", "E1")
  expect first.count(css(".hint")) == 0 and contents(first, "E1") == "north"
}

test "every kind of change is saved, where a crash can't take it" {
  tab = open_tab("/")
  blow(tab, "east", "E1")
  (buttons, tally) = each(
    ("Start over, Rub them out", "0 of 17 winds"),
    ("Undo", "0 of 17 winds"),
    ("Undo, Redo", "1 of 17 winds"),
    ("Rub out", "0 of 17 winds"),
    ("Hint, Draw it", "2 of 17 winds"),
  )

  for button in buttons.split_text(", ") { tab.click(button) }
  tab.reload()
  expect text_of(tab, ".tally") == tally

  // A crash may take anything that's in :local.
  for key in tab.stored_keys(:local) { tab.store(:local, key, none, is_heard: false) }
  tab.reload()
  expect text_of(tab, ".tally") == tally
}

// Winds come back a moment after a crash, and by then the page has opened a chart.
test "going from chart to chart writes nothing where the winds are kept" {
  tab = open_tab("/")
  for link in ["Next chart", "Tasman Sea"] { tab.click(link) }
  tab.back()
  expect tab.stored_keys(:unsent).is_empty()
  tab.press("w")
  expect not tab.stored_keys(:unsent).is_empty()
}

test "a tab on another chart leaves this one's Undo alone" {
  (first, second) = (open_tab("/"), open_tab("/?sea=tasman"))
  blow(first, "east", "E1")
  second.click("Hint")
  second.click("Draw it")
  expect contents(first, "E1") == "east" and not first.is_disabled("Undo")
}

test "play goes on when nothing can be saved, or what was saved is damaged" {
  tab = open_tab("/")
  tab.store(:local, "logbook", "\{oops")
  tab.store(:unsent, "charts", "\{oops")
  tab.reload()
  tab.set_storage_full(true)
  blow(tab, "south", "C1 C2")
  expect text_of(tab, ".tally") == "2 of 17 winds"
}

test "a sea's link goes back to the chart that was open there" {
  tab = open_tab("/?sea=coral&chart=7")
  tab.click("Hauraki Gulf")
  tab.click("Coral Sea")
  expect tab.address() == "/?sea=coral&chart=7"
}

test "new winds go round from the last chart, and skip those that are finished" {
  set_time_limit(120s)
  tab = open_tab("/")
  all_but_finish(tab)
  blow(tab, "south", "C1")
  tab.visit("/?chart=100")
  finish_by_hints(tab)
  expect tab.attribute("New winds here", "href") == "?sea=hauraki&chart=2"
}

test "a sea whose charts are all finished has its tick, and offers no new winds" {
  finished = List.filled_by(99, i => entry(:hauraki, i + 2, was_finished: true))
  tab = open_blank_tab()
  tab.store(:local, "logbook", save_of(finished + [entry(:hauraki, 1, winds: all_but_c1)]))
  tab.visit("/")
  expect tab.count(css(".seas .done")) == 0
  blow(tab, "south", "C1")
  expect tab.texts(css(".finished a")) == ["Next: Tasman Sea"]
    and tab.count(css(".seas .done")) == 1
}

// The wind in each square of sea, whether it's given or not.
fn gulf_winds(tab: BrowserTab) -> List<Text> {
  Sea.hauraki.blank_chart().sea().map(square => contents(tab, square.name()).replace(", given", ""))
}

test "the new winds after chart 88 are new" {
  set_time_limit(120s)
  tab = open_tab("/?chart=88")
  expect text_of(tab, ".tally") == "0 of 20 winds"
  finish_by_hints(tab)
  first = gulf_winds(tab)
  tab.click("New winds here")
  expect tab.address() == "/?sea=hauraki&chart=89"
  finish_by_hints(tab)
  expect gulf_winds(tab) != first
}
