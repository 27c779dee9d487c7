// Going from chart to chart, by links and addresses.
import test_tabs { BrowserTab, css, open_tab }
import ./playing { all_but_finish, blow, contents, finish_by_hints, start_over, text_of }
import ./setting/seas { Sea }

with test_tabs

test "each chart keeps its own winds, and Undo doesn't reach back to another" {
  tab = open_tab("/")
  blow(tab, "east", "E1")
  tab.click("Next chart")
  expect tab.address() == "/?sea=hauraki&chart=2" and text_of(tab, ".stepper span") == "Chart 2"
  expect text_of(tab, ".tally") == "0 of 20 winds" and tab.is_disabled("Undo")
  tab.back()
  expect contents(tab, "E1") == "east" and text_of(tab, ".tally") == "1 of 17 winds"
}

test "the page opens where it was left" {
  tab = open_tab("/?sea=tasman&chart=3")
  tab.click("Hint")
  tab.click("Draw it")
  tab.close()
  again = open_tab("/")
  expect again.address() == "/?sea=tasman&chart=3" and text_of(again, ".tally") == "1 of 37 winds"
}

test "an address that names no chart opens the first" {
  tab = open_tab(each("/?sea=atlantic", "/?chart=0", "/?chart=101", "/?sea=&chart=x"))
  expect tab.address() == "/?sea=hauraki&chart=1"
}

test "what an address gets wrong is filled in from last time" {
  tab = open_tab("/?sea=coral&chart=7")
  tab.visit("/?sea=tasman&chart=3")
  for (asked_for, number) in [("sea=coral&chart=101", 7), ("sea=atlantic&chart=9", 9)] {
    tab.visit("/?{asked_for}")
    expect tab.address() == "/?sea=coral&chart={number}"
    expect text_of(tab, ".heading h2, .stepper span") == "Coral Sea | Chart {number}"
  }
}

test "the first and last charts have no way past them" {
  tab = open_tab("/?chart=100")
  expect tab.is_visible("Previous chart") and not tab.is_visible("Next chart")
  tab.visit("/?chart=1")
  expect tab.is_visible("Next chart") and not tab.is_visible("Previous chart")
}

test "a smaller sea can be opened while its last bird is followed" {
  tab = open_tab("/?sea=pacific")
  tab.click(css(".flock .bird-11"))
  tab.click("Hauraki Gulf")
  expect text_of(tab, ".flock span") == "Aroha | Bering | Comet"
}

test "a finished chart is counted for good, and leads on" {
  set_time_limit(120s)
  tab = open_tab("/")
  all_but_finish(tab)
  expect tab.count(css(".seas .count")) == 0
  blow(tab, "south", "C1")
  tab.reload()
  expect tab.attribute("Next: Tasman Sea", "href") == "?sea=tasman&chart=1"
  expect tab.attribute("New winds here", "href") == "?sea=hauraki&chart=2"
  start_over(tab)
  expect tab.count(css(".seas .count")) == 1
    and text_of(tab, ".seas [aria-current] .count") == "1/100"
}

test "a sea's link goes back to the chart that was open there" {
  tab = open_tab("/?sea=coral&chart=7")
  tab.click("Hauraki Gulf")
  tab.click("Coral Sea")
  expect tab.address() == "/?sea=coral&chart=7"
}

test "new winds go round from the last chart, and skip those that are finished" {
  set_time_limit(120s)
  tab = open_tab("/")
  all_but_finish(tab)
  blow(tab, "south", "C1")
  tab.visit("/?chart=100")
  finish_by_hints(tab)
  expect tab.attribute("New winds here", "href") == "?sea=hauraki&chart=2"
}

test "the last chart of the last sea leads only to new winds, on that sea's first chart" {
  set_time_limit(180s)
  tab = open_tab("/?sea=pacific&chart=100")
  finish_by_hints(tab)
  expect tab.texts(css(".finished a")) == ["New winds here"]
  tab.click("New winds here")
  expect tab.address() == "/?sea=pacific&chart=1"
}

// The wind in each square of sea, whether it's given or not.
fn gulf_winds(tab: BrowserTab) -> List<Text> {
  Sea.hauraki.blank_chart().sea().map(square => contents(tab, square.name()).replace(", given", ""))
}

test "the new winds after chart 88 are new" {
  set_time_limit(120s)
  tab = open_tab("/?chart=88")
  expect text_of(tab, ".tally") == "0 of 20 winds"
  finish_by_hints(tab)
  first = gulf_winds(tab)
  tab.click("New winds here")
  expect tab.address() == "/?sea=hauraki&chart=89"
  finish_by_hints(tab)
  expect gulf_winds(tab) != first
}
