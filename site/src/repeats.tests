// The charts of Hauraki Gulf that once repeated an earlier chart's winds.
import test_tabs { BrowserTab, TabStorageArea, css, open_tab }
import ./playing { contents, finish_by_hints, text_of }
import ./saves { entry, save_of, save_with_repeats }
import ./setting/setter { set_puzzle }
import ./setting/seas { Sea }

with test_tabs

// The wind in each square of sea, whether it's given or not.
fn gulf_winds(tab: BrowserTab) -> List<Text> {
  Sea.hauraki.blank_chart().sea().map(square => contents(tab, square.name()).replace(", given", ""))
}

test "the new winds after chart 88 are new" {
  set_time_limit(120s)
  tab = open_tab("/?chart=88")
  expect text_of(tab, ".tally") == "0 of 20 winds"
  finish_by_hints(tab)
  first = gulf_winds(tab)
  tab.click("New winds here")
  expect tab.address() == "/?sea=hauraki&chart=89"
  finish_by_hints(tab)
  expect gulf_winds(tab) != first
}

fn expect_empty(tab: BrowserTab) {
  expect text_of(tab, ".tally").starts_with("0 of") and tab.is_disabled("Start over")
  expect tab.is_visible("No line is open.") and tab.count(css(".cross")) == 0
}

test "an old puzzle's work doesn't show on the new one, and its finish counts once" {
  set_time_limit(120s)
  tab = open_tab("/")
  tab.store(:unsent, "charts", save_with_repeats)
  tab.visit("/?chart=88")
  expect tab.attribute("New winds here", "href") == "?sea=hauraki&chart=90"
  tab.visit("/?chart=5")
  expect text_of(tab, ".tally") == "1 of 16 winds"
  tab.visit("/?chart=30")
  expect_empty(tab)
  tab.press("w")
  tab.reload()
  expect text_of(tab, ".tally") == "1 of 16 winds"
  tab.visit("/?chart=89")
  expect_empty(tab)
  expect text_of(tab, ".seas .count") == "2/100"
  finish_by_hints(tab)
  tab.reload()
  expect tab.count(css(".finished")) == 1 and text_of(tab, ".seas .count") == "2/100"
}

test "no new puzzle takes work from an earlier release, even if it would fit" {
  set_time_limit(120s)
  (area, key) = each((TabStorageArea.local, "logbook"), (:unsent, "charts"))
  repeats = [
    20, 30, 39, 41, 45, 48, 49, 51, 53, 54, 60, 61, 70, 71, 74, 75, 80, 83, 86, 87, 89, 94, 95,
  ]
  entries = repeats.map(number => {
    winds = "4".repeat(set_puzzle(:hauraki, number).givens.blanks().size)
    entry(:hauraki, number, winds: winds, was_finished: true)
  })

  tab = open_tab("/")
  tab.store(area, key, save_of(entries))
  expect text_of(tab, ".seas .count") == "23/100"
  for number in repeats {
    tab.visit("/?chart={number}")
    expect_empty(tab)
  }
}
