// The charts of Hauraki Gulf that once repeated an earlier chart's winds.
import test_tabs { BrowserTab, css, open_tab }
import ./playing { contents, text_of }
import ./rules/square { Square }
import ./setting/seas { Sea }

with test_tabs

// Finishes the open chart by hints, and returns its winds.
fn finish(tab: BrowserTab) -> List<Text> {
  while not tab.is_disabled("Hint") {
    tab.press("h")
    tab.press_in("Draw it", "enter")
  }

  expect tab.count(css(".finished")) == 1
  Sea.hauraki.blank_chart().sea().map(square => contents(tab, square.name()).replace(", given", ""))
}

test "the new winds after chart 88 are new" {
  set_time_limit(120s)
  tab = open_tab("/?chart=88")
  expect text_of(tab, ".tally") == "0 of 20 winds"
  first = finish(tab)
  tab.click("New winds here")
  expect tab.address() == "/?sea=hauraki&chart=89"
  expect finish(tab) != first
}
