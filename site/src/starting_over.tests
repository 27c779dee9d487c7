// The question that Start over asks.
import test_tabs { BrowserTab, open_tab }
import ./playing { blow, contents, text_of }

with test_tabs

fn draw_two_winds() -> BrowserTab {
  tab = open_tab("/")
  blow(tab, "east", "E1")
  blow(tab, "south", "C1")
  tab
}

test "a slip onto Start over loses nothing, even after a reload" {
  tab = draw_two_winds()
  tab.click("Start over")
  tab.press("w")
  expect text_of(tab, ".tally") == "2 of 17 winds" and contents(tab, "C1") == "south"
  tab.press("escape")
  tab.reload()
  expect text_of(tab, ".tally") == "2 of 17 winds"
}
