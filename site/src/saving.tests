// Saving again after storage has been full.
import test_tabs { open_tab }
import ./playing { blow, text_of }

with test_tabs

test "saving recovers after another tab has saved, and keeps that tab's work" {
  (first, second) = (open_tab("/?sea=hauraki"), open_tab("/?sea=tasman"))
  blow(first, "east", "E1")
  first.set_storage_full(true)
  blow(first, "south", "C1 C2")
  first.set_storage_full(false)
  second.click("Hint")
  second.click("Draw it")
  blow(first, "south", "C3 D3")
  first.reload()
  second.reload()
  expect (text_of(first, ".tally"), text_of(second, ".tally")) == ("5 of 17 winds", "1 of 41 winds")
}

test "the chart that was open last is saved too, after another tab has opened one" {
  tab = open_tab("/")
  tab.set_storage_full(true)
  tab.click("Next chart")
  tab.set_storage_full(false)
  other = open_tab("/?sea=tasman&chart=3")
  tab.press("w")
  expect open_tab("/").address() == "/?sea=hauraki&chart=2"
  expect open_tab("/?sea=tasman").address() == other.address()
}
