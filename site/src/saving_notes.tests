// Lines and crosses, through other tabs and full storage.
import test_tabs { css, open_tab }
import ./playing { blow, contents, cross_off, press_each, text_of }
import ./saves { save_with_line }

with test_tabs

test "two tabs share a line and its crosses, even after storage has been full" {
  (first, second) = (open_tab("/"), open_tab("/"))
  first.click("Try a line")
  blow(first, "south", "F2")
  expect second.is_visible("Line open: S in F2?")
  first.set_storage_full(true)
  blow(first, "southeast", "E3")
  expect text_of(second, ".tally") == "0 of 17 winds, 1 in pencil"
  first.set_storage_full(false)
  cross_off(first, "north", "D3")
  for tab in [first, second] {
    tab.reload()
    expect text_of(tab, ".tally") == "0 of 17 winds, 2 in pencil"
    expect contents(tab, "D3") == "blank, with north crossed off"
  }

  second.click("Drop it")
  for tab in [first, second] {
    expect tab.count(css(".winds .blank")) == 17 and tab.count(css(".cross")) == 0
    expect tab.is_visible("No line is open.")
  }
}

test "notes that got saved win over those that didn't, though the ink is the same" {
  (first, second) = (open_tab("/"), open_tab("/"))
  first.press("d")
  first.set_storage_full(true)
  press_each(first, "t down x")
  first.set_storage_full(false)
  press_each(second, "down k w")
  first.press("s")
  for tab in [first, second, open_tab("/")] {
    expect (contents(tab, "E1"), contents(tab, "E2")) == ("east", "blank, with north crossed off")
    expect tab.is_visible("No line is open.")
  }
}

test "a line stays with its own chart, even while it can't be saved" {
  tab = open_tab("/")
  tab.set_storage_full(each(false, true))
  press_each(tab, "k w k t d k")
  tab.click("Next chart")
  expect tab.is_visible("No line is open.") and tab.count(css(".cross, .rose.crossing")) == 0
  tab.back()
  expect tab.is_visible("Line open: E in E1?")
  tab.click("Drop it")
  expect contents(tab, "E1") == "blank, with north crossed off"
}

test "a saved line reads back, and a move is made in it even if this tab hadn't heard of it" {
  tab = open_tab("/")
  tab.store(:unsent, "charts", save_with_line, is_heard: false)
  tab.press("w")
  expect ["E1", "C1", "D1", "C2"].map(name => contents(tab, name)) == [
    "east",
    "south, in pencil, the line's guess",
    "southeast, in pencil",
    "blank, with north crossed off",
  ]
  tab.click("Drop it")
  expect text_of(tab, ".tally") == "1 of 17 winds"
    and contents(tab, "C2") == "blank, with west crossed off"
}

test "a line in another tab takes away this one's hint, and its Undo" {
  (first, second) = (open_tab("/"), open_tab("/"))
  press_each(first, "w h")
  expect first.count(css(".hint")) == 1
  second.click("Try a line")
  expect first.count(css(".hint")) == 0 and first.is_disabled("Hint") and first.is_disabled("Undo")
}
