// Lines and crosses, through other tabs and full storage.
import test_tabs { css, open_tab }
import ./playing { contents, press_each, text_of }
import ./saves { save_with_line }

with test_tabs

test "a saved line reads back, and a move is made in it even if this tab hadn't heard of it" {
  tab = open_tab("/")
  tab.store(:unsent, "charts", save_with_line, is_heard: false)
  tab.press("w")
  expect ["E1", "C1", "D1", "C2"].map(name => contents(tab, name)) == [
    "east",
    "south, in pencil, the line's guess",
    "southeast, in pencil",
    "blank, with north crossed off",
  ]
  tab.click("Drop it")
  expect text_of(tab, ".tally") == "1 of 17 winds"
    and contents(tab, "C2") == "blank, with west crossed off"
}

test "a line in another tab takes away this one's hint, and its Undo" {
  (first, second) = (open_tab("/"), open_tab("/"))
  press_each(first, "w h")
  expect first.count(css(".hint")) == 1
  second.click("Try a line")
  expect first.count(css(".hint")) == 0 and first.is_disabled("Hint") and first.is_disabled("Undo")
}
