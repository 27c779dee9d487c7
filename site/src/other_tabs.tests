// What one tab does when another saves, whether or not it has heard of that yet.
import test_tabs { css, open_tab }
import ./playing { blow, contents, press_each, square, text_of }
import ./saves { save_with_13_winds, save_with_line }

with test_tabs

test "two tabs on one chart share its winds, and neither undoes the other's" {
  (first, second) = (open_tab("/"), open_tab("/"))
  blow(first, "east", "E1")
  blow(second, "south", "C1")
  expect contents(first, "C1") == "south" and contents(second, "E1") == "east"
  expect first.is_disabled("Undo")
}

test "another tab's wind leaves the selection, the followed bird and the rose's setting alone" {
  first = open_tab("/")
  first.click(square("F4"))
  first.click("Cross off")
  expect text_of(first, ".flight-log h3") == "Bering heads north"
  blow(open_tab("/"), "east", "E1")
  expect contents(first, "E1") == "east" and text_of(first, ".square-note h3") == "Square F4"
  expect text_of(first, ".flight-log h3") == "Bering heads north"
  expect text_of(first, ".rose-setting [aria-pressed='true']") == "Cross off"
}

test "a tab on another chart leaves this one's Undo alone" {
  (first, second) = (open_tab("/"), open_tab("/?sea=tasman"))
  blow(first, "east", "E1")
  second.click("Hint")
  second.click("Draw it")
  expect contents(first, "E1") == "east" and not first.is_disabled("Undo")
}

test "a hint goes away when another tab changes the chart under it" {
  (first, second) = (open_tab("/"), open_tab("/"))
  first.click("Hint")
  expect first.count(css(".hint")) == 1
  blow(second, "north", "E1")
  expect first.count(css(".hint")) == 0 and contents(first, "E1") == "north"
}

test "a line in another tab takes away this one's hint, and its Undo" {
  (first, second) = (open_tab("/"), open_tab("/"))
  press_each(first, "w h")
  expect first.count(css(".hint")) == 1
  second.click("Try a line")
  expect first.count(css(".hint")) == 0 and first.is_disabled("Hint") and first.is_disabled("Undo")
}

test "a move keeps the winds of another tab that this one hasn't heard from" {
  tab = open_tab("/")
  tab.store(:unsent, "charts", save_with_13_winds, is_heard: false)
  tab.press("w")
  tab.reload()
  expect text_of(tab, ".tally") == "13 of 17 winds" and contents(tab, "E1") == "north"
}

test "every kind of move is made on the newest work, and saves what it shows" {
  tab = open_tab("/")

  // This leaves a step to undo, one to redo, and a hint to rub out E1.
  press_each(tab, "w x ctrl+z h")
  tab.store(:unsent, "charts", save_with_13_winds, is_heard: false)

  // The other tab's work takes away the steps and the hint, as it would if it had been heard.
  (buttons, tally, wind) = each(
    ("Blow west", "13 of 17 winds", "west"),
    ("Rub out", "12 of 17 winds", "blank"),
    ("Rub it out", "13 of 17 winds", "east"),
    ("Undo", "13 of 17 winds", "east"),
    ("Redo", "13 of 17 winds", "east"),
    ("Start over, Rub them out", "0 of 17 winds", "blank"),
    ("Start over, Rub them out, Undo", "13 of 17 winds", "east"),
  )

  for button in buttons.split_text(", ") { tab.press_in(button, "enter") }
  expect (text_of(tab, ".tally"), contents(tab, "E1")) == (tally, wind)
  tab.reload()
  expect (text_of(tab, ".tally"), contents(tab, "E1")) == (tally, wind)
}

test "a saved line reads back, and a move is made in it even if this tab hadn't heard of it" {
  tab = open_tab("/")
  tab.store(:unsent, "charts", save_with_line, is_heard: false)
  tab.press("w")
  expect ["E1", "C1", "D1", "C2"].map(name => contents(tab, name)) == [
    "east",
    "south, in pencil, the line's guess",
    "southeast, in pencil",
    "blank, with north crossed off",
  ]
  tab.click("Drop it")
  expect text_of(tab, ".tally") == "1 of 17 winds"
    and contents(tab, "C2") == "blank, with west crossed off"
}
