import test_tabs { css, open_tab }
import ./playing { blow, contents, square, text_of }

with test_tabs

test "a hint goes to a square and follows its bird, and draws the wind only when asked" {
  tab = open_tab("/")
  tab.click("Aroha, heading west, flying")
  tab.click(square("F3"))
  tab.click("Hint")
  expect text_of(tab, ".hint p")
    == "With every wind kept smooth, only one in F4 lets Bering reach E4 on day 1."
  expect text_of(tab, ".flight-log h3") == "Bering heads north" and contents(tab, "F4") == "blank"

  // The player looks elsewhere before taking it.
  tab.click(square("C1"))
  tab.click("Draw it")
  expect (contents(tab, "F4"), contents(tab, "C1")) == ("southwest", "blank")
  expect tab.count(css(".hint")) == 0
}

test "a hint finds a mistake, and goes away when the chart changes under it" {
  tab = open_tab("/")
  blow(tab, "north", "D1")
  tab.press("h")
  expect text_of(tab, ".hint p") == "The wind in D1 isn't right."
  buttons = each("Undo", "Rub it out", "Start over, Rub them out")
  for button in buttons.split_text(", ") { tab.click(button) }
  expect contents(tab, "D1") == "blank" and tab.count(css(".hint")) == 0
}

test "a hint uses the neighbors when they're enough" {
  tab = open_tab("/")
  blow(tab, "southwest", "F4")
  blow(tab, "east", "E1")
  blow(tab, "southeast", "D2")
  tab.click(square("C2"))
  tab.click("Hint")
  expect text_of(tab, ".hint p") == "Only one wind suits all the neighbors of C2."
}
