import test_tabs { css, open_tab }
import ./playing { blow, contents, cross_off, press_each, square, text_of }

with test_tabs

test "a hint goes to a square and follows its bird, and draws the wind only when asked" {
  tab = open_tab("/")
  tab.click("Aroha, heading west, flying")
  tab.click(square("F3"))
  tab.click("Hint")
  expect text_of(tab, ".hint p")
    == "With every wind kept smooth, only one in F4 lets Bering reach E4 on day 1."
  expect text_of(tab, ".flight-log h3") == "Bering heads north" and contents(tab, "F4") == "blank"

  // The player looks elsewhere before taking it.
  tab.click(square("C1"))
  tab.click("Draw it")
  expect (contents(tab, "F4"), contents(tab, "C1")) == ("southwest", "blank")
  expect tab.count(css(".hint")) == 0
}

test "a hint finds a mistake, and goes away when the chart changes under it" {
  tab = open_tab("/")
  blow(tab, "north", "D1")
  tab.press("h")
  expect text_of(tab, ".hint p") == "The wind in D1 isn't right."
  buttons = each("Undo", "Rub it out", "Start over, Rub them out")
  for button in buttons.split_text(", ") { tab.click(button) }
  expect contents(tab, "D1") == "blank" and tab.count(css(".hint")) == 0
}

test "of two wrong winds, a hint names the one that's nearer the selected square" {
  tab = open_tab("/")
  blow(tab, "north", "C1 F4")
  for (selected, wrong) in [("E4", "F4"), ("D1", "C1")] {
    tab.click(square(selected))
    tab.click("Hint")
    expect text_of(tab, ".hint p") == "The wind in {wrong} isn't right."
  }
}

test "a hint uses the neighbors when they're enough" {
  tab = open_tab("/")
  blow(tab, "southwest", "F4")
  blow(tab, "east", "E1")
  blow(tab, "southeast", "D2")
  tab.click(square("C2"))
  tab.click("Hint")
  expect text_of(tab, ".hint p") == "Only one wind suits all the neighbors of C2."
}

test "a wrong wind comes first, then a true wind that's crossed off, and then a step" {
  tab = open_tab("/")
  cross_off(tab, "southeast south", "F2")
  blow(tab, "north", "D1")
  tab.click("Hint")
  expect text_of(tab, ".hint p") == "The wind in D1 isn't right."
  tab.click("Rub it out")
  tab.click("Hint")
  expect text_of(tab, ".hint p") == "The true wind of F2 is crossed off."
  tab.click("Bring it back")
  expect contents(tab, "F2") == "blank, with south crossed off"
  tab.click("Hint")
  expect text_of(tab, ".hint p")
    == "With every wind kept smooth, only one in E1 lets Comet reach E2 on day 1."
}

test "a hint about a cross goes away with that cross" {
  tab = open_tab("/")
  press_each(tab, "k d h")
  expect text_of(tab, ".hint p") == "The true wind of E1 is crossed off."
  tab.press(each("d", "ctrl+z"))
  expect contents(tab, "E1") == "blank" and tab.count(css(".hint")) == 0
}

test "a hint draws its wind even while the rose crosses off" {
  tab = open_tab("/")
  press_each(tab, "k h")
  tab.click("Draw it")
  expect contents(tab, "E1") == "east"
}
