// Trying a line in pencil.
import test_tabs { BrowserTab, css, open_tab }
import ./playing { all_but_finish, blow, contents, cross_off, press_each, square, text_of }

with test_tabs

const guessed_south = "south, in pencil, the line's guess"

fn status(tab: BrowserTab) -> Text { text_of(tab, ".line-tools [role=status]") }

test "pencil counts as ink does but for the tally, and ruling out its guess crosses that off" {
  tab = open_tab("/")
  tab.click("Try a line")
  blow(tab, "south", "F2")
  blow(tab, "southeast", "E3")
  expect text_of(tab, ".tally") == "0 of 17 winds, 2 in pencil"
  tab.click("Aroha, heading west, flying")
  expect tab.texts(css(".flight-log small"))[0] == "Your winds bring it here on time."
  expect tab.count(css(".tracks .followed .hop")) == 2
  tab.click(square("F2"))
  tab.press("s")
  expect contents(tab, "F2") == guessed_south and tab.is_disabled("Rub out")
  expect text_of(tab, ".line-report")
    == "This is the line's guess. It can't change while other pencil winds rest on it."
  tab.click(square("E1"))
  expect text_of(tab, ".advice") == "Its neighbors allow SE, S or SW."
  expect tab.count(css(".petal.unlikely")) == 5
  tab.click("Blow east")
  expect tab.attribute(css(".clash"), "transform") == "translate(500 100) rotate(0)"

  tab.click("Rule it out")
  expect ["F2", "E3", "E1"].map(name => contents(tab, name))
    == ["blank, with south crossed off", "blank", "blank"]
  expect text_of(tab, ".tally") == "0 of 17 winds" and status(tab) == "No line is open."
  expect text_of(tab, ".square-note h3") == "Square F2" and tab.is_focused(square("F2"))
  expect text_of(tab, ".crossed-off") == "You've crossed off S. That leaves SE or SW."

  tab.click("Undo")
  expect ["F2", "E3", "E1"].map(name => contents(tab, name))
    == [guessed_south, "southeast, in pencil", "east, in pencil"]
  expect status(tab) == "Line open: S in F2?"
  tab.click("Drop it")
  expect contents(tab, "F2") == "blank"
}

test "a line leaves the ink alone, outlasts a reload, and is dropped with its crosses" {
  tab = open_tab("/")
  blow(tab, "east", "E1")
  cross_off(tab, "west", "C2")
  tab.click("Try a line")
  tab.click(square("E1"))
  tab.press("w")
  expect contents(tab, "E1") == "east" and tab.is_disabled("Blow north")
  expect text_of(tab, ".line-report")
    == "This wind is in ink, so it can't change while a line is open."
  tab.click(square("C2"))
  for step in ["Cross off", "Bring back west"] { tab.click(step) }
  cross_off(tab, "north", "D3")
  blow(tab, "south", "C1")
  tab.reload()
  expect status(tab) == "Line open: S in C1?" and tab.is_disabled("Hint")
  expect text_of(tab, ".tally") == "1 of 17 winds, 1 in pencil"
  expect (contents(tab, "C2"), contents(tab, "D3")) == ("blank", "blank, with north crossed off")
  tab.click("Drop it")
  expect ["E1", "C1", "C2", "D3"].map(name => contents(tab, name))
    == ["east", "blank", "blank, with west crossed off", "blank"]
}

test "pencil doesn't finish a chart until it's inked" {
  set_time_limit(120s)
  tab = open_tab("/")
  all_but_finish(tab)
  tab.click(square("C2"))
  tab.click("Rub out")
  tab.click("Try a line")
  blow(tab, "south", "C1 C2")
  expect text_of(tab, ".tally") == "15 of 17 winds, 2 in pencil"
  expect tab.count(css(".won, .finished, .seas .count")) == 0
  tab.click("Ink it")
  expect tab.count(css(".won, .finished")) == 2 and text_of(tab, ".tally") == "17 of 17 winds"
  expect tab.has_text(css(".seas [aria-current]"), "1 of 100 charts finished")

  // A finished chart takes no line, so the last step is still the inking.
  expect not tab.is_visible("Try a line")
  press_each(tab, "t ctrl+z")
  expect text_of(tab, ".tally") == "15 of 17 winds, 2 in pencil"
}

test "a line has no hints, and takes away one that's on show" {
  tab = open_tab("/")
  tab.click("Hint")
  expect tab.count(css(".hint")) == 1
  tab.click("Try a line")
  tab.press("h")
  expect tab.count(css(".hint, .hinted")) == 0 and tab.is_disabled("Hint")
}

test "an empty line has nothing to rule out, and opening it is a step" {
  tab = open_tab("/")
  tab.press_in("Try a line", "enter")
  expect tab.is_focused(square("E1")) and tab.is_disabled("Rule it out")
  press_each(tab, "l t")
  expect status(tab) == "Line open: draw a guess." and tab.count(css(".layers.in-line")) == 1
  tab.click("Undo")
  expect status(tab) == "No line is open." and tab.is_disabled("Undo")
}

test "each ending has a key, and only inking keeps the line's crosses" {
  tab = open_tab("/")
  press_each(tab, "t d down k w k")
  (key, guess, below) = each(
    ("i", "east", "blank, with north crossed off"),
    ("p", "blank", "blank"),
    ("l", "blank, with east crossed off", "blank"),
  )

  tab.press(key)
  expect (contents(tab, "E1"), contents(tab, "E2")) == (guess, below)
  expect status(tab) == "No line is open." and tab.is_focused(css(".squares [aria-current]"))
}

test "the keys go on working when a line disables or removes the button that has the focus" {
  tab = open_tab("/")

  // Asking for a size moves the test to Chromium, which has its own rules for the focus.
  expect tab.bounding_box("Hint").width > 0.0
  tab.press_in(each("Hint", "Try a line"), "t")
  tab.press("d")
  tab.press_in("Drop it", "i")
  press_each(tab, "down c")
  expect (contents(tab, "E1"), contents(tab, "E2")) == ("east", "southeast")
}

test "what's left in a square suits its neighbors in pencil too" {
  tab = open_tab("/")
  cross_off(tab, "east", "E1")
  tab.click("Try a line")
  blow(tab, "southeast", "E2")
  tab.click(square("E1"))
  expect text_of(tab, ".crossed-off") == "You've crossed off E. That leaves SE or S."
}

test "How to play explains lines and crosses, with their marks and their keys" {
  tab = open_tab("/")
  tab.click("How to play")
  expect text_of(tab, ".help h3")
    == "Drawing a wind | Filling in | Trying a line | Crossing off | Keys"
  expect [".pencil-arrow", ".guess-disk", ".cross"].map(it => tab.count(css(".help {it}")))
    == [2, 1, 1]
  for control in ["Try a line", "Ink it", "Drop it", "Rule it out", "Cross off", "Draw"] {
    expect tab.texts(css(".help b")).has(control)
  }

  expect tab.has_text(css(".help .shortcuts"), "Switch between drawing and crossing off")
}
