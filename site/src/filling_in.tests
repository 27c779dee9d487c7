// Filling in what the neighbors settle.
import test_tabs { BrowserTab, css, open_tab }
import ./playing { blow, contents, cross_off, press_each, square, text_of }
import ./saves { save_with_winds }

with test_tabs

// The squares of the first chart that begin blank, in reading order.
const blanks = "C1 D1 E1 C2 D2 E2 F2 C3 D3 E3 F3 B4 C4 D4 E4 F4 C5"

fn winds_drawn(tab: BrowserTab) -> Text {
  blanks.split_text(" ")
    .filter(name => not contents(tab, name).starts_with("blank"))
    .map(name => "{name} {contents(tab, name)}")
    .join("; ")
}

test "Fill in is available only while a square is settled, and leaves the selection alone" {
  tab = open_tab("/")
  tab.click("Hint")
  before = tab.screen()
  tab.press("f")
  expect tab.is_disabled("Fill in") and tab.screen() == before
  blow(tab, "east", "E1")
  tab.click("Fill in")
  expect winds_drawn(tab) == "E1 east; F2 southeast" and text_of(tab, ".tally") == "2 of 17 winds"
  expect text_of(tab, ".square-note h3") == "Square E1" and tab.is_focused(square("E1"))
  expect tab.is_disabled("Fill in")
}

test "the keys still work after Fill in has disabled itself" {
  tab = open_tab("/")

  // Asking for a size moves the test to Chromium, which has its own rules for the focus.
  expect tab.bounding_box("Fill in").width > 0.0
  tab.press("d")
  match each("click", "enter", "f") {
    "click" => tab.click("Fill in")
    key => tab.press_in("Fill in", key)
  }

  press_each(tab, "down c")
  expect winds_drawn(tab) == "E1 east; E2 southeast; F2 southeast"
}

test "a press takes the hint away, is one step of Undo however much it draws, and is saved" {
  tab = open_tab("/")
  blow(tab, "east", "E1")
  blow(tab, "southwest", "F4")
  tab.click("Hint")
  expect tab.count(css(".hint")) == 1
  tab.click("Fill in")
  filled = "C1 south; D1 southeast; E1 east; C2 south; D2 southeast; E2 southeast; F2 southeast; "
    + "C3 south; D3 south; E3 south; F3 south; "
    + "C4 southwest; D4 southwest; E4 southwest; F4 southwest"
  expect tab.count(css(".hint, .hinted")) == 0 and text_of(tab, ".tally") == "15 of 17 winds"
  expect winds_drawn(tab) == filled and winds_drawn(open_tab("/")) == filled
  tab.click("Undo")
  expect winds_drawn(tab) == "E1 east; F4 southwest"
  tab.click("Redo")
  expect winds_drawn(tab) == filled
  tab.reload()
  expect winds_drawn(tab) == filled
}

test "Fill in can finish a chart" {
  tab = open_tab("/")
  blow(tab, "east", "E1")
  blow(tab, "southwest", "F4 B4")
  blow(tab, "west", "C5")
  tab.click("Fill in")
  expect tab.count(css(".won, .finished")) == 2 and tab.is_disabled("Fill in")
  expect tab.has_text(css(".seas [aria-current]"), "1 of 100 charts finished")
}

test "a wrong wind leads to more, which can be changed" {
  tab = open_tab("/")
  blow(tab, "west", "E1")
  tab.click("Fill in")
  expect winds_drawn(tab) == "E1 west; F2 southwest" and text_of(tab, ".tally") == "2 of 17 winds"
  blow(tab, "south", "F2")
  expect contents(tab, "F2") == "south"
}

test "it looks again after each wind, so a square that no wind suits any more stays blank" {
  tab = open_tab("/")
  blow(tab, "southeast", "D1")
  blow(tab, "northwest", "D4")
  tab.click(square("C3"))
  expect text_of(tab, ".advice") == "Its neighbors allow only W."
  tab.click("Fill in")
  expect winds_drawn(tab) == "C1 south; D1 southeast; C2 south; C4 west; D4 northwest"
  expect text_of(tab, ".advice") == "No wind suits all its neighbors, so one of them is wrong."
  expect tab.count(css(".clash")) == 0
}

test "it pays no heed to crosses, and draws even while the rose is set to cross off" {
  tab = open_tab("/")
  blow(tab, "east", "E1")
  cross_off(tab, "south southwest", "C2")
  cross_off(tab, "southeast", "F2")
  tab.click("Cross off")
  tab.click("Fill in")
  expect winds_drawn(tab) == "E1 east; F2 southeast"
  expect contents(tab, "C2") == "blank, with south and southwest crossed off"
  expect text_of(tab, ".rose-setting [aria-pressed='true']") == "Cross off"
  tab.click("Rub out")
  expect contents(tab, "F2") == "blank, with southeast crossed off"
}

test "in a line it draws in pencil, which goes with the line" {
  tab = open_tab("/")
  press_each(tab, "t d f")
  expect winds_drawn(tab) == "E1 east, in pencil, the line's guess; F2 southeast, in pencil"
  expect text_of(tab, ".tally") == "0 of 17 winds, 2 in pencil"
  tab.click("Drop it")
  expect winds_drawn(tab) == ""
}

test "in a line it finishes nothing until it's inked" {
  tab = open_tab("/")
  blow(tab, "east", "E1")
  blow(tab, "southwest", "F4 B4")
  blow(tab, "west", "C5")
  tab.click("Try a line")
  blow(tab, "southeast", "F2")
  tab.click("Fill in")
  expect tab.is_visible("Line open: SE in F2?") and tab.count(css(".finished")) == 0
  expect text_of(tab, ".tally") == "4 of 17 winds, 13 in pencil"
  tab.click("Ink it")
  expect tab.count(css(".finished")) == 1
}

test "in a line it waits for the player's guess, which is the wind that gets ruled out" {
  tab = open_tab("/")
  blow(tab, "east", "E1")
  expect tab.is_enabled("Fill in")
  tab.click("Try a line")
  before = tab.screen()
  tab.press("f")
  expect tab.is_disabled("Fill in") and tab.screen() == before and winds_drawn(tab) == "E1 east"
  blow(tab, "north", "F4")
  expect tab.is_enabled("Fill in")
  tab.click("Rub out")
  expect tab.is_disabled("Fill in")
  blow(tab, "north", "F4")
  tab.click("Fill in")
  expect winds_drawn(tab)
    == "E1 east; F2 southeast, in pencil; E4 northwest, in pencil; "
      + "F4 north, in pencil, the line's guess"
  expect text_of(tab, ".tally") == "1 of 17 winds, 3 in pencil"
  tab.click("Rule it out")
  expect (contents(tab, "F4"), contents(tab, "F2")) == ("blank, with north crossed off", "blank")
  expect tab.is_enabled("Fill in")
}

test "it goes by another tab's winds, even if this tab hadn't heard of them" {
  tab = open_tab("/")
  blow(tab, "east", "E1")
  west_in_e1 = save_with_winds("..6..............")
  tab.store(:unsent, "charts", west_in_e1, is_heard: false)
  tab.click("Fill in")
  expect winds_drawn(tab) == "E1 west; F2 southwest"
}

test "its key does nothing behind a dialog" {
  tab = open_tab("/")
  tab.press("d")
  tab.click(each("Start over", "How to play"))
  press_each(tab, "f escape")
  expect winds_drawn(tab) == "E1 east"
  tab.press("f")
  expect winds_drawn(tab) == "E1 east; F2 southeast"
}

test "How to play explains Fill in, and lists its key" {
  tab = open_tab("/")
  tab.click("How to play")
  expect tab.has_text(css(".help"), "Fill in draws the wind of each blank square whose neighbors")
  expect tab.has_text(css(".help"), "In a line it waits until you've drawn your guess")
  expect tab.has_text(css(".help .shortcuts"), "Fill in what the neighbors settle")
}
