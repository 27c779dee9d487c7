// The question that Start over asks.
import test_tabs { BrowserTab, css, open_tab }
import ./playing { blow, contents, cross_off, press_each, start_over, text_of }
import ./saves { save_with_winds }

with test_tabs

fn draw_two_winds() -> BrowserTab {
  tab = open_tab("/")
  blow(tab, "east", "E1")
  blow(tab, "south", "C1")
  tab
}

test "a slip onto Start over loses nothing, even after a reload" {
  tab = draw_two_winds()
  tab.click("Start over")
  tab.press("w")
  expect text_of(tab, ".tally") == "2 of 17 winds" and contents(tab, "C1") == "south"
  tab.press("escape")
  tab.reload()
  expect text_of(tab, ".tally") == "2 of 17 winds"
}

fn question(tab: BrowserTab) -> Text { text_of(tab, "dialog p") }

test "the question counts the player's winds and not the givens, and starts on keeping them" {
  tab = draw_two_winds()
  tab.click("Start over")
  expect question(tab) == "This would rub out 2 winds that you've drawn."
  expect text_of(tab, "dialog button") == "Keep them | Rub them out" and tab.is_focused("Keep them")
  tab.click("Keep them")
  tab.click("Undo")
  tab.click("Start over")
  expect question(tab) == "This would rub out 1 wind that you've drawn."
}

test "rubbing out is one step of Undo" {
  tab = draw_two_winds()
  start_over(tab)
  expect text_of(tab, ".tally") == "0 of 17 winds" and question(tab) == ""
  tab.click("Undo")
  expect (contents(tab, "E1"), contents(tab, "C1"), question(tab)) == ("east", "south", "")
}

// This leaves a wind in E1, a step to undo, one to redo, and a hint.
fn open_in_mid_play() -> BrowserTab {
  tab = open_tab("/")
  press_each(tab, "w x ctrl+z h")
  tab
}

test "keeping them changes nothing, not even Undo and Redo" {
  tab = open_in_mid_play()
  before = (tab.screen(), tab.stored(:unsent, "charts"))
  tab.press_in("Start over", "enter")
  tab.press(each("escape", "enter"))
  expect (tab.screen(), tab.stored(:unsent, "charts")) == before and tab.is_focused("Start over")
  tab.press("ctrl+shift+z")
  expect contents(tab, "E1") == "south"
  press_each(tab, "ctrl+z ctrl+z")
  expect contents(tab, "E1") == "blank"
}

test "while it asks, no key changes the chart, wherever the focus is" {
  tab = open_in_mid_play()
  before = tab.screen()
  tab.click("Start over")
  match each("button", "text", "backdrop", "tabbed") {
    "text" => tab.click(css("dialog p"))
    "backdrop" => {
      tab.point_at(css("dialog"), -40.0, -40.0)
      tab.pointer_down()
      tab.pointer_up()
    }
    "tabbed" => press_each(tab, "tab tab")
    else => {}
  }

  for key in "t k d k i p l d 4 s backspace delete ctrl+z ctrl+shift+z n down c h".words() {
    tab.press(key)
    expect contents(tab, "E1") == "north" and text_of(tab, ".square-note h3") == "Square E1"
  }

  tab.click("Keep them")
  expect tab.screen() == before
}

test "the question keeps count of what another tab does" {
  (first, second) = (draw_two_winds(), open_tab("/"))
  first.click("Start over")
  blow(second, "south", "C2")
  expect question(first) == "This would rub out 3 winds that you've drawn."
  expect first.is_focused("Keep them")
  start_over(second)
  expect question(first) == ""
  second.click("Undo")
  expect question(first) == "" and text_of(first, ".tally") == "3 of 17 winds"
}

test "a yes doesn't rub out winds that the question hadn't heard of" {
  tab = draw_two_winds()
  tab.click("Start over")
  tab.store(:unsent, "charts", save_with_winds(".3243334444555..."), is_heard: false)
  tab.press_in("Rub them out", "enter")
  expect question(tab) == "This would rub out 13 winds that you've drawn."
  expect text_of(tab, ".tally") == "13 of 17 winds"
  tab.press_in("Rub them out", "enter")
  expect text_of(tab, ".tally") == "0 of 17 winds"
}

test "the question doesn't follow the player to another chart" {
  tab = draw_two_winds()
  tab.click("Next chart")
  tab.press("w")
  tab.click("Start over")
  tab.back()
  expect question(tab) == "" and text_of(tab, ".tally") == "2 of 17 winds"
  tab.forward()
  expect question(tab) == "" and text_of(tab, ".tally") == "1 of 20 winds"
}

test "it counts ink, pencil and crosses, clears them all, and closes the line" {
  tab = open_tab("/")
  cross_off(tab, "north", "D3")
  tab.click("Start over")
  expect question(tab) == "This would rub out 1 cross that you've drawn."
  tab.click("Keep them")
  blow(tab, "east", "E1")
  tab.click("Try a line")
  blow(tab, "south", "C1 C2")
  before = ["E1", "C1", "C2", "D3"].map(name => contents(tab, name))
  tab.click("Start over")
  expect question(tab) == "This would rub out 1 wind, 2 in pencil and 1 cross that you've drawn."
  tab.click("Rub them out")
  expect tab.count(css(".winds .blank")) == 17 and tab.count(css(".cross")) == 0
  expect tab.is_visible("Try a line") and tab.is_disabled("Start over")
  tab.click("Undo")
  expect ["E1", "C1", "C2", "D3"].map(name => contents(tab, name)) == before
  expect tab.is_visible("Line open: S in C1?")
}

test "pencil alone is enough to start over from, and an empty line isn't" {
  tab = open_tab("/")
  tab.click("Try a line")
  expect tab.is_disabled("Start over")
  tab.press("w")
  tab.click("Start over")
  expect question(tab) == "This would rub out 1 wind in pencil that you've drawn."
}

test "the question counts hidden crosses, and keeps count of another tab's notes" {
  (first, second) = (open_tab("/"), open_tab("/"))
  press_each(first, "k w e k d")
  first.click("Start over")
  expect question(first) == "This would rub out 1 wind and 2 crosses that you've drawn."
  press_each(second, "t down x")
  expect question(first)
    == "This would rub out 1 wind, 1 in pencil and 2 crosses that you've drawn."
}
