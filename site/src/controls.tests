// Drawing winds with the keyboard, the mouse and a finger.
import test_tabs { BrowserTab, css, open_blank_tab, open_tab }
import ./playing { contents, press_each, square, text_of }

with test_tabs

test "the keys around S, and those around 5, blow the way that they lie" {
  tab = open_tab("/")
  var blown = List<Text>()
  for key in each("w e d c x z a q s", "8 9 6 3 2 1 4 7 5").words() {
    tab.press(key)
    blown.push(contents(tab, "E1"))
  }

  expect blown.join(" ") == "north northeast east southeast south southwest west northwest blank"
}

test "the arrow keys move the selection and the focus, and stop at the frame" {
  tab = open_tab("/")
  press_each(tab, "up right right right down")
  expect text_of(tab, ".square-note h3") == "Square G2" and tab.is_focused(square("G2"))
  tab.press("w")
  expect contents(tab, "G2") == "south, given" and tab.is_disabled("Undo")
}

test "the key for a hint takes the focus to the hint's square" {
  tab = open_tab("/")
  press_each(tab, "left down h")
  expect text_of(tab, ".square-note h3") == "Square E1" and tab.is_focused(square("E1"))
}

table Step | shortcut: Str {
  left     | "left"
  down     | "down"
  bird     | "n"
  hint     | "h"
  blow     | "w"
  undo     | "ctrl+z"
  enter    | "enter"
  back     | ""
}

test "the square that has the focus is always the one that the keys draw in" {
  // Back and Forward go between two charts.
  tab = open_tab("/?chart=2")
  tab.click("Previous chart")
  tab.press("down")

  // Each kind of step comes after each kind.
  for step in Step.all.flat_map(first => Step.all.flat_map(second => [first, second])) {
    match step {
      :back => if tab.address().ends_with("1") { tab.back() } else { tab.forward() }
      else => tab.press(step.shortcut)
    }

    expect tab.is_focused(css(".squares [aria-current]"))
  }
}

test "the keyboard goes round the birds, and undoes without blowing southwest" {
  tab = open_tab("/")
  tab.press("c")
  tab.press("ctrl+z")
  expect contents(tab, "E1") == "blank"
  for name in ["Aroha", "Bering", "Comet"] {
    tab.press("n")
    expect text_of(tab, ".flight-log h3").starts_with(name)
  }
}

test "the keyboard redoes what it undid, and does nothing when there's no step" {
  tab = open_tab("/")
  press_each(tab, "ctrl+z ctrl+shift+z c ctrl+z ctrl+shift+z ctrl+shift+z")
  expect contents(tab, "E1") == "southeast" and tab.is_disabled("Redo")
}

test "the right button doesn't begin a stroke" {
  tab = open_tab("/")
  tab.right_click(square("D2"))
  expect text_of(tab, ".square-note h3") == "Square E1"
}

// Presses the mouse in D2, and moves it up and to the right.
fn begin_stroke() -> BrowserTab {
  tab = open_tab("/")
  tab.point_at(square("D2"), 30.0, 30.0)
  tab.pointer_down()
  tab.point_at(square("D2"), 130.0, -60.0)
  tab
}

test "a stroke draws a wind in the square where it began, when it's let go" {
  tab = begin_stroke()
  expect tab.count(css(".winds .blank")) == 16 and contents(tab, "D2") == "blank"
  tab.pointer_up()
  expect contents(tab, "D2") == "northeast" and text_of(tab, ".tally") == "1 of 17 winds"
}

test "a stroke that comes back, or is interrupted by a key, draws nothing" {
  tab = begin_stroke()
  match each("back", "escape", "down") {
    "back" => tab.point_at(square("D2"), 32.0, 31.0)
    key => tab.press(key)
  }

  tab.pointer_up()
  expect tab.count(css(".winds .blank")) == 17 and tab.is_disabled("Undo")
}

test "a finger draws too, unless the browser takes it or a second one joins" {
  tab = open_blank_tab()
  tab.add_touch_screen()
  tab.visit("/")
  ending = each("lifted", "taken", "joined")
  tab.finger_down(square("D2"), 30.0, 30.0)
  tab.finger_move(square("D2"), 30.0, 70.0)
  if ending == "joined" { tab.finger_down(square("C4"), 30.0, 30.0, finger: 2) }
  if ending == "taken" { tab.cancel_touch() } else { tab.finger_up() }
  expect contents(tab, "D2") == if ending == "lifted" { "south" } else { "blank" }
  expect tab.count(css(".winds .blank")) == if ending == "lifted" { 16 } else { 17 }
}
