// Crossing winds off.
import test_tabs { css, open_tab }
import ./playing { all_but_finish, blow, contents, cross_off, press_each, square, text_of }

with test_tabs

test "the note names the crosses and what's left, and a wind hides them until it's rubbed out" {
  tab = open_tab("/")
  cross_off(tab, "south southwest", "C2")
  expect text_of(tab, ".crossed-off") == "You've crossed off S and SW. That leaves W."
  expect text_of(tab, ".tally") == "0 of 17 winds"
  cross_off(tab, "west", "C2")
  expect text_of(tab, ".crossed-off")
    == "You've crossed off S, SW and W. Nothing's left that suits its neighbors."
  tab.click("Blow south, crossed off")
  expect contents(tab, "C2") == "south" and tab.count(css(".cross")) == 0
  expect not tab.has_text(css(".square-note"), "crossed off")
  tab.click("Rub out")
  expect contents(tab, "C2") == "blank, with south, southwest and west crossed off"
  expect tab.count(css(".crosses .cross")) == 3 and tab.count(css(".rose .cross")) == 3
}

test "a cross lies the way that its wind blows, on the chart and on the rose" {
  tab = open_tab("/")
  cross_off(tab, "southeast", "D2")
  expect tab.attribute(css(".crosses > g"), "transform")
    == "translate(350 150) rotate(135) translate(0 -24) rotate(-135)"
  expect tab.name_of(css(".petal:has(.cross)")) == "Blow southeast, crossed off"
}

test "a cross on the rose is an X for all eight winds" {
  tab = open_tab("/")
  press_each(tab, "k w e d c x z a q")

  // A box is measured round the turned shape, so that of a plus would be larger than north's X.
  boxes = tab.bounding_boxes(css(".rose .cross"))
  expect boxes.size == 8 and boxes.all(box => (box.width - boxes[0].width).abs() < 0.5)
}

test "each change of a cross is one step of Undo, and is saved" {
  tab = open_tab("/")
  cross_off(tab, "north west", "D3")
  tab.click("Cross off")
  tab.click("Bring back north")
  expect contents(tab, "D3") == "blank, with west crossed off"
  tab.click("Undo")
  expect contents(open_tab("/"), "D3") == "blank, with north and west crossed off"
  tab.click("Undo")
  tab.reload()
  expect contents(tab, "D3") == "blank, with north crossed off"
}

test "the rose says what it will do, and the keys do the same" {
  tab = open_tab("/")
  pressed = ".rose-setting [aria-pressed='true']"
  expect text_of(tab, pressed) == "Draw" and tab.count(css(".rose.crossing")) == 0
  press_each(tab, "k w 6 d x")
  expect text_of(tab, pressed) == "Cross off" and tab.count(css(".rose.crossing")) == 1
  expect contents(tab, "E1") == "blank, with north and south crossed off"
  press_each(tab, "k w")
  expect text_of(tab, pressed) == "Draw" and contents(tab, "E1") == "north"
}

test "the rose's setting outlasts Undo, and only the cross outlasts a look at another chart" {
  tab = open_tab("/")
  pressed = ".rose-setting [aria-pressed='true']"
  for target in ["Cross off", square("C2"), "Cross off north", "Undo"] { tab.click(target) }
  expect contents(tab, "C2") == "blank" and text_of(tab, pressed) == "Cross off"
  tab.click("Redo")
  expect contents(tab, "C2") == "blank, with north crossed off"
  for link in ["Next chart", "Previous chart"] { tab.click(link) }
  expect contents(tab, "C2") == "blank, with north crossed off"
  expect text_of(tab, ".square-note h3") == "Square E1" and text_of(tab, pressed) == "Draw"
  expect tab.is_disabled("Undo") and tab.is_disabled("Redo")
}

test "while the rose crosses off, neither pointing nor dragging draws a wind" {
  tab = open_tab("/")
  tab.click("Cross off")
  tab.hover("Cross off east")
  expect tab.count(css(".winds .blank")) == 17
  tab.point_at(square("D2"), 30.0, 30.0)
  tab.pointer_down()
  tab.point_at(square("D2"), 130.0, -60.0)
  expect tab.count(css(".winds .blank")) == 17
  tab.pointer_up()
  expect contents(tab, "D2") == "blank, with northeast crossed off"
}

test "only a blank square takes crosses" {
  tab = open_tab("/")
  tab.press("d")
  tab.click(square(each("E1", "G2", "A1")))
  press_each(tab, "k w")
  expect tab.is_disabled("Cross off north")
  expect text_of(tab, ".prompt") == "Only a blank square takes crosses."
  tab.click("Undo")
  expect tab.is_disabled("Undo")
}

test "crosses don't keep a chart from being finished, and then it takes no more" {
  set_time_limit(120s)
  tab = open_tab("/")
  all_but_finish(tab)
  cross_off(tab, "south", "C1")
  tab.press("x")
  expect tab.count(css(".finished")) == 1 and not tab.is_visible("Cross off")
  press_each(tab, "k w ctrl+z")
  expect contents(tab, "C1") == "blank, with south crossed off"
}
