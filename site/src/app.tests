import test_tabs { css, open_tab }
import ./playing { blow, contents, square, text_of }

with test_tabs

test "the first chart opens with its given winds, and the rest of the sea blank" {
  tab = open_tab("/")
  expect tab.count(css(".winds .blank")) == 17 and tab.count(css(".winds .given")) == 5
  expect text_of(tab, ".tally") == "0 of 17 winds"
  expect contents(tab, "G2") == "south, given" and contents(tab, "C1") == "blank"
  expect contents(tab, "G3") == "Coromandel"
}

test "a wind is drawn in its own square, pointing the way that it blows" {
  tab = open_tab("/")
  blow(tab, "southeast", "D2")
  drawn = css(".winds > g:not(.given)")
  expect tab.attribute(drawn, "transform") == "translate(350 150) rotate(135)"
  expect contents(tab, "D2") == "southeast" and text_of(tab, ".tally") == "1 of 17 winds"
  tab.click("Rub out")
  expect tab.count(drawn) == 0 and text_of(tab, ".tally") == "0 of 17 winds"
}

test "the rose says which winds the neighbors allow" {
  tab = open_tab("/")
  tab.click(square("E1"))
  expect text_of(tab, ".square-note p") == "None of its neighbors has a wind yet."
  tab.click(square("C4"))
  expect text_of(tab, ".square-note p") == "Its neighbors allow SW or W."
  expect tab.count(css(".petal.unlikely")) == 6
  blow(tab, "east", "D3")
  tab.click(square("C4"))
  expect text_of(tab, ".square-note p")
    == "No wind suits all its neighbors, so one of them is wrong."
}

test "the rose does nothing on land or to a given wind" {
  tab = open_tab("/")
  tab.click(square(each("A1", "G2")))
  expect tab.is_disabled("Blow north") and tab.is_disabled("Rub out")
}

test "winds that clash are marked where their squares meet" {
  tab = open_tab("/")
  blow(tab, "east", "F3")
  expect tab.attribute(css(".clash"), "transform") == "translate(600 200) rotate(0)"
  blow(tab, "southeast", "F3")
  expect tab.count(css(".clash")) == 0
}

test "a wind that's only pointed at isn't kept" {
  tab = open_tab("/")
  tab.click(square("D2"))
  tab.hover("Blow east")
  expect tab.count(css(".winds .blank")) == 16
  tab.hover(css("h1"))
  expect tab.count(css(".winds .blank")) == 17 and tab.is_disabled("Undo")
}

test "drawing the same wind twice is one step, and starting over can be undone" {
  tab = open_tab("/")
  blow(tab, "south", "C1 C2 C2")
  tab.click("Start over")
  expect text_of(tab, ".tally") == "0 of 17 winds"
  tab.click("Undo")
  tab.click("Undo")
  expect (contents(tab, "C1"), contents(tab, "C2")) == ("south", "blank")
  tab.click("Redo")
  expect contents(tab, "C2") == "south" and not tab.is_disabled("Redo")
}
