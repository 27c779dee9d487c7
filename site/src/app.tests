import test_tabs { css, open_tab, wait }
import ./playing { all_but_finish, blow, contents, square, start_over, text_of }

with test_tabs

test "the first chart opens with its given winds, and the rest of the sea blank" {
  tab = open_tab("/")
  expect tab.count(css(".winds .blank")) == 17 and tab.count(css(".winds .given")) == 5
  expect text_of(tab, ".tally") == "0 of 17 winds"
  expect contents(tab, "G2") == "south, given" and contents(tab, "C1") == "blank"
  expect contents(tab, "G3") == "Coromandel"

  // It starts at an easy step, since Comet is seen a day after leaving E1.
  expect text_of(tab, ".square-note h3") == "Square E1"
}

test "README.md's first wind can be found as it says" {
  tab = open_tab("/?sea=hauraki&chart=1")
  expect text_of(tab, ".square-note h3, .flight-log h3") == "Square E1 | Comet heads southwest"
  expect text_of(tab, ".flight-log b").starts_with("Day 0 | Day 1 |")
  expect text_of(tab, ".flight-log span").starts_with("Sets out from E1 | Seen at E2 |")
  if each(true, false) { tab.press("d") } else { tab.click("Blow east") }
  expect contents(tab, "E1") == "east" and text_of(tab, ".tally") == "1 of 17 winds"
  expect tab.texts(css(".flight-log small"))[0] == "Your winds bring it here on time."
  tab.click(square("F2"))
  expect text_of(tab, ".advice") == "Its neighbors allow only SE."
}

test "a wind is drawn in its own square, pointing the way that it blows" {
  tab = open_tab("/")
  blow(tab, "southeast", "D2")
  drawn = css(".winds > g:not(.given)")
  expect tab.attribute(drawn, "transform") == "translate(350 150) rotate(135)"
  expect contents(tab, "D2") == "southeast" and text_of(tab, ".tally") == "1 of 17 winds"
  tab.click("Rub out")
  expect tab.count(drawn) == 0 and text_of(tab, ".tally") == "0 of 17 winds"
}

test "the rose says which winds the neighbors allow" {
  tab = open_tab("/")
  tab.click(square("E1"))
  expect text_of(tab, ".advice") == "None of its neighbors has a wind yet."
  tab.click(square("C4"))
  expect text_of(tab, ".advice") == "Its neighbors allow SW or W."
  expect tab.count(css(".petal.unlikely")) == 6
  blow(tab, "east", "D3")
  tab.click(square("C4"))
  expect text_of(tab, ".advice") == "No wind suits all its neighbors, so one of them is wrong."
}

test "the rose does nothing on land or to a given wind" {
  tab = open_tab("/")
  tab.click(square(each("A1", "G2")))
  expect tab.is_disabled("Blow north") and tab.is_disabled("Rub out")
}

test "winds that clash are marked where their squares meet" {
  tab = open_tab("/")
  blow(tab, "east", "F3")
  expect tab.attribute(css(".clash"), "transform") == "translate(600 200) rotate(0)"
  blow(tab, "southeast", "F3")
  expect tab.count(css(".clash")) == 0
}

test "a wind that's only pointed at isn't kept" {
  tab = open_tab("/")
  tab.click(square("D2"))
  tab.hover("Blow east")
  expect tab.count(css(".winds .blank")) == 16
  tab.hover(css("h1"))
  expect tab.count(css(".winds .blank")) == 17 and tab.is_disabled("Undo")
}

test "drawing the same wind twice is one step, and starting over can be undone" {
  tab = open_tab("/")
  blow(tab, "south", "C1 C2 C2")
  start_over(tab)
  expect text_of(tab, ".tally") == "0 of 17 winds"
  tab.click("Undo")
  tab.click("Undo")
  expect (contents(tab, "C1"), contents(tab, "C2")) == ("south", "blank")
  tab.click("Redo")
  expect contents(tab, "C2") == "south" and not tab.is_disabled("Redo")
}

test "the log gives a bird's fixes, and what's left for the winds to do" {
  tab = open_tab("/")
  tab.click("Aroha, heading west, flying")
  expect text_of(tab, ".flight-log h3") == "Aroha heads west"
  expect text_of(tab, ".flight-log b") == "Day 0 | Day 2 | Day 4"
  expect text_of(tab, ".flight-log span") == "Sets out from F2 | Seen at E4 | Lands at A5, Auckland"
  expect tab.texts(css(".flight-log small")) == [
    "From F2, 2 winds must add up to 2 south and 1 east.",
    "From E4, 2 winds must add up to 1 south and 2 west.",
  ]
  blow(tab, "southeast", "F2")
  expect tab.texts(css(".flight-log small"))[0] == "It has one day to get here from F3."
}

test "a track is the heading plus the wind, and the bird waits where it ends" {
  tab = open_tab("/")
  blow(tab, "southeast", "F2")
  expect (tab.attribute(css(".tracks .followed .hop"), "d") else "").starts_with("M550 180L550 220")
  expect tab.attribute(css(".tracks .by-heading"), "d") == "M520 150L450 150"
  expect tab.attribute(css(".tracks .by-wind"), "d") == "M450 150L550 250"
  expect tab.count(css(`.waiting[transform="translate(550 250) rotate(270)"]`)) == 1
}

test "each fix is pinned in its square, with its day" {
  tab = open_tab("/")
  expect tab.count(css(".pin")) == 10 and text_of(tab, ".pin.bird-1 text") == "1 | 3 | 5"
  expect tab.attribute(css(".pin.bird-0", text: "2"), "transform") == "translate(419 319) rotate(0)"
  expect tab.attribute(css(".pin.bird-1", text: "1"), "transform") == "translate(481 319) rotate(0)"
}

test "a square's note names the birds that are pinned there, at sea or on land" {
  tab = open_tab("/?sea=pacific&chart=37")
  tab.click(square("H7"))
  expect text_of(tab, ".pinned p") == "Aroha is seen here on day 3. | Isla is seen here on day 3."
  tab.click(square("A9"))
  expect text_of(tab, ".pinned p") == "Aroha lands here on day 7. | Kuaka lands here on day 4."
  expect text_of(tab, ".advice") == "This is New Guinea. Only the sea has winds."
  tab.click(square("K4"))
  expect text_of(tab, ".pinned p") == "Aroha sets out here on day 0."
  tab.click(square("F5"))
  expect text_of(tab, ".pinned p") == ""
}

test "a bird is astray if any leg misses, and home when all arrive" {
  tab = open_tab("/")
  blow(tab, "southeast", "F2 F3")
  expect tab.is_visible("Aroha, heading west, astray") and tab.count(css(".stray")) == 1
  expect tab.texts(css(".flight-log small"))[0] == "Your winds blow it off course."
  blow(tab, "south", "F3")
  expect tab.is_visible("Aroha, heading west, flying") and tab.count(css(".stray")) == 0
  blow(tab, "southwest", "E4")
  blow(tab, "west", "C5")
  expect tab.is_visible("Aroha, heading west, home")
}

test "a bird that can no longer arrive stays flying, and How to play says what that means" {
  tab = open_tab("/?sea=coral&chart=1")
  blow(tab, "southeast", "E8")
  expect tab.name_of(css(".flock .bird-0")).ends_with(", flying")
  tab.click(css(".flock .bird-0"))
  expect tab.has_text(css(".flight-log"), "From E9, 2 winds must add up to 4 north and 1 east.")
  tab.click("How to play")
  expect tab.has_text(
    css(".help"),
    "asks for more than its winds could add up to, an earlier wind is wrong.",
  )
}

test "choosing a bird goes to where it waits, and choosing its square follows it" {
  tab = open_tab("/")
  tab.click("Aroha, heading west, flying")
  expect text_of(tab, ".square-note h3") == "Square F2"
  tab.click(square("C4"))
  expect text_of(tab, ".flight-log h3") == "Bering heads north"

  // Aroha is in E4 too, but Bering is already being followed.
  tab.click(square("E4"))
  expect text_of(tab, ".flight-log h3") == "Bering heads north"
  expect text_of(tab, ".visitors") == "Aroha and Bering begin a day here."
}

test "the last right wind finishes the chart, and the birds fly their tracks" {
  set_time_limit(120s)
  tab = open_tab("/")
  all_but_finish(tab)
  blow(tab, "southeast", "C1")
  expect text_of(tab, ".tally") == "17 of 17 winds" and tab.count(css(".finished")) == 0
  blow(tab, "south", "C1")
  expect text_of(tab, ".finished p")
    == "You recovered 17 winds from 3 flights, and every godwit has made landfall."
  expect tab.attribute(css(".bird-0 .wake"), "d") == "M550 150L550 250L450 350L250 450L50 450"
  wait(6s)
  expect tab.attribute(css(".bird-0 .migrant"), "transform") == "translate(50 450) rotate(270)"
}

test "a stray key can't spoil a finished chart, but Undo reopens it" {
  set_time_limit(120s)
  tab = open_tab("/")
  all_but_finish(tab)
  blow(tab, "south", "C1")
  tab.press("w")
  expect contents(tab, "C1") == "south" and tab.is_disabled("Hint")
  tab.click("Undo")
  expect contents(tab, "C1") == "blank" and tab.count(css(".finished")) == 0
}

test "the help opens and closes, and keys don't reach the chart behind it" {
  tab = open_tab("/")
  tab.click("How to play")
  expect tab.is_visible("Drawing a wind")
  tab.press("w")
  tab.press("escape")
  expect not tab.is_visible("Drawing a wind") and contents(tab, "E1") == "blank"
}

test "the page fits a phone" {
  tab = open_tab(each("/", "/?sea=pacific"))
  tab.resize(360, 740)
  tab.click("Hint")
  expect not tab.overflows_horizontally(css("html"))
}

test "nothing that's clicked or typed breaks the page" {
  set_time_limit(120s)
  tab = open_tab("/")
  tab.run_random_steps(150)
  expect tab.count(css(".squares [aria-current]")) == 1
}
