// Reads back the parts of the drawings that a player reasons from.
import test_tabs { BrowserTab, css, open_tab }
import ./playing { blow, square }

with test_tabs

fn transform(tab: BrowserTab, selector: Str) -> Text {
  tab.attribute(css(selector), "transform") else ""
}

test "a bird faces along its heading, on its pin and in the list" {
  tab = open_tab("/")
  (bird, degrees) = each((0, 270), (1, 0), (2, 225))
  expect transform(tab, ".pin.bird-{bird} .pin-face > g").starts_with("rotate({degrees}) ")
  expect transform(tab, ".flock .bird-{bird} .portrait > g") == "rotate({degrees})"
}

test "the petals of the rose run clockwise from north" {
  tab = open_tab("/")
  for (wind, degrees) in [("north", 0), ("east", 90), ("southwest", 225)] {
    expect (tab.attribute("Blow {wind}", "style") else "").contains(" {degrees}deg")
  }
}

test "a given wind differs in shape from the player's, and How to play shows both" {
  tab = open_tab("/")
  blow(tab, "southwest", "B4")
  given = tab.attribute(css(".winds [transform='translate(150 250) rotate(225)'] path"), "d")
  drawn = tab.attribute(css(".winds [transform='translate(150 350) rotate(225)'] path"), "d")
  expect given != drawn and tab.count(css(".winds .given-arrow")) == 5
  tab.click("How to play")
  expect tab.has_text(css(".help"), "A broad, hollow arrow is given. Yours are slim and solid")
  expect [1, 2].map(n => tab.attribute(css("li .sample:nth-of-type({n}) path"), "d"))
    == [given, drawn]
}

test "only landfalls have square pins" {
  expect open_tab("/").texts(css(".pin:has(rect)")) == ["4", "5", "3"]
}

test "the followed bird's fixes are ringed" {
  tab = open_tab("/")
  expect tab.count(css(".ring")) == 3
  for middle in ["450 50", "450 150", "250 550"] {
    expect tab.count(css(".ring[transform^='translate({middle})']")) == 1
  }
}

test "pointing at a wind shows where it would blow the bird" {
  tab = open_tab("/")
  tab.click(square("E1"))

  // Southwest and south take Comet to D3, though it was seen at E2.
  tab.hover("Blow south")
  expect transform(tab, ".stray") == "translate(350 250) rotate(0)"
  tab.hover("Blow east")
  expect tab.count(css(".stray")) == 0 and tab.count(css(".tracks .followed .hop")) == 1
}

test "only squares that have winds are tinted and stream" {
  tab = open_tab("/")
  streams_before = tab.count(css(".streams path"))
  expect tab.count(css(".water .blows-southeast")) == 0
  blow(tab, "southeast", "D2 E2 E3")
  expect tab.count(css(".water .blows-southeast")) == 3
  expect tab.count(css(".water .blows-southeast[x='400'][y='200']")) == 1
  expect tab.count(css(".streams path")) > streams_before
}
