// The square that's selected, and the bird that's followed, as a chart opens.
import test_tabs { BrowserTab, open_tab }
import ./playing { all_but_finish, blow, square, text_of }

with test_tabs

fn after_reload(tab: BrowserTab) -> Text {
  tab.click(square("B2"))
  tab.reload()
  "{text_of(tab, ".square-note h3")}, {text_of(tab, ".flock [aria-pressed='true'] span")}"
}

test "a chart with winds opens on its first blank square, whether they're right or wrong" {
  tab = open_tab("/")
  expect after_reload(tab) == "Square E1, Comet"
  for wind in ["west", "south"] {
    blow(tab, wind, "C2")
    expect after_reload(tab) == "Square C1, Comet"
  }

  tab.click("Try a line")
  blow(tab, "south", "C1")
  expect after_reload(tab) == "Square D1, Comet"
}

test "a chart with no blank square opens as it does when it's empty" {
  set_time_limit(120s)
  tab = open_tab("/")
  all_but_finish(tab)
  blow(tab, "north", "C1")
  expect after_reload(tab) == "Square E1, Comet"
  tab.click("Hint")
  expect text_of(tab, ".hint p") == "The wind in C1 isn't right."
}

test "a chart opens with the same bird, wherever its winds have sent the birds" {
  tab = open_tab("/")
  blow(tab, "south", "C1 C2")
  blow(tab, "southeast", "D1 D2 E2")
  for wind in ["east", "north"] {
    blow(tab, wind, "E1")
    expect after_reload(tab) == "Square F2, Aroha"
  }
}
