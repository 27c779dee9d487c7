// Playing on while storage is full, and saving again once there's room.
import random
import test_tabs { BrowserTab, css, open_tab }
import ./playing { all_but_finish, blow, contents, cross_off, press_each, square, text_of }
import ./rules/compass { Direction }
import ./saves { save_with_winds }

with test_tabs

test "winds that couldn't be saved stay on the chart, and are saved once there's room" {
  tab = open_tab("/")
  blow(tab, "east", "E1")
  tab.set_storage_full(true)
  blow(tab, "south", "C1 C2")
  tab.click("Next chart")
  tab.back()
  blow(tab, "south", "C3")
  expect text_of(tab, ".tally") == "4 of 17 winds" and not tab.is_disabled("Undo")
  tab.set_storage_full(false)
  blow(tab, "south", "D3")
  tab.reload()
  expect text_of(tab, ".tally") == "5 of 17 winds"
}

test "a line stays with its own chart, even while it can't be saved" {
  tab = open_tab("/")
  tab.set_storage_full(each(false, true))
  press_each(tab, "k w k t d k")
  tab.click("Next chart")
  expect tab.is_visible("No line is open.") and tab.count(css(".cross, .rose.crossing")) == 0
  tab.back()
  expect tab.is_visible("Line open: E in E1?")
  tab.click("Drop it")
  expect contents(tab, "E1") == "blank, with north crossed off"
}

test "saving recovers after another tab has saved, and keeps that tab's work" {
  (first, second) = (open_tab("/?sea=hauraki"), open_tab("/?sea=tasman"))
  blow(first, "east", "E1")
  first.set_storage_full(true)
  blow(first, "south", "C1 C2")
  first.set_storage_full(false)
  second.click("Hint")
  second.click("Draw it")
  blow(first, "south", "C3 D3")
  first.reload()
  second.reload()
  expect (text_of(first, ".tally"), text_of(second, ".tally")) == ("5 of 17 winds", "1 of 41 winds")
}

test "the chart that was open last is saved too, after another tab has opened one" {
  tab = open_tab("/")
  tab.set_storage_full(true)
  tab.click("Next chart")
  tab.set_storage_full(false)
  other = open_tab("/?sea=tasman&chart=3")
  tab.press("w")
  expect open_tab("/").address() == "/?sea=hauraki&chart=2"
  expect open_tab("/?sea=tasman").address() == other.address()
}

const warning = "Your changes couldn't be saved on this device. Dismiss"

// The first chart has a saved wind in E1, and one in C1 that there was no room for.
fn open_with_unsaved_wind() -> BrowserTab {
  tab = open_tab("/")
  blow(tab, "east", "E1")
  tab.set_storage_full(true)
  blow(tab, "south", "C1")
  expect text_of(tab, "#notices") == warning
  tab.set_storage_full(false)
  tab
}

test "the next move saves every chart and ends the warning, even if it changes nothing" {
  tab = open_with_unsaved_wind()
  open_tab("/?sea=tasman").press("w")
  tab.click("Next chart")
  expect text_of(tab, "#notices") == warning
  tab.press(each("w", "s"))
  expect text_of(tab, "#notices") == ""
    and text_of(open_tab("/?chart=1"), ".tally") == "2 of 17 winds"
}

test "on one chart the saved winds win, whether or not this tab has heard of them" {
  tab = open_with_unsaved_wind()
  is_heard = each(true, false)
  tab.store(:unsent, "charts", save_with_winds("..0.............6"), is_heard: is_heard)
  if is_heard {
    expect contents(tab, "C1") == "blank" and tab.is_disabled("Undo")
  }

  blow(tab, "south", "C2")
  for shown in [tab, open_tab("/")] {
    expect ["C1", "E1", "C2", "C5"].map(name => contents(shown, name)).join(" ")
      == "blank north south west"
  }

  expect text_of(tab, "#notices") == ""
}

test "winds that lost don't come back when the other tab undoes its move" {
  (first, second) = (open_with_unsaved_wind(), open_tab("/"))
  blow(second, "south", "C2")
  second.click("Undo")
  blow(first, "south", "C3")
  expect contents(first, "C1") == "blank" and text_of(second, ".tally") == "2 of 17 winds"
}

test "unsaved winds outlast clearing the storage to make room" {
  tab = open_with_unsaved_wind()
  tab.click("Next chart")
  tab.store(:unsent, "charts", none)
  tab.press("w")
  expect text_of(open_tab("/?chart=1"), ".tally") == "2 of 17 winds"
}

test "a finish that couldn't be saved still counts when another tab's winds win" {
  set_time_limit(120s)
  (first, second) = (open_tab("/"), open_tab("/"))
  all_but_finish(first)
  first.set_storage_full(true)
  blow(first, "south", "C1")
  first.set_storage_full(false)
  blow(second, "north", "C1")
  expect contents(first, "C1") == "north" and text_of(second, ".seas .count") == ""
  blow(first, "east", "C1")
  expect text_of(second, ".seas .count") == "1/100"
}

test "two tabs share a line and its crosses, even after storage has been full" {
  (first, second) = (open_tab("/"), open_tab("/"))
  first.click("Try a line")
  blow(first, "south", "F2")
  expect second.is_visible("Line open: S in F2?")
  first.set_storage_full(true)
  blow(first, "southeast", "E3")
  expect text_of(second, ".tally") == "0 of 17 winds, 1 in pencil"
  first.set_storage_full(false)
  cross_off(first, "north", "D3")
  for tab in [first, second] {
    tab.reload()
    expect text_of(tab, ".tally") == "0 of 17 winds, 2 in pencil"
    expect contents(tab, "D3") == "blank, with north crossed off"
  }

  second.click("Drop it")
  for tab in [first, second] {
    expect tab.count(css(".winds .blank")) == 17 and tab.count(css(".cross")) == 0
    expect tab.is_visible("No line is open.")
  }
}

test "notes that got saved win over those that didn't, though the ink is the same" {
  (first, second) = (open_tab("/"), open_tab("/"))
  first.press("d")
  first.set_storage_full(true)
  press_each(first, "t down x")
  first.set_storage_full(false)
  press_each(second, "down k w")
  first.press("s")
  for tab in [first, second, open_tab("/")] {
    expect (contents(tab, "E1"), contents(tab, "E2")) == ("east", "blank, with north crossed off")
    expect tab.is_visible("No line is open.")
  }
}

type Step = draw | turn_page | fill_or_make_room | reload

// A tab on one of the first two charts, with the winds that it couldn't save, by chart.
data Player { tab: BrowserTab, chart: Int = 1, unsaved: Map<Int, Text> = Map() }

// Draws are the likeliest, so that tabs often have several to save, and meet on one chart.
const steps: List<Step> = List.filled(9, Step.draw)
  + List.filled(5, Step.turn_page)
  + List.filled(4, Step.fill_or_make_room)
  + [Step.reload]

type Tool = ink | pencil | cross

// Changes D3, where `shown` should be now, and returns what should be there afterward.
fn use_on_d3(tab: BrowserTab, tool: Tool, wind: Str, shown: Str) -> Text {
  tab.press_in(square("D3"), "enter")
  if tool == :cross {
    press_each(tab, "k w k")
    return if shown == "blank" { "blank, with north crossed off" } else { "blank" }
  }

  if tool == :pencil { tab.press("t") }
  tab.press_in("Blow {wind}", "enter")
  if tool == :pencil { "{wind}, in pencil, the line's guess" } else { wind }
}

test "whatever two tabs do as storage fills and empties, they show and save the right winds" {
  set_time_limit(120s)
  (seed, tool) = each((1, Tool.ink), (2, :ink), (3, :ink), (4, :pencil), (5, :cross))
  var rng = random.new(seed)
  var players = [Player { tab: open_tab("/?chart=1") }, Player { tab: open_tab("/?chart=1") }]
  var saved = Map<Int, Text>(), is_full = false

  // These tabs never move, so they show just what's saved. D3 starts blank on both charts.
  onlookers = [open_tab("/?chart=1"), open_tab("/?chart=2")]
  for _ in 0..80 {
    who = rng.below(2)
    (tab, chart) = (players[who].tab, players[who].chart)
    match steps[rng.below(steps.size)] {
      :draw => {
        wind = Direction.of_eighths(rng.below(8)).label
        shown = players[who].unsaved.get(chart) else saved.get(chart) else "blank"
        players[who].unsaved[chart] = use_on_d3(tab, tool, wind, shown)
        if not is_full {
          for number, drawn in replace(edit players[who].unsaved, Map()) {
            if saved.get(number) != drawn { _ = players[1 - who].unsaved.swap_remove(number) }
            saved[number] = drawn
          }
        }
      }
      :turn_page => {
        tab.press_in(if chart == 1 { "Next chart" } else { "Previous chart" }, "enter")
        players[who].chart = 3 - chart
      }
      :fill_or_make_room => {
        is_full = not is_full
        tab.set_storage_full(is_full)
      }
      :reload => {
        tab.reload()
        players[who].unsaved.clear()
      }
    }

    for player in players {
      expect contents(player.tab, "D3")
        == (player.unsaved.get(player.chart) else saved.get(player.chart) else "blank")
    }

    for i, onlooker in onlookers {
      expect contents(onlooker, "D3") == (saved.get(i + 1) else "blank")
    }
  }
}
