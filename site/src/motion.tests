// The flock's flight, for people who ask for less motion. test/motion.py checks the style sheets.
import test_tabs { BrowserTab, css, open_blank_tab, wait }
import ./playing { blow }
import ./saves { logbook_for_two_finishes }

with test_tabs

// The Pacific's chart is finished already, and its flights are longer.
fn finish_first_chart(is_reduced: Bool) -> BrowserTab {
  tab = open_blank_tab()
  tab.set_reduced_motion(is_reduced)
  tab.set_frame_rate(4)
  tab.store(:local, "logbook", logbook_for_two_finishes)
  tab.visit("/")
  blow(tab, "south", "C1")
  tab
}

// Where Aroha is drawn at each second, for longer than the flock takes to fly and rest.
fn places_seen(tab: BrowserTab) -> Set<Text> {
  var places = Set<Text>()
  for _ in 0..9 {
    wait(1s)
    places.add(tab.attribute(css(".bird-0 .migrant"), "transform") else "")
  }

  places
}

const at_landfall: Set<Text> = Set.of(["translate(50 450) rotate(270)"])

test "with reduced motion, the flock stays at its landfalls, and its tracks are still drawn" {
  tab = finish_first_chart(true)
  expect places_seen(tab) == at_landfall and tab.count(css(".wake")) == 3
}

test "the flock flies until reduced motion is turned on" {
  tab = finish_first_chart(false)
  expect places_seen(tab).size > 4
  tab.set_reduced_motion(true)
  expect places_seen(tab) == at_landfall
}

test "the flock flies again when reduced motion is turned off" {
  tab = finish_first_chart(true)
  tab.set_reduced_motion(false)
  expect places_seen(tab).size > 4
}

test "with reduced motion, the flock is at its landfalls on the next finished chart too" {
  tab = finish_first_chart(true)
  tab.click(css(".seas a", text: "The Pacific"))
  expect places_seen(tab) == Set.of(["translate(50 850) rotate(270)"])
}

// Whether every bird is at the end of its own track.
fn has_flock_landed(tab: BrowserTab) -> Bool {
  every bird in 0..tab.count(css(".migrant")) {
    track = tab.attribute(css(".bird-{bird} .wake"), "d") else ""
    place = tab.attribute(css(".bird-{bird} .migrant"), "transform") else ""
    place.starts_with("translate({track.cut_last('L').1 else ""})")
  }
}

test "the flock rests at its landfalls just when motion is reduced, whatever came before" {
  var is_reduced = each(true, false)
  tab = finish_first_chart(is_reduced)
  for change in ["The Pacific", "setting", "Hauraki Gulf", "setting", "setting", "The Pacific"] {
    if change == "setting" {
      is_reduced = not is_reduced
      tab.set_reduced_motion(is_reduced)
    } else {
      tab.click(css(".seas a", showing: change))
    }

    // A flock that flies rests too, but for less than three seconds.
    wait(500ms)
    had_landed = has_flock_landed(tab)
    wait(3s)
    expect (had_landed and has_flock_landed(tab)) == is_reduced
  }
}
