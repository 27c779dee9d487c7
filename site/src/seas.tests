// How many charts of each sea are shown as finished.
import test_tabs { BrowserTab, css, open_blank_tab, open_tab }
import ./playing { all_but_finish, blow, start_over, text_of }
import ./rules/helpers { all_but_c1 }
import ./saves { entry, save_of }
import ./setting/seas { Sea }

with test_tabs

// What a screen reader says of each sea's link.
fn sea_names(tab: BrowserTab) -> List<Text> {
  List.filled_by(6, i => tab.name_of(css(".seas a:nth-child({i + 1})")))
}

test "one finished chart is counted once, and doesn't earn its sea a tick" {
  set_time_limit(120s)
  tab = open_tab("/")
  for _ in 0..2 {
    all_but_finish(tab)
    blow(tab, "south", "C1")
    expect sea_names(tab) == [
      "Hauraki Gulf 1 of 100 charts finished",
      "Tasman Sea",
      "Coral Sea",
      "Yellow Sea",
      "Bering Sea",
      "The Pacific",
    ]
    expect tab.count(css(".seas .done")) == 0
    start_over(tab)
    expect sea_names(tab)[0] == "Hauraki Gulf 1 of 100 charts finished"
  }
}

test "each sea counts its own finished charts, whichever release saved them" {
  tab = open_tab("/")
  counts = [0, 1, 2, 37, 99, 100]
  for turn in 0..6 {
    var earlier = List<Text>(), today = List<Text>()
    for sea in Sea.all {
      for number in 1..=100 {
        // A chart may be in either slot or in both, and finished in just one.
        is_finished = number > 100 - counts[(Int(sea) + turn) % 6]
        (before, since) = [(true, false), (false, true), (true, true)][(number + turn) % 3]
        if before or number % 2 == 0 {
          earlier.push(entry(sea, number, was_finished: is_finished and before))
        }

        if since or number % 2 == 0 {
          today.push(entry(sea, number, was_finished: is_finished and since))
        }
      }
    }

    tab.store(:local, "logbook", save_of(earlier))
    tab.store(:unsent, "charts", save_of(today))
    for i, name in sea_names(tab) {
      (title, count) = (Sea.all[i].title, counts[(i + turn) % 6])
      link = ".seas a:nth-child({i + 1})"
      expect tab.count(css("{link} .done")) == if count == 100 { 1 } else { 0 }
      expect name == if count == 0 { "{title}" } else { "{title} {count} of 100 charts finished" }
      expect text_of(tab, "{link} .count") == if count == 0 { "" } else { "{count}/100" }
    }
  }
}

test "a sea whose charts are all finished has its tick, and offers no new winds" {
  finished = List.filled_by(99, i => entry(:hauraki, i + 2, was_finished: true))
  tab = open_blank_tab()
  tab.store(:local, "logbook", save_of(finished + [entry(:hauraki, 1, winds: all_but_c1)]))
  tab.visit("/")
  expect tab.count(css(".seas .done")) == 0
  blow(tab, "south", "C1")
  expect tab.texts(css(".finished a")) == ["Next: Tasman Sea"]
    and tab.count(css(".seas .done")) == 1
}
