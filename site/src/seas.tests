// How many charts of each sea are shown as finished.
import test_tabs { BrowserTab, css, open_tab }
import ./playing { all_but_finish, blow, start_over }

with test_tabs

// What a screen reader says of each sea's link.
fn sea_names(tab: BrowserTab) -> List<Text> {
  List.filled_by(6, i => tab.name_of(css(".seas a:nth-child({i + 1})")))
}

test "one finished chart is counted once, and doesn't earn its sea a tick" {
  tab = open_tab("/")
  for _ in 0..2 {
    all_but_finish(tab)
    blow(tab, "south", "C1")
    expect sea_names(tab) == [
      "Hauraki Gulf 1 of 100 charts finished",
      "Tasman Sea",
      "Coral Sea",
      "Yellow Sea",
      "Bering Sea",
      "The Pacific",
    ]
    expect tab.count(css(".seas .done")) == 0
    start_over(tab)
    expect sea_names(tab)[0] == "Hauraki Gulf 1 of 100 charts finished"
  }
}
