// What fits on a phone's screen.
import test_tabs { BrowserTab, css, open_blank_tab }
import ./playing { square }

with test_tabs

const screen_height = 800

// A touch screen gets larger text and buttons.
fn open_on_phone(address: Str, has_touch: Bool) -> BrowserTab {
  tab = open_blank_tab()
  if has_touch { tab.add_touch_screen() }
  tab.visit(address)
  tab.resize(390, screen_height)
  tab
}

fn fits_on_one_screen(tab: BrowserTab, selector: Str) -> Bool {
  boxes = tab.bounding_boxes(css(selector))
  every upper in boxes {
    every lower in boxes { lower.y + lower.height - upper.y <= F64(screen_height) }
  }
}

// These charts have the most legs that any bird flies in their seas.
const longest_logs = [
  "/?sea=hauraki&chart=1", "/?sea=tasman&chart=2", "/?sea=coral&chart=1",
  "/?sea=yellow&chart=1", "/?sea=bering&chart=1", "/?sea=pacific&chart=2",
]

test "the whole chart, the rose and each bird's whole log fit together, at their full size" {
  set_time_limit(120s)
  tab = open_on_phone("/", each(true, false))
  for address in longest_logs {
    tab.visit(address)
    expect tab.bounding_box(css(".layers")).width > 350.0
    expect tab.bounding_box("Blow north").width > 41.5
    for bird in 0..tab.count(css(".flock button")) {
      tab.click(css(".flock .bird-{bird}"))
      expect fits_on_one_screen(tab, ".board, .rose, .tools, .flight-log")
      expect not tab.overflows_horizontally(css("html, .tools, .flight-log"))
    }
  }
}

test "the longest note pushes nothing off the screen, and nothing overlaps, even with a hint" {
  tab = open_on_phone("/?sea=coral&chart=26", true)
  tab.click("Hint")
  tab.click(square("G6"))
  expect tab.count(css(".pinned p")) == 4 and fits_on_one_screen(tab, ".board, .rose, .flight-log")
  parts = tab.bounding_boxes(css(".board, .rose, .tools, .flight-log, .hint, .square-note, .flock"))
  expect parts.size == 7 and parts.all(part => parts.count(other => other.overlaps(part)) == 1)
}
