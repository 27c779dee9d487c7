// What fits on a phone's screen.
import test_tabs { BrowserTab, css, open_blank_tab }
import ./playing { contents, press_each, square, text_of }

with test_tabs

const screen_height = 800

// A touch screen gets larger text and buttons.
fn open_on_phone(address: Str, has_touch: Bool) -> BrowserTab {
  tab = open_blank_tab()
  if has_touch { tab.add_touch_screen() }
  tab.visit(address)
  tab.resize(390, screen_height)
  tab
}

fn fits_on_one_screen(tab: BrowserTab, selector: Str) -> Bool {
  boxes = tab.bounding_boxes(css(selector))
  every upper in boxes {
    every lower in boxes { lower.y + lower.height - upper.y <= F64(screen_height) }
  }
}

// These charts have the most legs that any bird flies in their seas.
const longest_logs = [
  "/?sea=hauraki&chart=1", "/?sea=tasman&chart=2", "/?sea=coral&chart=1",
  "/?sea=yellow&chart=1", "/?sea=bering&chart=1", "/?sea=pacific&chart=2",
]

test "the whole chart, the rose and each bird's whole log fit together, at their full size" {
  set_time_limit(120s)
  tab = open_on_phone("/", each(true, false))
  is_line_open = each(true, false)
  for address in longest_logs {
    tab.visit(address)
    if is_line_open { press_each(tab, "t z") }

    expect tab.count(css(".pencil-case button")) == if is_line_open { 5 } else { 3 }
    expect tab.bounding_box(css(".layers")).width > 350.0
    expect tab.bounding_box("Blow north").width > 41.5
    for bird in 0..tab.count(css(".flock button")) {
      tab.click(css(".flock .bird-{bird}"))
      expect fits_on_one_screen(tab, ".board, .pencil-case, .rose, .tools, .flight-log")
      expect not tab.overflows_horizontally(css("html, .pencil-case, .tools, .flight-log"))
    }
  }
}

test "on The Pacific 2, a line's controls and each bird's log fit without scrolling" {
  tab = open_on_phone("/?sea=pacific&chart=2", true)
  tab.tap("Try a line")
  for _ in 0..12 {
    tab.press("n")
    for box in tab.bounding_boxes(css(".masthead, .board, .pencil-case, .rose, .flight-log")) {
      expect box.y >= 0.0 and box.y + box.height <= F64(screen_height)
    }
  }
}

test "on The Pacific 37, a tap fills in, and Fill in fits unscrolled with each bird's log" {
  tab = open_on_phone("/?sea=pacific&chart=37", true)
  tab.tap("Fill in")
  expect "L8 J10 K10 L10".split_text(" ").all(name => contents(tab, name) == "south")
  expect text_of(tab, ".tally") == "4 of 75 winds"
  for _ in 0..12 {
    tab.press("n")
    for box in tab.bounding_boxes(css(".masthead, .board, .rose, .tools button, .flight-log")) {
      expect box.y >= 0.0 and box.y + box.height <= F64(screen_height)
    }
  }
}

test "the longest note pushes nothing off the screen, and nothing overlaps, even with a hint" {
  tab = open_on_phone("/?sea=coral&chart=26", true)
  tab.click("Hint")
  tab.click(square("G6"))
  expect tab.count(css(".pinned p")) == 4 and fits_on_one_screen(tab, ".board, .rose, .flight-log")
  parts = tab.bounding_boxes(
    css(".board, .pencil-case, .rose, .tools, .flight-log, .hint, .square-note, .flock")
  )
  expect parts.size == 8 and parts.all(part => parts.count(other => other.overlaps(part)) == 1)
}

test "a hint comes into sight, with the whole chart" {
  tab = open_on_phone(each("/", "/?sea=pacific&chart=2"), true)
  tab.tap("Hint")
  for box in tab.bounding_boxes(css(".board, .hint")) {
    expect box.y >= 0.0 and box.y + box.height <= F64(screen_height)
  }
}

test "opening a line doesn't move the rose, even on a narrow phone" {
  tab = open_on_phone("/?sea=pacific&chart=2", true)
  tab.resize(each(390, 360), screen_height)
  before = tab.bounding_box(css(".rose"))
  for target in ["Try a line", square("K11"), "Blow northwest"] { tab.tap(target) }
  expect tab.bounding_box(css(".rose")) == before
  expect not tab.overflows_horizontally(css("html, .pencil-case"))
}

test "by touch alone, a given, ink, the guess, pencil and a cross are each a shape of their own" {
  tab = open_on_phone("/", true)
  for target in [
    square("E1"), "Blow east", square("C2"), "Cross off", "Cross off west", "Draw", "Try a line",
    square("C1"), "Blow south", square("D3"), "Blow south",
  ] {
    tab.tap(target)
  }

  // These are B2, E1, C1 and D3.
  marks = ["150 150", "450 50", "250 50", "350 250"].map(middle => {
    mark = ".winds > [transform^='translate({middle})']"
    (tab.attribute(css("{mark} path"), "d"), tab.count(css("{mark} circle")))
  })

  expect Set.of(marks).size == 4 and contents(tab, "C1") == "south, in pencil, the line's guess"
  expect tab.count(css(".crosses > [transform^='translate(250 150)'] .cross")) == 1
  tab.tap("Rule it out")
  expect contents(tab, "C1") == "blank, with south crossed off"
}
