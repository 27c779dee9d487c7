// What the page tests share. Most of them play the first chart, which is this, with * for a given:
//
//        B    C    D    E    F    G
//     1       S    SE   E               Aroha heads west:       F2, E4 on day 2, A5 on day 4
//     2  SW*  S    SE   SE   SE   S*    Bering heads north:     F4, E4 on day 1, C4 on day 3,
//     3  SW*  S    S    S    S                                  A4 on day 5
//     4  SW   SW   SW   SW   SW         Comet heads southwest:  E1, E2 on day 1, C6 on day 3
//     5       W    W*   W*
import test_tabs { BrowserTab, css }

pub fn square(name: Str) -> Text { css("#square-{name}") }

// What a screen reader would say is in a square.
pub fn contents(tab: BrowserTab, name: Str) -> Text {
  label = tab.attribute(square(name), "aria-label") else ""
  label.strip_prefix("{name}: ") else panic("{name} is labeled {label}")
}

pub fn text_of(tab: BrowserTab, selector: Str) -> Text { tab.texts(css(selector)).join(" | ") }

// Presses keys such as "t down ctrl+z", one after another.
pub fn press_each(tab: BrowserTab, keys: Str) {
  for key in keys.words() { tab.press(key) }
}

// Draws one wind in each of the squares that are named.
pub fn blow(tab: BrowserTab, wind: Str, names: Str) {
  for name in names.words() {
    tab.click(square(name))
    tab.click("Blow {wind}")
  }
}

// Crosses off each of these winds in a square, and sets the rose to draw again.
pub fn cross_off(tab: BrowserTab, winds: Str, name: Str) {
  tab.click(square(name))
  tab.click("Cross off")
  for wind in winds.words() { tab.click("Cross off {wind}") }
  tab.click("Draw")
}

pub fn start_over(tab: BrowserTab) {
  tab.click("Start over")
  tab.click("Rub them out")
}

// Draws all of the first chart but C1, which blows south.
pub fn all_but_finish(tab: BrowserTab) {
  blow(tab, "east", "E1")
  blow(tab, "southeast", "D1 D2 E2 F2")
  blow(tab, "south", "C2 C3 D3 E3 F3")
  blow(tab, "southwest", "B4 C4 D4 E4 F4")
  blow(tab, "west", "C5")
}

// Takes hints until the open chart is finished. It mustn't have a wrong wind or cross.
pub fn finish_by_hints(tab: BrowserTab) {
  while not tab.is_disabled("Hint") {
    tab.press("h")
    tab.press_in("Draw it", "enter")
  }

  expect tab.count(css(".finished")) == 1
}
