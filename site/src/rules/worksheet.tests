import ../setting/setter { set_puzzle }
import ./helpers { named, small_puzzle }

fn first_chart() -> Worksheet { Worksheet(Game(set_puzzle(:hauraki, 1))) }

test "any wind can be crossed off, and brought back alone" (wind: Direction) {
  var sheet = first_chart()
  for way in Direction.all { sheet.set_cross(named("C2"), way, true) }
  sheet.set_cross(named("C2"), wind, false)
  expect sheet.crosses_shown(named("C2")) == Direction.all.filter(way => way != wind)
  expect sheet.crosses.count() == 7 and sheet.game.winds_drawn() == 0
}

test "a wind hides its square's crosses until it's rubbed out, even if it's one of them" {
  var sheet = first_chart()
  sheet.set_cross(named("C2"), :south, true)
  sheet.mark(named("C2"), :south)
  sheet.set_cross(named("C2"), :south, false)
  sheet.set_cross(named("C2"), :west, true)
  expect sheet.game.chart.wind_at(named("C2")) == :south and sheet.crosses_shown(named("C2")) == []
  sheet.mark(named("C2"), none)
  expect sheet.crosses_shown(named("C2")) == [:south]
}

test "land, a given and a finished chart take no cross" {
  var sheet = Worksheet(Game(small_puzzle()))
  sheet.mark(named("A1"), :southeast)
  sheet.mark(named("B3"), :south)
  sheet.set_cross(named(each("B1", "A3", "B3")), :north, true)
  expect sheet.game.is_won() and sheet.crosses.count() == 0
}
