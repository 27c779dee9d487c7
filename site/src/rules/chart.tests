import ./helpers { chart_of, named }

fn allowed(picture: Str, name: Str) -> List<Direction> {
  Direction.all.filter(wind => chart_of(picture).allows(named(name), wind))
}

test "a wind leaves its neighbors three choices, even across north" {
  expect allowed("N .", "B1") == [:north, :northeast, :northwest]
  expect allowed("NW .", "B1") == [:north, :west, :northwest]
}

test "a square between winds a quarter turn apart has one choice" {
  expect allowed("N . E", "B1") == [:northeast]
}

test "squares that touch at a corner are neighbors, and those further off aren't" {
  expect not chart_of("N #\n# E").keeps_smoothness()
  expect chart_of("N #\n# NE").keeps_smoothness()
  expect chart_of("N . S").keeps_smoothness()
}

test "the end of one row isn't beside the start of the next" {
  expect chart_of(". . . . . . . . . . . . N\nS").keeps_smoothness()
}

expect chart_of("# . N").sea() == [named("B1"), named("C1")]
expect chart_of("# . N").blanks() == [named("B1")]
