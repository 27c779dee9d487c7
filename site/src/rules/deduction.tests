import ./helpers { chart_of, flight_of, named }

test "a bird seen a day after it left fixes the wind that it left in" {
  legs = flight_of(:east, "A1 0, B2 1").legs()
  expect choices(chart_of(". .\n. #"), named("A1"), legs) == [:south]
}

test "two days could be flown in either order, until a neighbor settles it" {
  // East and southeast add up to the same, whichever comes first.
  legs = flight_of(:east, "A1 0, E2 2").legs()
  expect choices(chart_of(". . . . #\n. . . . #"), named("A1"), legs) == [:east, :southeast]
  expect deduce(chart_of(". # . . #\nS # . . #"), legs) == chart_of("SE # . . #\nS # E . #")
}

test "two birds that cross a square can fix what neither does alone" {
  sea = chart_of(". . . . .\n. . . . .\n. . . . .\n. . . . .\n. . . . .")
  first = flight_of(:east, "A1 0, E2 2").legs()
  second = flight_of(:south, "A1 0, B5 2").legs()
  expect deductions(sea, first).is_empty() and deductions(sea, second).is_empty()
  expect deductions(sea, first + second).map(it => (it.square, it.wind))
    == [(named("A1"), Direction.southeast)]
}

test "a route can't put two winds that clash side by side" {
  // North and then south would also add up to nothing, but those squares touch.
  legs = flight_of(:east, "A2 0, C2 2").legs()
  expect not choices(chart_of(". . .\n. . .\n. . ."), named("A2"), legs).has(:north)
}

test "smoothness alone fills a square, and leaves one that's in doubt" {
  expect deduce(chart_of("N . E ."), []) == chart_of("N NE E .")
}
