import ./helpers { chart_of, flight_of, named }

fn track(picture: Str, fixes: Str) -> Track {
  follow(chart_of(picture), flight_of(:east, fixes).legs()[0])
}

test "a bird is pushed by the wind where it began the day, and not where it passes or ends" {
  flown = track("S W . .\n. E W #", "A1 0, D2 2")
  expect flown.hops
    == [Hop { from: named("A1"), wind: :south }, Hop { from: named("B2"), wind: :east }]
  expect flown.outcome == :arrived
}

test "a track waits at the first blank square" {
  expect track("E . . . #", "A1 0, E1 2").outcome == :waiting(named("C1"))
  expect track(". . E . #", "A1 0, E1 2").hops.is_empty()
}

test "a headwind holds a bird where it is" {
  expect track("W . #", "A1 0, C1 3").outcome == :missed(named("A1"))
}

test "reaching the landfall a day early isn't arriving" {
  expect track("E . #", "A1 0, C1 2").outcome == :lost
}

test "a bird can be blown off the chart" { expect track("N . #", "A1 0, C1 1").outcome == :lost }

test "a flight is recovered only when every leg is" {
  flight = flight_of(:east, "A1 0, C1 1, E1 2")
  expect is_recovered(chart_of("E . E . #"), flight)
  expect not is_recovered(chart_of(". . E . #"), flight)
  expect not is_recovered(chart_of("E . . . #"), flight)
}
