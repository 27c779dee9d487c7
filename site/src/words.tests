import ./rules/helpers { flight_of, named }

expect any_of([:east]) == "E"
expect any_of([:east, :southeast]) == "E or SE"
expect any_of([:north, :northeast, :northwest]) == "NW, N or NE"

test "the log takes the heading out of what's left to fly" {
  leg = flight_of(:east, "A4 0, D4 3").legs()[0]
  expect work_left(leg, named("A4"), 3) == "From A4, 3 winds must cancel out."
  expect work_left(leg, named("C5"), 2) == "From C5, 2 winds must add up to 1 north and 1 west."
}
