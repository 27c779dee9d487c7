import ../rules/helpers { named }

test "every square in a sea's frame is water or has a name" (sea: Sea) {
  chart = sea.blank_chart()
  for square in Square.all() {
    is_water = chart.at(square) == :blank
    expect (is_water or sea.place_at(square) is not none) == sea.shows(square)
  }
}

expect (Sea.tasman.columns(), Sea.tasman.rows()) == (9, 8)
expect Sea.tasman.place_at(named("B8")) == "Tasmania"
