import ./point { center }

// A point is inside if a line from it to the east crosses the coast an odd number of times.
fn is_inside(outlines: [List<Point>], at: Point) -> Bool {
  crossings = outlines.flat_map(outline => stretches(outline)).count(((from, to)) => {
    (from.y > at.y) != (to.y > at.y) and from.toward(to, (at.y - from.y) / (to.y - from.y)).x > at.x
  })

  crossings % 2 == 1
}

test "the middle of each square is drawn as what it is, land or water" (sea: Sea) {
  outlines = coastlines(sea)
  for square in Square.all().filter(it => sea.shows(it)) {
    for (x, y) in [(0.0, 0.0), (-25.0, 0.0), (25.0, 0.0), (0.0, -25.0), (0.0, 25.0)] {
      expect is_inside(outlines, center(square).moved(x, y)) == (sea.place_at(square) is not none)
    }
  }
}
