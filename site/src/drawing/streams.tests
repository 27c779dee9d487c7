import ../rules/helpers { chart_of }

test "streams run with the wind, and stay out of blank squares" {
  found = streams(chart_of("E E E . .\nE E E . ."))
  expect found.size >= 6
  for stream in found {
    for i, point in stream.points {
      expect point.y == stream.points[0].y and point.x < 300.0
      expect i == 0 or point.x > stream.points[i - 1].x
    }
  }
}

test "a stream bends from one wind to the next" {
  points = drift(chart_of("S S\nSE SE\nE E"), Point { x: 20.0, y: 20.0 })
  expect points[1] == Point { x: 20.0, y: 42.0 }
  expect points[points.size - 1].x > 120.0
}

expect streams(chart_of(". . #")).is_empty()
