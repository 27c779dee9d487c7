import ../rules/bird { birds_on }
import ../setting/seas { Sea }
import ../setting/setter { charts_in_a_sea, set_puzzle }

test "on every chart, each fix has a place of its own for its pin" {
  set_time_limit(180s)
  for sea in Sea.all {
    for number in 1..=charts_in_a_sea {
      puzzle = set_puzzle(sea, number)
      places = pins(birds_on(puzzle.givens, puzzle.flights)).map(pin => pin.at.written())
      expect Set.of(places).size == puzzle.flights.sum(flight => flight.fixes.size)
    }
  }
}

test "a bird moves steadily through each day, and stays where it lands" {
  stops = [Point { x: 0.0, y: 0.0 }, Point { x: 200.0, y: 0.0 }, Point { x: 200.0, y: 100.0 }]
  expect [0.25, 1.5, 3.5].map(day => position_on(stops, day).written())
    == ["50 0", "200 50", "200 100"]
}
