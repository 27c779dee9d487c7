import ./helpers { chart_of, flight_of }

// Two birds leave A1. One fixes the wind there, and the other goes on to fix that of B3.
const flights = [flight_of(:east, "A1 0, C2 1"), flight_of(:south, "A1 0, B5 2")]

test "a puzzle works out its own answer" {
  puzzle = Puzzle.of(chart_of(". #\n# #\nS ."), flights) else panic("refused")
  expect puzzle.answer == chart_of("SE #\n# #\nS S")
}

test "a wind that nothing fixes has to be given" {
  expect Puzzle.of(chart_of(". #\n# #\n. ."), flights) is none
}

test "a chart that has one answer is still refused, if no single square leads to it" {
  // Only northeast and then east can turn from north to southeast in time.
  expect Puzzle.of(chart_of(". # N . . SE\n# #\nS ."), flights) is none
  expect Puzzle.of(chart_of(". # N NE . SE\n# #\nS ."), flights) is not none
}

test "clues that contradict each other are refused" {
  expect Puzzle.of(chart_of(". #\n# #\nN ."), flights) is none
  expect Puzzle.of(chart_of(". # N S\n# #\nS ."), flights) is none
}

test "a flight that the givens blow off course is refused, though it crosses another" {
  stray = flight_of(:south, "A1 0, B3 1, A5 2")
  expect Puzzle.of(chart_of(". #\n# #\nS SW"), [flights[0], stray]) is not none
  expect Puzzle.of(chart_of(". #\n# #\nS SE"), [flights[0], stray]) is none
}

test "flights have to cross in a square that's unknown" {
  expect Puzzle.of(chart_of("SE #\n# #\nS ."), flights) is none
}

test "a flight has to end on land" {
  expect Puzzle.of(chart_of(". #\n# # S\nS ."), flights) is none
}

test "a puzzle needs birds" { expect Puzzle.of(chart_of("N . E"), []) is none }
