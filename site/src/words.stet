// The sentences that the page says about a chart.
import ./rules/compass { Direction }
import ./rules/game { Game }
import ./rules/square { Square }
import ./setting/seas { Sea }

// Joins words as a sentence would, as in "N, NE or E".
pub fn listed(words: [Text], last_link: Str) -> Text {
  if words.size < 2 { return words.join("") }
  "{words[..words.size - 1].join(", ")} {last_link} {words[words.size - 1]}"
}

// The winds in clockwise order, starting so that a run across north stays together.
pub fn any_of(winds: [Direction]) -> Text {
  start = winds.find_where(wind => not winds.has(Direction.of_eighths(Int(wind) - 1))) else 0
  listed((winds[start..] + winds[..start]).map(wind => "{wind.initials}"), "or")
}

// What's in a square, for someone who can't see it.
pub fn contents(sea: Sea, game: Game, square: Square) -> Text {
  match game.chart.at(square) {
    :land => sea.place_at(square) else "land"
    :blank => "blank"
    :wind(wind) => if game.can_change(square) { wind.label } else { "{wind.label}, given" }
  }
}

// What the smoothness rule has to say about a square.
pub fn advice(sea: Sea, game: Game, square: Square) -> Text {
  if sea.place_at(square) is some(place) { return "This is {place}. Only the sea has winds." }
  if game.puzzle.givens.wind_at(square) is some(wind) {
    return "This wind is given. It blows {wind.label}."
  }

  allowed = Direction.all.filter(wind => game.chart.allows(square, wind))
  match allowed.size {
    0 => "No wind suits all its neighbors, so one of them is wrong."
    8 => "None of its neighbors has a wind yet."
    else => "Its neighbors allow {any_of(allowed)}."
  }
}
