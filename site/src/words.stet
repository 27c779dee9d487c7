// The sentences that the page says about a chart.
import ./rules/bird { Bird, FlownLeg, flier }
import ./rules/compass { Direction }
import ./rules/flight { Fix }
import ./rules/game { Game }
import ./rules/hint { Hint }
import ./rules/pinned { Event, pinned_in }
import ./rules/reckoning { Reckoning }
import ./rules/square { Square }
import ./rules/worksheet { Counts, Worksheet }
import ./setting/seas { Sea }

// Joins words as a sentence would, as in "N, NE or E".
pub fn listed(words: [Text], last_link: Str) -> Text {
  if words.size < 2 { return words.join("") }
  "{words[..words.size - 1].join(", ")} {last_link} {words[words.size - 1]}"
}

// The winds in clockwise order, starting so that a run across north stays together.
fn initials_of(winds: [Direction]) -> List<Text> {
  start = winds.find_where(wind => not winds.has(Direction.of_eighths(Int(wind) - 1))) else 0
  (winds[start..] + winds[..start]).map(wind => "{wind.initials}")
}

pub fn any_of(winds: [Direction]) -> Text { listed(initials_of(winds), "or") }

// What's in a square, for someone who can't see it.
pub fn contents(sea: Sea, sheet: Worksheet, square: Square) -> Text {
  match sheet.ink_and_pencil().chart.at(square) {
    :land => sea.place_at(square) else "land"
    :blank => {
      crossed = sheet.crosses_shown(square).map(wind => "{wind.label}")
      if crossed.is_empty() { "blank" } else { "blank, with {listed(crossed, "and")} crossed off" }
    }
    :wind(wind) => match sheet.medium_at(square) {
      :given => "{wind.label}, given"
      :ink => wind.label
      :pencil => "{wind.label}, in pencil"
      :guess => "{wind.label}, in pencil, the line's guess"
    }
  }
}

pub fn line_status(sheet: Worksheet) -> Text {
  if sheet.line is none { return "No line is open." }
  (square, wind) = sheet.guess() else return "Line open: draw a guess."
  "Line open: {wind.initials} in {square.name()}?"
}

// What an open line means for a square's wind, and why it can't be changed, if it can't.
pub fn line_report(sheet: Worksheet, square: Square) -> Str {
  if sheet.line is none or sheet.ink_and_pencil().chart.wind_at(square) is none { return "" }
  match sheet.medium_at(square) {
    :given => ""
    :ink => "This wind is in ink, so it can't change while a line is open."
    :pencil => "This wind is in pencil."
    :guess if sheet.can_mark(square) => "This is the line's guess."
    :guess => "This is the line's guess. It can't change while other pencil winds rest on it."
  }
}

// What the smoothness rule has to say about a square.
pub fn advice(sea: Sea, game: Game, square: Square) -> Text {
  if sea.place_at(square) is some(place) { return "This is {place}. Only the sea has winds." }
  if game.puzzle.givens.wind_at(square) is some(wind) {
    return "This wind is given. It blows {wind.label}."
  }

  allowed = Direction.all.filter(wind => game.chart.allows(square, wind))
  match allowed.size {
    0 => "No wind suits all its neighbors, so one of them is wrong."
    1 => "Its neighbors allow only {any_of(allowed)}."
    8 => "None of its neighbors has a wind yet."
    else => "Its neighbors allow {any_of(allowed)}."
  }
}

// A square's crosses, and which of the other winds suit its neighbors.
pub fn cross_report(sheet: Worksheet, square: Square) -> Text {
  crossed = sheet.crosses_shown(square)
  if crossed.is_empty() { return "" }
  left = sheet.winds_left(square)
  rest = if left.is_empty() {
    "Nothing's left that suits its neighbors."
  } else {
    "That leaves {any_of(left)}."
  }

  "You've crossed off {listed(initials_of(crossed), "and")}. {rest}"
}

// Each kind of mark that there is, as in "1 wind, 2 in pencil and 1 cross".
pub fn marks(counts: Counts) -> Text {
  Counts { ink, pencil, crosses } = counts
  var kinds = List<Text>()
  if ink > 0 { kinds.push(ink.with_noun("wind", "winds")) }
  if pencil > 0 {
    kinds.push("{if ink > 0 { "{pencil}" } else { pencil.with_noun("wind", "winds") }} in pencil")
  }

  if crosses > 0 { kinds.push(crosses.with_noun("cross", "crosses")) }
  listed(kinds, "and")
}

// Which birds the chart so far brings to a square.
pub fn visitors(birds: [Bird], square: Square) -> Text {
  names = birds.filter(bird => bird.begins_a_day_in(square)).map(bird => bird.name)
  if names.is_empty() { return "" }
  "{listed(names, "and")} {if names.size == 1 { "begins" } else { "begin" }} a day here."
}

table verb_for(event: Event) -> Str {
  :departure => "sets out"
  :sighting  => "is seen"
  :landfall  => "lands"
}

// A sentence for each pin in a square, since on the chart only its color says whose it is.
pub fn pin_reports(birds: [Bird], square: Square) -> List<Text> {
  pinned_in(square, birds)
    .map(pin => "{birds[pin.bird].name} {verb_for(pin.event)} here on day {pin.day}.")
}

pub fn fix_report(sea: Sea, fix: Fix) -> Text {
  if sea.place_at(fix.square) is some(place) { return "Lands at {fix.square.name()}, {place}" }
  "Seen at {fix.square.name()}"
}

// How the player's winds do at bringing a bird to the end of a leg.
pub fn leg_report(flown: FlownLeg) -> Text {
  if flown.reckoning is some(left) { return work_left(left) }
  if flown.standing() == :home {
    "Your winds bring it here on time."
  } else {
    "Your winds blow it off course."
  }
}

// The total saves the player some counting. With one day left it would be the answer, so it isn't
// told.
fn work_left(left: Reckoning) -> Text {
  Reckoning { from, days, east, south } = left
  if days == 1 { return "It has one day to get here from {from.name()}." }
  pushes = [squares(south, "south", "north"), squares(east, "east", "west")].filter_map(it => it)
  sum = if pushes.is_empty() { "cancel out" } else { "add up to {listed(pushes, "and")}" }
  "From {from.name()}, {days} winds must {sum}."
}

fn squares(count: Int, forward: Str, backward: Str) -> Text? {
  if count == 0 { return none }
  "{count.abs()} {if count > 0 { forward } else { backward }}"
}

// A hint says where to look and why, and keeps the wind itself back.
pub fn explain(hint: Hint, birds: [Bird]) -> Text {
  place = hint.square().name()
  if hint is :crossed_off(_, _) { return "The true wind of {place} is crossed off." }
  :step(step) = hint else return "The wind in {place} isn't right."
  if step.legs.is_empty() { return "Only one wind suits all the neighbors of {place}." }
  goals = step.legs.map(leg => {
    "{flier(birds, leg).name} reach {leg.to.square.name()} on day {leg.to.day}"
  })

  "With every wind kept smooth, only one in {place} lets {listed(goals, "and")}."
}
