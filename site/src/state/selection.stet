// Which square is selected and which bird is followed. Choosing one can change the other.
import ../rules/bird { Bird, birds_on, flier }
import ../rules/crosses { Crosses }
import ../rules/game { Game }
import ../rules/hint { Hint, next_hint }
import ../rules/puzzle { Puzzle }
import ../rules/square { Square }

// `bird` is a place in the flock.
pub data Selection { square: Square, bird: Int }

// A bird, and the square where it needs a wind.
pub fn Selection.of_bird(bird: Bird) -> Selection {
  Selection { square: bird.waits().first() else bird.flight.departure().square, bird: bird.number }
}

// If the square is another bird's business and not this one's, that bird is followed.
pub fn Selection.moved_to(self, square: Square, birds: [Bird]) -> Selection {
  followed = birds[@bird]
  if followed.begins_a_day_in(square) or followed.has_fix_in(square) {
    return Selection { square, bird: @bird }
  }

  other = birds.find_where(bird => bird.waits().has(square) or bird.has_fix_in(square))
  Selection { square, bird: other else @bird }
}

// The hint's square, and the first bird that the hint names, if it names any.
pub fn Selection.moved_to_hint(self, hint: Hint, birds: [Bird]) -> Selection {
  if hint is :step(step) and step.legs.first() is some(leg) {
    return Selection { square: step.square, bird: flier(birds, leg).number }
  }

  @moved_to(hint.square(), birds)
}

// Where a chart opens: on the easiest first step of its puzzle, and then on `first_blank` if there
// is one. It's told nothing else of the player's work, so it can't give away a wrong wind or cross.
pub fn Selection.opening(puzzle: Puzzle, first_blank: Square?) -> Selection {
  claim if first_blank is some(square) { result.square == square }

  birds = birds_on(puzzle.givens, puzzle.flights)
  var chosen = Selection.of_bird(birds[0])
  if next_hint(Game(puzzle), Crosses(), chosen.square) is some(easiest) {
    chosen = chosen.moved_to_hint(easiest, birds)
  }

  if first_blank is some(square) { chosen.moved_to(square, birds) } else { chosen }
}
