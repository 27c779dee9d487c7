// A line that's being tried in pencil.
import ./crosses { Crosses }
import ./game { Game }
import ./square { Square }

// `game` is the game as it would be if the line were inked. `crosses_before` is what dropping it
// brings back.
pub data Line { game: Game, guess: Square?, crosses_before: Crosses }

pub table Ending | label: Str {
  ink            | "Ink it"
  drop           | "Drop it"
  rule_out       | "Rule it out"
}

// The squares where the line has a wind, and the ink has none.
pub fn Line.pencil(self, ink: Game) -> List<Square> {
  claim every square: Square {
    result.has(square) == (ink.chart.at(square) == :blank and @game.chart.at(square) != :blank)
  }

  ink.chart.blanks().filter(square => @game.chart.at(square) != :blank)
}

// Whether the line could be open over this ink. The chart isn't finished, the line leaves the ink
// as it is, and if there's any pencil, then one square of it is the guess.
pub spec fn is_open_over(line: Line, ink: Game) -> Bool {
  not ink.is_won()
    and every square: Square {
      line.game.chart.at(square) == ink.chart.at(square)
        or ink.chart.at(square) == :blank and line.guess is not none
    }
    and if line.guess is some(guess) {
      ink.chart.at(guess) == :blank and line.game.chart.at(guess) != :blank
    }
}

pub fn Line.fits(self, ink: Game) -> Bool {
  claim result == is_open_over(self, ink)

  pencil = @pencil(ink)
  not ink.is_won()
    and Square.all().all(it => pencil.has(it) or @game.chart.at(it) == ink.chart.at(it))
    and if @guess is some(guess) { pencil.has(guess) } else { pencil.is_empty() }
}
