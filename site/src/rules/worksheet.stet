// All that a player has put on a chart: the game, whose winds are in ink, and the notes beside it.
import ./chart { Chart, completes, extends, more_winds_allow_no_more }
import ./compass { Direction }
import ./crosses { Crosses, is_one_change }
import ./game { Game, are_at_odds }
import ./line { Ending, Line, is_open_over }
import ./settled { a_settled_wind_is_true, first_settled, has_settled_square }
import ./square { Square }

pub type Worksheet {
  pub readonly game: Game,
  pub readonly crosses: Crosses,
  pub readonly line: Line?,
}
  claim are_at_sea(@crosses, @game)
  claim if @line is some(line) { is_on(line, @game) and is_open_over(line, @game) }
  claim every method { @game.puzzle == old @game.puzzle }
  claim every method except [end_line, start_over] { keeps_line_open(old self, self) }
  // A guess is always the player's own. Only drawing a wind by hand makes one, or changes it.
  claim every method except [mark, end_line, start_over] { @guess() == old @guess() }

// If a line was open then it still is, over the same ink, and with the same crosses to go back to.
pub spec fn keeps_line_open(before: Worksheet, after: Worksheet) -> Bool {
  if before.line is some(line) {
    after.game == before.game and after.line?.crosses_before == line.crosses_before
  }
}

// Land and given winds have no crosses.
pub spec fn are_at_sea(crosses: Crosses, game: Game) -> Bool {
  every square: Square { game.can_change(square) or crosses.bits(square) == 0 }
}

pub spec fn is_on(line: Line, game: Game) -> Bool {
  line.game.puzzle == game.puzzle and are_at_sea(line.crosses_before, game)
}

// A line that doesn't fit the game's ink is left out.
pub fn Worksheet.new(
  take game: Game,
  take crosses: Crosses = Crosses(),
  take line: Line? = none,
) -> Worksheet {
  proved require are_at_sea(crosses, game) and if line is some(open) { is_on(open, game) }

  fits = line is some(open) and open.fits(game)
  Worksheet { game, crosses, line: if fits { line } else { none } }
}

// The game as it would be if any pencil were ink. `game` has the ink alone.
pub fn Worksheet.ink_and_pencil(self) -> read Game {
  if @line is some(line) { line.game } else { @game }
}

pub fn Worksheet.pencil(self) -> List<Square> {
  if @line is some(line) { line.pencil(@game) } else { [] }
}

pub fn Worksheet.guess(self) -> (Square, Direction)? {
  line = try @line
  square = try line.guess
  (square, try line.game.chart.wind_at(square))
}

pub type Medium = given | ink | pencil | guess

// What a square's wind is drawn in. For a blank, it's what a wind there would be drawn in.
pub fn Worksheet.medium_at(self, square: Square) -> Medium {
  if not @game.can_change(square) { return :given }
  line = @line else return :ink
  if @game.chart.at(square) != :blank { return :ink }
  if line.guess is none or line.guess == square { :guess } else { :pencil }
}

// In a line, ink is fixed, and so is the guess while other pencil rests on it.
pub fn Worksheet.can_mark(self, square: Square) -> Bool {
  claim result
    == if @line is some(line) {
      @game.chart.at(square) == :blank
        and (line.guess != square or every other: Square {
          other == square or line.game.chart.at(other) == @game.chart.at(other)
        })
    } else {
      @game.puzzle.givens.at(square) == :blank and not @game.is_won()
    }

  line = @line else return @game.can_change(square) and not @game.is_won()
  @game.chart.at(square) == :blank and (line.guess != square or @pencil().all(it => it == square))
}

// Draws a wind in a square, or rubs it out. Its crosses wait underneath.
pub fn Worksheet.mark(edit self, square: Square, wind: Direction?) {
  claim @crosses == old @crosses and (@line is none) == (old @line is none)
  claim if old @can_mark(square) {
    @ink_and_pencil().chart.wind_at(square) == wind
  } else {
    self == old self
  }

  claim every other: Square {
    other == square or @ink_and_pencil().chart.at(other) == old @ink_and_pencil().chart.at(other)
  }

  // The first pencil wind is the guess, for as long as there's any pencil.
  claim if old @line?.guess is some(first) and @line?.guess is some(guess) { guess == first }

  if not @can_mark(square) { return }
  if edit @line is some(line) {
    line.game.mark(square, wind)
    if line.guess is none or line.guess == square { line.guess = wind.map(_ => square) }
  } else {
    @game.mark(square, wind)
  }
}

// In a line with no guess yet, the next wind would be the guess.
pub fn Worksheet.awaits_guess(self) -> Bool { @line is some(line) and line.guess is none }

pub fn Worksheet.can_fill_in(self) -> Bool {
  claim result
    == (has_settled_square(@ink_and_pencil().chart) and (@line is none or @guess() is not none))

  not @awaits_guess() and first_settled(@ink_and_pencil().chart) is not none
}

// What filling in may do to a chart. It changes no wind that's there, and adds no clash. If all the
// winds were right, they still are.
pub spec fn does_no_harm(before: Chart, after: Chart, answer: Chart) -> Bool {
  extends(after, before)
    and every a: Square {
      every b: Square { are_at_odds(before, a, b) or not are_at_odds(after, a, b) }
    }
    and if completes(answer, before) { completes(answer, after) }
}

// Whether no other wind would suit the neighbors, wherever a wind has been added.
spec fn draws_only_choices(before: Chart, after: Chart) -> Bool {
  every square: Square {
    if before.at(square) == :blank and after.at(square) is :wind(wind) {
      every way: Direction { way == wind or not after.allows(square, way) }
    }
  }
}

// Draws the winds that the neighbors settle, one at a time, just as the player would.
pub fn Worksheet.fill_in(edit self) {
  claim does_no_harm(old @ink_and_pencil().chart, @ink_and_pencil().chart, @game.puzzle.answer)
  claim draws_only_choices(old @ink_and_pencil().chart, @ink_and_pencil().chart)
  claim if old @awaits_guess() {
    self == old self
  } else {
    not has_settled_square(@ink_and_pencil().chart)
  }

  claim @crosses == old @crosses and (@line is none) == (old @line is none)

  if @awaits_guess() { return }
  loop {
    invariant does_no_harm(
      old @ink_and_pencil().chart,
      @ink_and_pencil().chart,
      @game.puzzle.answer,
    )

    (square, wind) = first_settled(@ink_and_pencil().chart) else return
    proof a_settled_wind_is_true(@game.puzzle.answer, @ink_and_pencil().chart, square, wind)
    spec before = @ink_and_pencil().chart
    @mark(square, wind)
    proof more_winds_allow_no_more(@ink_and_pencil().chart, before)
  }
}

pub fn Worksheet.can_cross(self, square: Square) -> Bool {
  @ink_and_pencil().chart.at(square) == :blank
}

// Crosses a wind off in a blank square, or brings it back.
pub fn Worksheet.set_cross(edit self, square: Square, wind: Direction, is_crossed: Bool) {
  claim @game == old @game and @line == old @line
  claim if @ink_and_pencil().chart.at(square) == :blank {
    is_one_change(old @crosses, @crosses, square, wind, is_crossed)
  } else {
    @crosses == old @crosses
  }

  if @can_cross(square) { @crosses.set(square, wind, is_crossed) }
}

// A wind hides its square's crosses.
pub fn Worksheet.crosses_shown(self, square: Square) -> List<Direction> {
  claim every wind: Direction {
    result.has(wind)
      == (@crosses.has(square, wind) and @ink_and_pencil().chart.at(square) == :blank)
  }

  if @can_cross(square) { @crosses.at(square) } else { [] }
}

// The winds that aren't crossed off in a square, and suit its neighbors.
pub fn Worksheet.winds_left(self, square: Square) -> List<Direction> {
  claim every wind: Direction {
    result.has(wind)
      == (not @crosses.has(square, wind) and @ink_and_pencil().chart.allows(square, wind))
  }

  Direction.all.filter(
    wind => not @crosses.has(square, wind) and @ink_and_pencil().chart.allows(square, wind)
  )
}

// There's one line at a time, and a finished chart takes none.
pub fn Worksheet.open_line(edit self) {
  claim @game == old @game and @crosses == old @crosses
  claim if old @line is none and not @game.is_won() {
    @line == Line { game: @game, guess: none, crosses_before: @crosses }
  } else {
    @line == old @line
  }

  if @line is not none or @game.is_won() { return }
  @line = Line { game: @game, guess: none, crosses_before: @crosses }
}

pub fn Worksheet.can_end_line(self, ending: Ending) -> Bool {
  @line is some(line) and (ending != :rule_out or line.guess is not none)
}

// What each ending does. One that has no line, or no guess to rule out, does nothing.
pub spec fn ends_line(before: Worksheet, after: Worksheet, ending: Ending) -> Bool {
  if before.line is some(line) and (ending != :rule_out or line.guess is not none) {
    after.line is none and match ending {
      :ink => after.game == line.game and after.crosses == before.crosses
      :drop => after.game == before.game and after.crosses == line.crosses_before
      :rule_out => after.game == before.game
        and line.guess is some(square)
        and line.game.chart.at(square) is :wind(wind)
        and is_one_change(line.crosses_before, after.crosses, square, wind, true)
    }
  } else {
    after == before
  }
}

pub fn Worksheet.end_line(edit self, ending: Ending) {
  claim ends_line(old self, self, ending)

  if not @can_end_line(ending) { return }
  guess = @guess()
  line = @line.take() else return
  if ending == :ink { @game = line.game } else { @crosses = line.crosses_before }
  if ending == :rule_out and guess is some((square, wind)) { @crosses.set(square, wind, true) }
}

// How many marks there are of each kind. That takes in the crosses that winds hide.
pub data Counts { ink: Int, pencil: Int, crosses: Int }

pub fn Worksheet.counts(self) -> Counts {
  Counts { ink: @game.winds_drawn(), pencil: @pencil().size, crosses: @crosses.count() }
}

pub fn Worksheet.start_over(edit self) {
  claim @game.chart == @game.puzzle.givens and @crosses == Crosses() and @line is none

  (@crosses, @line) = (Crosses(), none)
  @game.start_over()
}
