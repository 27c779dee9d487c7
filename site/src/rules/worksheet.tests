import random
import ../setting/seas { Sea }
import ../setting/setter { set_puzzle }
import ./helpers { named, small_puzzle }
import ./work { Work }

fn first_chart() -> Worksheet { Worksheet(Game(set_puzzle(:hauraki, 1))) }

test "any wind can be crossed off, and brought back alone" (wind: Direction) {
  var sheet = first_chart()
  for way in Direction.all { sheet.set_cross(named("C2"), way, true) }
  sheet.set_cross(named("C2"), wind, false)
  expect sheet.crosses_shown(named("C2")) == Direction.all.filter(way => way != wind)
  expect sheet.crosses.count() == 7 and sheet.game.winds_drawn() == 0
}

test "a wind hides its square's crosses until it's rubbed out, even if it's one of them" {
  var sheet = first_chart()
  sheet.set_cross(named("C2"), :south, true)
  sheet.mark(named("C2"), :south)
  sheet.set_cross(named("C2"), :south, false)
  sheet.set_cross(named("C2"), :west, true)
  expect sheet.game.chart.wind_at(named("C2")) == :south and sheet.crosses_shown(named("C2")) == []
  sheet.mark(named("C2"), none)
  expect sheet.crosses_shown(named("C2")) == [:south]
}

test "land, a given and a finished chart take no cross" {
  var sheet = Worksheet(Game(small_puzzle()))
  sheet.mark(named("A1"), :southeast)
  sheet.mark(named("B3"), :south)
  sheet.set_cross(named(each("B1", "A3", "B3")), :north, true)
  expect sheet.game.is_won() and sheet.crosses.count() == 0
}

test "the guess can change only while it's the only pencil, and then the next wind is the guess" {
  var sheet = first_chart()
  sheet.open_line()
  sheet.mark(named("F2"), :south)
  sheet.mark(named("F2"), :southwest)
  sheet.mark(named("C1"), :south)
  sheet.mark(named("F2"), each(none, some(Direction.east)))
  expect sheet.guess() == (named("F2"), Direction.southwest)
  sheet.mark(named("C1"), none)
  sheet.mark(named("F2"), none)
  expect sheet.guess() is none and not sheet.can_end_line(:rule_out)
  sheet.mark(named("D3"), :west)
  expect sheet.guess() == (named("D3"), Direction.west)
}

test "ruling out a guess that was crossed off already leaves it crossed off" {
  var sheet = first_chart()
  sheet.set_cross(named("F2"), :south, true)
  before = copy sheet
  sheet.open_line()
  sheet.mark(named("F2"), :south)
  sheet.end_line(:rule_out)
  expect sheet == before
}

test "filling in does nothing to a line with no guess, and keeps the guess once there's one" {
  var sheet = first_chart()
  sheet.mark(named("D1"), :southeast)
  sheet.mark(named("D4"), :northwest)
  sheet.open_line()
  sheet.fill_in()
  expect sheet.pencil() == [] and not sheet.can_fill_in()
  sheet.mark(named("C1"), :south)
  sheet.fill_in()
  expect sheet.pencil() == [named("C1"), named("C2"), named("C4")]
  sheet.mark(named("E1"), :east)
  sheet.fill_in()
  expect sheet.pencil().has(named("F2")) and sheet.guess() == (named("C1"), Direction.south)
}

// Fill in, as README.md gives it. It returns the winds in the order that they're drawn.
fn plainly_filled(take chart: Chart) -> List<(Square, Direction)> {
  var drawn = List<(Square, Direction)>()
  loop {
    var settled = List<(Square, Direction)>()
    for square in chart.blanks() {
      beside = Direction.all.filter_map(way => chart.wind_at(try square.step(way)))
      suited = Direction.all.filter(
        wind => beside.all(it => (Int(it) - Int(wind)).floor_mod(8) is 7 | 0 | 1)
      )
      if suited.size == 1 { settled.push((square, suited[0])) }
    }

    (square, wind) = settled.min_by(it => (it.0.row, it.0.column)) else return drawn
    chart.set(square, :wind(wind))
    drawn.push((square, wind))
  }
}

test "filling in agrees with a plain model, among right and wrong winds, crosses and pencil" (
  sea: Sea,
  seed: u32,
  is_in_line: Bool,
  has_guess: Bool,
) {
  set_time_limit(120s)
  var sheet = Worksheet(Game(set_puzzle(sea, 1))), rng = random.new(seed)
  for square in sheet.game.chart.blanks() {
    true_wind = sheet.game.puzzle.answer.wind_at(square) else panic("the answer has a blank")
    match rng.below(12) {
      0 | 1 | 2 => sheet.mark(square, true_wind)
      3 => sheet.mark(square, Direction.of_eighths(Int(true_wind) + rng.below(5) - 2))
      4 | 5 => sheet.set_cross(square, true_wind, true)
      else => {}
    }
  }

  if is_in_line { sheet.open_line() }
  blanks = sheet.game.chart.blanks()
  if has_guess and not blanks.is_empty() {
    sheet.mark(blanks[rng.below(blanks.size)], Direction.of_eighths(rng.below(8)))
  }

  var by_hand = copy sheet
  if not is_in_line or has_guess {
    for (square, wind) in plainly_filled(sheet.ink_and_pencil().chart) {
      by_hand.mark(square, wind)
    }
  }

  expect sheet.can_fill_in() == (by_hand != sheet)
  sheet.fill_in()
  expect sheet == by_hand
}

// README.md's rules for lines and crosses, with lists. The first pencil wind is the guess.
data Model {
  ink: List<(Square, Direction)> = [],
  pencil: List<(Square, Direction)>? = none,
  crosses: List<(Square, Direction)> = [],
  crosses_before: List<(Square, Direction)> = [],
}

fn Model.wind_at(self, square: Square) -> Direction? {
  (@ink + (@pencil else [])).first_where(it => it.0 == square)?.1
}

fn Model.is_finished(self) -> Bool {
  @ink.has((named("C1"), :south))
    and @ink.has((named("D1"), :southeast))
    and @ink.has((named("E1"), :east))
}

fn Model.mark(edit self, square: Square, wind: Direction?) {
  if @is_finished() { return }
  if edit @pencil is some(pencil) {
    if @ink.any(it => it.0 == square) or pencil.size > 1 and pencil[0].0 == square { return }
    pencil.retain(it => it.0 != square)
    if wind is some(drawn) { pencil.push((square, drawn)) }
  } else {
    @ink.retain(it => it.0 != square)
    if wind is some(drawn) { @ink.push((square, drawn)) }
  }
}

fn Model.end_line(edit self, ending: Ending) {
  pencil = copy @pencil else return
  match ending {
    :ink => @ink += pencil
    :drop => @crosses = @crosses_before
    :rule_out => @crosses = @crosses_before + [pencil.first() else return]
  }

  @pencil = none
}

test "lines and crosses agree with a plain model" (seed: u32) {
  set_time_limit(120s)

  // With three blanks and three winds, moves often meet in a square, and finish the chart.
  squares = [named("C1"), named("D1"), named("E1")]
  winds = [Direction.south, :southeast, :east]
  var sheet = work.restore(first_chart().game, Work { winds: "...43334444555556" })
  var model = Model {}, rng = random.new(seed)
  for _ in 0..60 {
    (square, wind) = (squares[rng.below(3)], winds[rng.below(3)])
    match rng.below(10) {
      0 | 1 => {
        sheet.open_line()
        if model.pencil is none and not model.is_finished() {
          (model.pencil, model.crosses_before) = ([], model.crosses)
        }
      }
      2 => {
        ending = Ending.all[rng.below(3)]
        sheet.end_line(ending)
        model.end_line(ending)
      }
      3 | 4 => {
        is_crossed = rng.chance(0.6)
        sheet.set_cross(square, wind, is_crossed)
        if model.wind_at(square) is none {
          model.crosses.retain(it => it != (square, wind))
          if is_crossed { model.crosses.push((square, wind)) }
        }
      }
      else => {
        drawn = if rng.chance(0.7) { some(wind) } else { none }
        sheet.mark(square, drawn)
        model.mark(square, drawn)
      }
    }

    expect (sheet.line is none) == (model.pencil is none)
      and sheet.game.is_won() == model.is_finished()
    expect sheet.guess() == (model.pencil else []).first()
    expect sheet.crosses.count() == Set.of(model.crosses).size
    for at in squares {
      expect sheet.game.chart.wind_at(at) == model.ink.first_where(it => it.0 == at)?.1
      expect sheet.ink_and_pencil().chart.wind_at(at) == model.wind_at(at)
      expect sheet.crosses.at(at) == Direction.all.filter(way => model.crosses.has((at, way)))
    }
  }
}
