// Drawing a wind by dragging from its square, the way that it blows.
import ../rules/compass { Direction }
import ../rules/square { Square }
import ./moves
import ./play

// A pointer that has moved fewer pixels than this is only selecting a square.
const shortest_stroke = 12.0

data Stroke { pointer: Int, square: Square, x: F64, y: F64 }

var stroke: Stroke? = none

// The nearest compass point to a movement on the screen, where y runs downward.
fn direction_of(x: F64, y: F64) -> Direction? {
  if x.hypot(y) < shortest_stroke { return none }
  eighths = x.atan2(-y).to_degrees() / 45.0
  Direction.of_eighths(try eighths.round().to_int())
}

expect direction_of(0.0, -20.0) == :north and direction_of(-20.0, 18.0) == :southwest
expect direction_of(-1.0, 30.0) == :south and direction_of(1.0, 30.0) == :south
expect direction_of(5.0, 5.0) is none

pub fn begin(square: Square, event: PointerEvent) {
  if event.button != 0 { return }

  // A second finger is a pinch or a slip, so neither finger draws.
  if @stroke is some(first) and first.pointer != event.id { return cancel() }
  play.select(square)
  @stroke = Stroke { pointer: event.id, square, x: event.client_x, y: event.client_y }
}

pub fn extend(event: PointerEvent) {
  if @stroke is not none { play.try_out(wind_drawn(event)) }
}

pub fn finish(event: PointerEvent) {
  if wind_drawn(event) is some(wind) { moves.pick(wind) }
  cancel()
}

pub fn cancel() {
  @stroke = none
  play.try_out(none)
}

// A stroke draws nothing once the keyboard has selected some other square.
fn wind_drawn(event: PointerEvent) -> Direction? {
  begun = try @stroke
  if begun.pointer != event.id or begun.square != play.selected { return none }
  direction_of(event.client_x - begun.x, event.client_y - begun.y)
}
