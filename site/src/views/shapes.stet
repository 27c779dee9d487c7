// The shapes that the chart, the rose, the flock and the help share. Their styles are in
// shapes.css.
import ../drawing/point { Point, placed }
import ../rules/compass { Direction }

// A wind that blows north, around the origin.
pub view Arrow() {
  <path class="arrow" d="M0-27L14-5L4-9L1.5 26H-1.5L-4-9L-14-5Z"/>
}

// A given wind is broad and hollow, which shows without color, and in the smallest squares.
pub view GivenArrow() {
  <path class="given-arrow" d="M0-27L21-3H9.5V25H-9.5V-3H-21Z"/>
}

// A wind in pencil is only sketched, with an open head and a broken shaft.
pub view PencilArrow() {
  <path class="pencil-arrow" d="M-15-9L0-25L15-9M0-25V-9M0 2V7M0 18V25"/>
}

// A line's guess is in pencil on a pale disk, which nothing else on the sea has at that size.
pub view GuessArrow() {
  <circle class="guess-disk" r="33"/>
  <PencilArrow/>
}

// A cross around the origin. Its dark edge lifts it off a bird or an arrow.
pub view Cross(reach: F64) {
  strokes = "M{-reach} {-reach}L{reach} {reach}M{reach} {-reach}L{-reach} {reach}"

  <path class="cross-edge" d={strokes}/>
  <path class="cross" d={strokes}/>
}

// A godwit that flies north, around the origin, with its long bill and swept wings.
pub view Godwit() {
  <path
    class="godwit"
    d="M0-33L1.2-19Q4.5-16 3.6-9Q9-12 15-10Q25-4 32 11Q22 3 14 1Q8 2 4.6 5Q4 12 5.5 21L0 24L-5.5 21Q-4 12-4.6 5Q-8 2-14 1Q-22 3-32 11Q-25-4-15-10Q-9-12-3.6-9Q-4.5-16-1.2-19Z"
  />
}

// One day's sum, laid out: a square on the heading, and then a square with the wind.
pub view Working(from: Point, heading: Direction, wind: Direction?) {
  unblown = from.step(heading)

  <path class="by-heading" d="M{from.toward(unblown, 0.3).written()}L{unblown.written()}"/>
  if wind is some(blowing) {
    <path class="by-wind" d="M{unblown.written()}L{unblown.step(blowing).written()}"/>
  }
  <circle class="elbow" r="5" transform={placed(unblown)}/>
}
