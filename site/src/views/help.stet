// The rules, for someone who's new.
import icons { Icon }
import widgets/dialog
import widgets/shortcuts
import ../drawing/marks { arrow_between }
import ../drawing/point { Point, placed }
import ../state/keys
import ./shapes { Arrow, Cross, GivenArrow, Godwit, GuessArrow, PencilArrow, Working }

// The first sea keeps the rules in sight.
pub view Primer() {
  <section class="primer">
    <DayDiagram/>
    <p>
      "Each day a godwit flies one square on its " <b class="by-bird">"heading"</b>
      ", and the " <b>"wind"</b> " where it began pushes it one more. "
      "Draw winds that bring each bird to its numbers on those days. "
      "Winds that touch differ by at most an eighth of a turn."
    </p>
  </section>
}

pub view Help() {
  var is_open = false

  <button class="ghost help-button" aria-label="How to play" on.click={@is_open = true}>
    <Icon name={icons.circle_question_mark}/><span>"How to play"</span>
  </button>
  if @is_open {
    <dialog.Dialog class="help" aria-label="How to play" on.close={@is_open = false}>
      <h2 tabindex="-1" autofocus>"How to play"</h2>
      <Rules/>
      <Controls/>
      <footer>
        <button class="primary" on.click={@is_open = false}>"Back to the chart"</button>
      </footer>
    </dialog.Dialog>
  }
}

view Rules() {
  <p>
    "Godwits cross the ocean without landing. From where they set out, were seen and came down, "
    "work out the wind in every square of sea. There's one answer, and you never need to guess."
  </p>
  <div class="primer">
    <DayDiagram/>
    <p>
      "A day's move is one square on the bird's " <b class="by-bird">"heading"</b>
      " plus one square with the " <b>"wind"</b> " where it began that day. "
      "This bird heads east, and is blown south. Headings and winds never change."
    </p>
  </div>
  <ul>
    <li>
      <b>"Winds turn gently. "</b>
      "Squares that touch, even at a corner, differ by at most an eighth of a turn."
    </li>
    <li>
      <b>"Pins are what's known. "</b>
      "A pin with a bird is a departure. A round pin has the day of a sighting, and a square pin "
      "that of a landfall. A bird can pass over land, but stops if it ends a day there. "
      "Select a square, and its note says whose pins are in it."
    </li>
    <li>
      <b>"Arrows point the way the wind blows. "</b>
      "A broad, hollow arrow" <Sample><GivenArrow/></Sample> " is given. "
      "Yours" <Sample><Arrow/></Sample> " are slim and solid."
    </li>
    <li>
      <b>"Check the log's sums. "</b>
      "A bird that can no longer arrive stays flying until its track misses. "
      "When its log asks for more than its winds could add up to, an earlier wind is wrong."
    </li>
  </ul>
}

view Sample(children: view()) {
  <svg class="sample" viewBox="-33 -33 66 66" aria-hidden="true">children()</svg>
}

view Controls() {
  <h3>"Drawing a wind"</h3>
  <p>
    "Drag from a square the way that its wind blows, or select it and use the compass rose. "
    "On a keyboard, move with the arrows, and blow with the eight keys around S, or around 5 on "
    "the number pad. Whatever your layout, the letters lie as on QWERTY."
  </p>
  <h3>"Filling in"</h3>
  <p>
    <b>"Fill in"</b> " draws the wind of each blank square whose neighbors allow only one, taking "
    "the first in reading order and looking again, until there's none. It pays no heed to birds or "
    "crosses, so a wrong wind may lead to more. In a line it waits until you've drawn your guess, "
    "and then draws in pencil. One Undo takes it all back."
  </p>
  <h3>"Trying a line"</h3>
  <p>
    <b>"Try a line"</b> " lets you look ahead in pencil" <Sample><PencilArrow/></Sample>
    ", which the birds fly as if it were ink. Meanwhile your ink can't change, and there are no "
    "hints. The first pencil wind is the line's guess" <Sample><GuessArrow/></Sample>
    ", which can change only while it's the only one."
  </p>
  <p>
    <b>"Ink it"</b> " turns the pencil to ink. "
    <b>"Drop it"</b> " puts everything back as it was, crosses included. "
    <b>"Rule it out"</b>
    " drops the line and crosses off its guess, without checking that you're right."
  </p>
  <h3>"Crossing off"</h3>
  <p>
    "Set the rose to " <b>"Cross off"</b> ", and pick a wind in a blank square to cross it off, or "
    "again to bring it back. Dragging and the keys do the same, until you set it to " <b>"Draw"</b>
    ". Each cross" <Sample><Cross reach={14.0}/></Sample> " lies the way that its wind blows. "
    "Crosses are only notes, and a wind hides them until it's rubbed out."
  </p>
  <h3>"Keys"</h3>
  <shortcuts.Sheet commands={keys.listed_commands}/>
}

// One day of a bird that heads east, from a square whose wind blows south.
view DayDiagram() {
  start = Point { x: 50.0, y: 50.0 }
  end = start.step(:east).step(:south)

  <svg class="diagram followed bird-0" viewBox="0 0 200 200" aria-hidden="true">
    <rect class="calm" width="200" height="200"/>
    <rect class="blows-south" width="100" height="100"/>
    <path class="graticule" d="M100 0V200M0 100H200"/>
    <g transform={placed(start, :south)}><Arrow/></g>
    <Working from={start} heading={:east} wind={:south}/>
    <path class="hop" d={arrow_between(start, end)}/>
    <g class="waiting" transform={placed(end, :east)}><Godwit/></g>
  </svg>
}
