// The keyboard.
import widgets/shortcuts { Command, Keys }
import ../rules/compass { Direction }
import ../rules/line { Ending }
import ./moves
import ./play
import ./stroke

pub type Action =
  | blow(Direction)
  | go(Direction)
  | rub_out
  | fill_in
  | switch_rose
  | open_line
  | end_line(Ending)
  | next_bird
  | hint
  | undo
  | redo
  | cancel

// The keys around S ring it as the winds ring the rose. A code names a key by its place on a QWERTY
// keyboard, whatever letter it types.
table action_by_place(code: Str) -> Action? {
  "KeyW" => :blow(:north)
  "KeyE" => :blow(:northeast)
  "KeyD" => :blow(:east)
  "KeyC" => :blow(:southeast)
  "KeyX" => :blow(:south)
  "KeyZ" => :blow(:southwest)
  "KeyA" => :blow(:west)
  "KeyQ" => :blow(:northwest)
  "KeyS" => :rub_out
  else   => none
}

// So do the digits around 5, on a number pad.
table digit_for(wind: Direction) -> Keys {
  :north     => "8"
  :northeast => "9"
  :east      => "6"
  :southeast => "3"
  :south     => "2"
  :southwest => "1"
  :west      => "4"
  :northwest => "7"
}

// These are listed in the help. The rest are described there as groups.
pub const listed_commands: List<Command<Action>> = [
  Command { id: :rub_out, label: "Rub out a wind", keys: "backspace" },
  Command { id: :fill_in, label: "Fill in what the neighbors settle", keys: "f" },
  Command { id: :switch_rose, label: "Switch between drawing and crossing off", keys: "k" },
  Command { id: :open_line, label: "Try a line", keys: "t" },
  Command { id: :end_line(:ink), label: "Ink the line", keys: "i" },
  Command { id: :end_line(:drop), label: "Drop the line", keys: "p" },
  Command { id: :end_line(:rule_out), label: "Rule out the line's guess", keys: "l" },
  Command { id: :next_bird, label: "Follow the next bird", keys: "n" },
  Command { id: :hint, label: "Ask for a hint", keys: "h" },
  Command { id: :undo, label: "Undo", keys: "mod+z" },
  Command { id: :redo, label: "Redo", keys: "mod+shift+z" },
]

const other_commands: List<Command<Action>> = [
  Command { id: :go(:north), label: "Go up", keys: "up" },
  Command { id: :go(:east), label: "Go right", keys: "right" },
  Command { id: :go(:south), label: "Go down", keys: "down" },
  Command { id: :go(:west), label: "Go left", keys: "left" },
  Command { id: :rub_out, label: "Rub out a wind", keys: "delete" },
  Command { id: :rub_out, label: "Rub out a wind", keys: "5" },
  Command { id: :cancel, label: "Cancel", keys: "escape" },
]

const commands = listed_commands + other_commands + Direction.all.map(wind_command)

var listener = shortcuts.Listener()

fn wind_command(wind: Direction) -> Command<Action> {
  Command { id: Action.blow(wind), label: "Blow {wind.label}", keys: digit_for(wind) }
}

fn action_for(event: KeyEvent) -> Action? {
  is_plain = not (event.ctrl or event.alt or event.meta or event.shift)
  if is_plain and action_by_place(event.code) is some(action) {
    event.prevent_default()
    return action
  }

  @listener.press(event, commands)
}

pub fn press(event: KeyEvent) {
  action = action_for(event) else return
  match action {
    :blow(wind) => moves.pick(wind)
    :go(way) => play.move_selection(way)
    :rub_out => moves.rub_out()
    :fill_in => moves.fill_in()
    :switch_rose => play.set_crossing(not play.is_crossing)
    :open_line => moves.open_line()
    :end_line(ending) => moves.end_line(ending)
    :next_bird => play.follow((play.followed + 1) % play.birds.size)
    :hint => play.ask_for_hint()
    :undo => moves.undo_step()
    :redo => moves.redo_step()
    :cancel => stroke.cancel()
  }

  if action is :go(_) | :next_bird { focus_selection() }
}

// The focus goes with the selection, so that a screen reader says where it is.
pub fn focus_selection() { Window.focus("square-{play.selected.name()}") }
