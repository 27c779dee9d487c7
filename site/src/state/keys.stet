// The keyboard.
import widgets/shortcuts { Command, Keys }
import ../rules/compass { Direction }
import ./play
import ./stroke

pub type Action =
  | blow(Direction)
  | go(Direction)
  | rub_out
  | next_bird
  | hint
  | undo
  | redo
  | cancel

// The letters ring S, and the digits ring 5 on a number pad, as the winds ring the rose.
table wind_keys(wind: Direction) -> [Keys; 2] {
  :north     => ["w", "8"]
  :northeast => ["e", "9"]
  :east      => ["d", "6"]
  :southeast => ["c", "3"]
  :south     => ["x", "2"]
  :southwest => ["z", "1"]
  :west      => ["a", "4"]
  :northwest => ["q", "7"]
}

// These are listed in the help. The rest are described there as groups.
pub const listed_commands: List<Command<Action>> = [
  Command { id: :rub_out, label: "Rub out a wind", keys: "backspace" },
  Command { id: :next_bird, label: "Follow the next bird", keys: "n" },
  Command { id: :hint, label: "Ask for a hint", keys: "h" },
  Command { id: :undo, label: "Undo", keys: "mod+z" },
  Command { id: :redo, label: "Redo", keys: "mod+shift+z" },
]

const other_commands: List<Command<Action>> = [
  Command { id: :go(:north), label: "Go up", keys: "up" },
  Command { id: :go(:east), label: "Go right", keys: "right" },
  Command { id: :go(:south), label: "Go down", keys: "down" },
  Command { id: :go(:west), label: "Go left", keys: "left" },
  Command { id: :rub_out, label: "Rub out a wind", keys: "delete" },
  Command { id: :rub_out, label: "Rub out a wind", keys: "s" },
  Command { id: :rub_out, label: "Rub out a wind", keys: "5" },
  Command { id: :cancel, label: "Cancel", keys: "escape" },
]

const commands = listed_commands + other_commands + Direction.all.flat_map(wind_commands)

var listener = shortcuts.Listener()

fn wind_commands(wind: Direction) -> List<Command<Action>> {
  wind_keys(wind).map(keys => Command { id: Action.blow(wind), label: "Blow {wind.label}", keys })
}

pub fn press(event: KeyEvent) {
  action = @listener.press(event, commands) else return
  match action {
    :blow(wind) => play.mark(wind)
    :go(way) => play.move_selection(way)
    :rub_out => play.mark(none)
    :next_bird => play.follow((play.followed + 1) % play.birds.size)
    :hint => play.ask_for_hint()
    :undo => play.undo_step()
    :redo => play.redo_step()
    :cancel => stroke.cancel()
  }

  // The focus goes with the selection, so that a screen reader says where it is.
  if action is :go(_) | :next_bird { Window.focus("square-{play.selected.name()}") }
}
