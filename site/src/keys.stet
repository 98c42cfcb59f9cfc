// The keyboard. The left hand looks, and the right hand passes.
// Each letter here names a place: the one that it has on a QWERTY keyboard.
import widgets/shortcuts { Command, Keys }
import ./court { Direction }
import ./game { Gesture }

pub type Action = aim(Gesture) | undo | restart | hint

table look_key(direction: Direction) -> Keys {
  :up_left    => "q"
  :up         => "w"
  :up_right   => "e"
  :left       => "a"
  :right      => "d"
  :down_left  => "z"
  :down       => "x"
  :down_right => "c"
}

table throw_key(direction: Direction) -> Keys {
  :up_left    => "u"
  :up         => "i"
  :up_right   => "o"
  :left       => "j"
  :right      => "l"
  :down_left  => "m"
  :down       => ","
  :down_right => "."
}

pub fn key_for(gesture: Gesture) -> Keys {
  match gesture {
    :look(direction) => look_key(direction)
    :throw(direction) => throw_key(direction)
  }
}

pub const tools: List<Command<Action>> = [
  Command { id: Action.undo, label: "Undo", keys: "backspace" },
  Command { id: Action.restart, label: "Restart", keys: "r" },
  Command { id: Action.hint, label: "Hint", keys: "h" },
]

fn aiming(gesture: Gesture) -> Command<Action> {
  Command { id: Action.aim(gesture), label: "Aim", keys: key_for(gesture) }
}

const commands: List<Command<Action>> = tools
  + Direction.all.map(direction => aiming(:look(direction)))
  + Direction.all.map(direction => aiming(:throw(direction)))

// What a QWERTY keyboard types at this place, if that's a letter or a digit, or is on a pad.
// Otherwise it's "".
fn qwerty_key(place: Str, is_shifted: Bool) -> Text {
  match place {
    "Comma" => if is_shifted { "<" } else { "," }
    "Period" => if is_shifted { ">" } else { "." }
    else => (place.strip_prefix("Key") else place.strip_prefix("Digit") else "").lower_ascii()
  }
}

// Backspace is itself wherever it is, and a key with no known place has only its letter to go by.
pub fn as_on_qwerty(event: KeyEvent) -> KeyEvent {
  if event.key == "Backspace" or event.code is "" | "Unidentified" { return event }
  KeyEvent { ..event, key: qwerty_key(event.code, event.shift) }
}

expect as_on_qwerty(KeyEvent { key: "w", code: each("", "Unidentified") }).key == "w"

var listener = shortcuts.Listener()

pub fn press(event: KeyEvent) {
  // A key that's held down would otherwise go through both hints, or every Undo.
  if event.repeat { return }
  pressed = @listener.press(as_on_qwerty(event), commands) else return
  match pressed {
    :aim(gesture) => game.make(gesture)
    :undo => game.undo()
    :restart => game.rewind_to(0)
    :hint => game.ask_for_hint()
  }
}
