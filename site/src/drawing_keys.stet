// The whiteboard's keyboard. It leaves the game's letters alone, and its digits go by place too.
import widgets/shortcuts { Command, Keys }
import ./court { Direction }
import ./keys
import ./position { Habit, Role }
import ./whiteboard { Tool }
import ./words

pub const guide = "The arrow keys choose a square, and 1 to 9 press the nine tools. Enter picks a player up and puts him down. Backspace undoes."

// These go across the tray, a row at a time.
pub table key_for(tool: Tool) -> Keys {
  :role(:shooter)    => "1"
  :role(:teammate)   => "2"
  :role(:defender)   => "3"
  :habit(:rookie)    => "4"
  :habit(:sophomore) => "5"
  :habit(:veteran)   => "6"
  :ball              => "7"
  :move              => "8"
  :remove            => "9"
}

const tools: List<Tool> = Role.all.map(role => Tool.role(role))
  + Habit.all.map(habit => Tool.habit(habit))
  + [Tool.ball, Tool.move, Tool.remove]

const commands: List<Command<Tool>> =
  tools.map(tool => Command { id: tool, label: "Draw", keys: key_for(tool) })

table direction_of(key: Str) -> Direction? {
  "ArrowLeft"  => :left
  "ArrowRight" => :right
  "ArrowUp"    => :up
  "ArrowDown"  => :down
  else         => none
}

var listener = shortcuts.Listener()

pub fn press(event: KeyEvent) {
  if event.in_text_field or event.shift or event.ctrl or event.alt or event.meta { return }
  if direction_of(event.key) is some(direction) {
    event.prevent_default()
    whiteboard.choose(whiteboard.chosen.neighbor(direction) else whiteboard.chosen)
    return focus_court()
  }

  if event.repeat { return }
  match event.key {
    "Backspace" => whiteboard.take_back()
    "Delete" => whiteboard.apply(:remove)
    // Otherwise Escape closes the whiteboard.
    "Escape" if whiteboard.lifted is not none => {
      event.prevent_default()
      whiteboard.put_back()
    }
    else => if @listener.press(keys.as_on_qwerty(event), commands) is some(tool) { apply(tool) }
  }
}

// A move goes on in the court, where Enter ends it.
pub fn apply(tool: Tool) {
  whiteboard.apply(tool)
  if whiteboard.lifted is not none { focus_court() }
}

fn focus_court() {
  Window.focus("square-{words.square_name(whiteboard.chosen)}")
}
