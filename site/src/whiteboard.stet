// The state of the whiteboard, and all that a person can do to it. It can't reach the game.
import storage
import ./court { Square }
import ./drawing { Drawing, Refusal }
import ./position { Habit, Role }

// Each tool works on the chosen square.
pub type Tool = role(Role) | habit(Habit) | ball | remove

// Something to tell the person, until their next press.
pub type Notice = refused(Refusal)

const center = Square { column: 4, row: 3 }

live saved = storage.slot("whiteboard", Drawing(), on.outside_change: note_change())
pub live drawing = @saved.value

pub var chosen = center
pub live player = @drawing.player_at(@chosen)

pub var notice: Notice? = none

// A screen reader only announces text that's new. These let the same words be drawn afresh.
pub var changes = 0
pub var notices = 0

pub fn open() { @notice = none }

pub fn choose(square: Square) {
  @chosen = square
  @notice = none
}

pub fn apply(tool: Tool) {
  square = @chosen
  match tool {
    :role(role) => change(it => it.set_role(square, role))
    :habit(habit) => change(it => it.set_habit(square, habit))
    :ball => change(it => it.give_ball(square))
    :remove => change(it => it.remove(square))
  }
}

fn change(make_change: fn(edit Drawing) fails Refusal) {
  @notice = none
  var next = copy @drawing
  make_change(edit next) catch refusal { return tell(:refused(refusal)) }
  if next != @drawing { show(next) }
}

fn show(next: Drawing) {
  @saved.set(next)
  note_change()
}

fn note_change() {
  @changes += 1
  @notice = none
}

fn tell(news: Notice) {
  @notice = news
  @notices += 1
}
