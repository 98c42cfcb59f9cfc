// The state of the whiteboard, and all that a person can do to it. It can't reach the game.
import browser
import storage
import extra/undo { History }
import ./choice { Choice }
import ./court { Square }
import ./drawing { Drawing, Refusal }
import ./position { Habit, Position, Role }
import ./verdict { DrawnPlay }

// Each tool works on the chosen square.
pub type Tool = role(Role) | habit(Habit) | ball | move | remove

// Something to tell the person, until their next press.
pub type Notice = refused(Refusal) | copied | not_copied(address: Text)

const center = Square { column: 4, row: 3 }

live saved = storage.slot("whiteboard", Drawing(), on.outside_change: start_afresh())
pub live drawing = @saved.value

var history = History<Drawing>.new(max_steps: Size.largest())
pub live can_undo = @history.can_undo()

pub var chosen = center
pub live player = @drawing.player_at(@chosen)

// Where the player who's being moved is. He stays there until he's put down on the chosen square.
pub var lifted: Square? = none

pub var notice: Notice? = none

// A screen reader only announces text that's new. These let the same words be drawn afresh.
pub var changes = 0
pub var notices = 0

// This is for when the whiteboard is opened, or another tab has drawn on it. Undo stops there.
pub fn start_afresh() {
  @history.clear()
  note_change()
}

pub fn choose(square: Square) {
  @chosen = square
  @notice = none
}

pub fn apply(tool: Tool) {
  square = @chosen
  match tool {
    :role(role) => change(it => it.set_role(square, role))
    :habit(habit) => change(it => it.set_habit(square, habit))
    :ball => change(it => it.give_ball(square))
    :move => if @lifted is none { lift(square) } else { put_down() }
    :remove => change(it => it.remove(square))
  }
}

pub fn lift(square: Square) {
  choose(square)
  if @player is none { tell(:refused(:nobody_there)) } else { @lifted = square }
}

pub fn put_down() {
  (from, to) = (@lifted else return, @chosen)
  change(it => it.move(from, to))
}

pub fn put_back() {
  if @lifted.take() is some(square) { choose(square) }
}

pub fn copy_play(start: Position) {
  copied = Drawing.copy_of(start) else panic("every play is five a side at most, with one shooter")
  change(it => it = copied)
}

pub fn clear() { change(it => it = Drawing()) }

pub fn take_back() {
  var earlier = copy @drawing
  if @history.undo(edit earlier) { show(earlier) }
}

pub action copy_link(drawn: DrawnPlay) {
  restart if running

  address = "{window.origin}{window.location.pathname}{Choice.drawn(drawn).address()}"
  is_copied = await Clipboard.write(address)

  // The browser may have taken a while, and the link is only news of the drawing that's showing.
  if drawn.drawing == @drawing {
    tell(if is_copied { :copied } else { :not_copied(address) })
  }
}

fn change(make_change: fn(edit Drawing) fails Refusal) {
  (@notice, @lifted) = (none, none)
  var next = copy @drawing
  @history.change(edit next, make_change) catch refusal { return tell(:refused(refusal)) }
  if next != @drawing { show(next) }
}

fn show(next: Drawing) {
  @saved.set(next)
  note_change()
}

fn note_change() {
  @changes += 1
  (@notice, @lifted) = (none, none)
}

fn tell(news: Notice) {
  @notice = news
  @notices += 1
}
