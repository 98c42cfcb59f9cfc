// The state of the game, and all that a person can do to it.
import ./choice { Choice }
import ./court { Direction }
import ./film
import ./hint
import ./pass { Move }
import ./possession { Possession }
import ./projector
import ./record { Result }
import ./scene { Scene, still }
import ./scorebook
import ./speaker

// A move is made in two gestures.
pub type Gesture = look(Direction) | throw(Direction)

// Something to tell the person, until their next gesture.
pub type Notice =
  | look_first
  | same_direction
  | try_look(Direction)
  | try_move(Move)
  | dead_end(passes: Int)

pub var chosen = Choice.set_play(1)
pub var entry = @chosen.entry()
pub var possession = Possession(@entry.play.start)
pub var notice: Notice? = none

// What's proved about par and hints takes it that the possession began at the play's start.
tested claim @possession.start == @entry.play.start

// What the score earned, until it's taken back.
pub var result: Result? = none
tested claim (@result is not none) == (@possession.status() == :scored)

// Whether there has been a look or a hint since the play was set up, even one that was taken back.
pub var has_begun = false

// The look that has been chosen for this move. It can be changed until the ball is thrown.
pub var look: Direction? = none

// The gesture that a click would make, which the court previews.
var hovered: Gesture? = none

pub live status = @possession.status()
pub live is_aiming = @status == :live and projector.reel is none

// While the ball is in the air, the page doesn't give away where it will land.
pub live is_ball_in_air = projector.reel == :last_pass

// The cheering begins as the shot drops through the net, and outlasts the film.
pub live is_celebrating = @status == :scored and match projector.reel {
  none => true
  some(reel) => reel == :shot and projector.progress >= film.swish_begins
}

// After a turnover, the players stay where the pass left them.
pub live position =
  @possession.position() else @possession.passes[@possession.passes.size - 1].stepped

pub live shown_look: Direction? = if @hovered is some(:look(direction)) { direction } else { @look }

pub live shown_throw: Direction? = if @hovered is some(:throw(direction)) {
  direction
} else {
  none
}

pub live picture: Scene = if projector.reel is some(reel) {
  reel.scene(@possession.passes, projector.progress)
} else if @status == :live {
  still(@position, @shown_look)
} else {
  film.aftermath(@possession.passes, has_scored: @status == :scored)
}

pub fn set_up(choice: Choice) {
  rewind_to(0)
  @chosen = choice
  @has_begun = false
  scorebook.begin_visit()
  @entry = choice.entry()
  @possession = Possession(@entry.play.start)
}

pub fn hover(gesture: Gesture?) {
  @hovered = if @is_aiming { gesture } else { none }
}

pub fn make(gesture: Gesture) {
  if not @is_aiming { return }
  match gesture {
    :look(direction) => {
      clear_aim()
      @look = direction
      @has_begun = true
    }
    :throw(direction) => throw(direction)
  }
}

fn throw(direction: Direction) {
  glance = @look else {
    @notice = :look_first
    return
  }

  move = Move.of(glance, direction) else {
    @notice = :same_direction
    return
  }

  if not @possession.make(move) { return }
  speaker.wake()
  clear_aim()
  if @status == :scored {
    @result = scorebook.score(@chosen, is_par: @possession.passes.size == @entry.play.par())
    projector.show([:last_pass, :open, :rewind, :replay, :shot], @possession.passes)
  } else {
    projector.show([:last_pass], @possession.passes)
  }
}

pub fn replay() {
  if @status == :scored {
    speaker.wake()
    projector.show([:rewind, :replay, :shot], @possession.passes)
  }
}

pub fn clear_aim() {
  @look = none
  @hovered = none
  @notice = none
}

pub live can_undo = @look is not none or not @possession.passes.is_empty()

// Takes back the look if one has been chosen, and otherwise the last pass.
pub fn undo() {
  made = @possession.passes.size
  rewind_to(if @look is none and made > 0 { made - 1 } else { made })
}

pub fn rewind_to(passes: Size) {
  projector.stop()
  @possession.rewind_to(passes)
  @result = none
  clear_aim()
}

pub live can_hint = @status != :scored and projector.reel is none

// This gives away only the look, unless that has been chosen already.
pub fn ask_for_hint() {
  if not @can_hint { return }
  scorebook.note_hint(@chosen)
  @has_begun = true
  looking = @look
  clear_aim()
  match hint.advise(@possession) {
    :take_back(passes) => @notice = :dead_end(passes)
    :make(move) => {
      @look = move.look
      @notice = if looking == move.look { :try_move(move) } else { :try_look(move.look) }
    }
  }
}
