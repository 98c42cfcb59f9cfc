// The moving pictures. Each is a function from a time to a scene, so it can run at any speed.
import math { pi }
import ./court { Direction }
import ./pass { Pass }
import ./point { Point, center_of, heading_of, hoop }
import ./position { Player, Position }
import ./scene { Actor, Scene, hands_of, still }

// A pass is shown slowly as it's made. A winning play is then rewound, run again at full speed, and
// finished with the shot.
pub table Reel | seconds_per_pass: F64 | extra_seconds: F64 {
  last_pass    | 0.0                   | 1.0
  open         | 0.0                   | 0.7
  rewind       | 0.12                  | 0.25
  replay       | 0.5                   | 0.0
  shot         | 0.0                   | 1.3
}

pub fn Reel.seconds(self, passes: Size) -> F64 { @seconds_per_pass * F64(passes) + @extra_seconds }

// In a pass, the ball leaves only once everyone has stepped.
pub const step_begins = 0.15
pub const throw_begins = 0.5

// In a shot, this is when the ball reaches the hoop.
pub const swish_begins = 0.7

// `progress` runs from 0 to 1, here and in the rest of this file.
pub fn Reel.scene(self, passes: [Pass], progress: F64) -> Scene {
  require not passes.is_empty()

  last = passes[passes.size - 1]
  match self {
    :last_pass => passing(last, progress)
    :open => passing(last, 1.0)
    :rewind => running(passes, 1.0 - progress)
    :replay => running(passes, progress)
    :shot => Scene { ..shooting(last.after() else last.stepped, progress), trail: trail_of(passes) }
  }
}

// How far through the part from `begin` to `end` we are.
fn portion(progress: F64, begin: F64, end: F64) -> F64 {
  ((progress - begin) / (end - begin)).clamp(0.0, 1.0)
}

fn ease(progress: F64) -> F64 { progress * progress * (3.0 - 2.0 * progress) }

// Rises from 0 to 1, and falls back.
fn arc(progress: F64) -> F64 { (progress * pi).sin() }

// The middle of the taker's square, or the place where the ball crosses out of the court.
fn end_of(pass: Pass) -> Point {
  if pass.taker is some(who) { return center_of(pass.stepped.players[who].square) }
  var square = pass.before.ball()
  while square.neighbor(pass.move.throw) is some(next) { square = next }
  center_of(square).moved(Point { x: F64(pass.move.throw.dx), y: F64(pass.move.throw.dy) }, 62.0)
}

fn passing(pass: Pass, progress: F64) -> Scene {
  var scene = still(pass.before, pass.move.look)
  for who, player in pass.stepped.players {
    way = pass.before.reaction_of(pass.before.players[who], pass.move.look) else continue
    step(edit scene.actors[who], way, player, portion(progress, step_begins, throw_begins))
  }

  // The ball leaves the hip, flies along the line itself, and arrives at the hip.
  flying = portion(progress, throw_begins, 1.0)
  from = center_of(pass.before.ball())
  on_line = from.toward(end_of(pass), flying)
  is_lost = pass.taker is none and flying > 0.5
  scene.ball = if is_lost { on_line } else { hands_of(on_line).toward(on_line, arc(flying)) }
  scene.ball_scale = 1.0 + 0.25 * arc(flying)
  scene.trail = [from, on_line]
  scene
}

// Someone who's blocked starts his step, and bounces back.
fn step(edit actor: Actor, way: Direction, after: Player, progress: F64) {
  if after.square == actor.player.square {
    actor.at = actor.at.moved(heading_of(way), 24.0 * arc(progress))
  } else {
    actor.at = actor.at.toward(center_of(after.square), ease(progress))
    actor.at.y -= 14.0 * arc(progress)
  }

  if progress == 1.0 { actor.player = after }
}

// The whole play, one pass after another.
fn running(passes: [Pass], progress: F64) -> Scene {
  elapsed = progress * F64(passes.size)
  current = elapsed.floor().to_int_clamped(0, passes.size - 1)
  var scene = passing(passes[current], elapsed - F64(current))
  scene.trail = passes[..current].map(pass => center_of(pass.before.ball())) + scene.trail
  scene
}

fn trail_of(passes: [Pass]) -> List<Point> { running(passes, 1.0).trail }

fn shooting(position: Position, progress: F64) -> Scene {
  var scene = still(position, none)
  flying = portion(progress, 0.1, swish_begins)
  dropping = portion(progress, swish_begins, 1.0)

  // The ball comes down on the hoop from above, and falls through the net.
  scene.ball = scene.ball.toward(hoop, flying)
  scene.ball.y += 44.0 * ease(dropping) - 60.0 * arc(flying * flying)
  scene.ball_scale = 1.0 + 1.1 * arc(flying)
  for edit actor in scene.actors { actor.gaze = actor.at.heading_to(scene.ball) }

  edit shooter = scene.actors[position.passer]
  shooter.mood = :cheering
  shooter.at.y -= 26.0 * arc(portion(progress, 0.0, 0.4))
  if dropping > 0.0 { scene.react(has_scored: true) }
  scene
}

// The picture that stays up once a possession is over.
pub fn aftermath(passes: [Pass], has_scored: Bool) -> Scene {
  var scene = (if has_scored { Reel.shot } else { Reel.last_pass }).scene(passes, 1.0)
  scene.react(has_scored: has_scored)
  scene
}
