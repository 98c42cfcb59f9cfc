// What the court looks like at one instant: where each figure is, and where his eyes are.
import ./court { Direction }
import ./point { Point, center_of, heading_of }
import ./position { Player, Position }

pub type Mood = calm | sly | fooled | cheering | glum

pub data Actor { player: Player, at: Point, gaze: Point, mood: Mood = :calm }

// The actors are in the same order as a position's players. The trail is where the ball has been.
pub data Scene { actors: List<Actor>, ball: Point, ball_scale: F64 = 1.0, trail: List<Point> = [] }

// One team cheers, and the other doesn't.
pub fn Scene.react(edit self, has_scored: Bool) {
  for edit actor in @actors {
    actor.mood = if (actor.player.role != :defender) == has_scored { :cheering } else { :glum }
    actor.gaze = actor.at.heading_to(@ball)
  }
}

// The ball is held at the hip, where it doesn't hide the face.
pub fn hands_of(at: Point) -> Point { Point { x: at.x - 27.0, y: at.y + 22.0 } }

// A frozen position, in which the passer may be looking somewhere.
pub fn still(position: Position, look: Direction?) -> Scene {
  ball = center_of(position.ball())
  actors = position.players.map(player => {
    at = center_of(player.square)
    watching = Actor { player, at, gaze: at.heading_to(ball) }
    direction = look else return watching
    if player.square == position.ball() {
      return Actor { ..watching, gaze: heading_of(direction), mood: :sly }
    }

    way = position.reaction_of(player, direction) else return watching
    Actor { ..watching, gaze: heading_of(way), mood: if way == direction { :fooled } else { :sly } }
  })

  Scene { actors, ball: hands_of(ball) }
}
