// Whether a drawing is a play, and how hard it is.
import ./drawing { Drawing, is_shooter }
import ./play { Play }
import ./solver { can_win, solutions, wins }

must only panic explicitly

// A drawing that can be played. The whiteboard and a link both get theirs from `DrawnPlay.of`.
pub type DrawnPlay { pub readonly drawing: Drawing, pub readonly play: Play }
  // The play starts exactly as it was drawn.
  claim @play.start.players == @drawing.players and @play.start.ball() == @drawing.ball

pub fn DrawnPlay.of(drawing: Drawing) -> DrawnPlay? {
  claim (result is not none) == is_playable(drawing)
  claim if result is some(drawn) { drawn.drawing == drawing }

  if not drawing.players.any(is_shooter) { return none }
  DrawnPlay { drawing, play: try Play.of(try drawing.position()) }
}

pub spec fn is_playable(drawing: Drawing) -> Bool {
  has_shooter(drawing)
    and drawing.position() is some(start)
    and not start.is_won()
    and can_win(start, 4)
}

spec fn has_shooter(drawing: Drawing) -> Bool {
  any player in drawing.players { player.role == :shooter }
}

pub type Verdict = no_shooter | no_ball | already_open | no_way | playable(DrawnPlay, ways: Size)

pub fn judge(drawing: Drawing) -> Verdict {
  claim (result == :no_shooter) == not has_shooter(drawing)
  claim (result == :no_ball) == (has_shooter(drawing) and drawing.ball is none)
  claim (result == :already_open) == (drawing.position() is some(start) and start.is_won())
  claim (result == :no_way)
    == (has_shooter(drawing) and drawing.position() is some(start) and not can_win(start, 4))
  claim (result is :playable(_, _)) == is_playable(drawing)
  claim if result is :playable(drawn, ways) {
    drawn.drawing == drawing
      and ways == solutions(drawn.play.start, drawn.play.par()).size
      and ways >= 1
  }

  if not drawing.players.any(is_shooter) { return :no_shooter }
  start = drawing.position() else return :no_ball
  if start.is_won() {
    prove wins(start, [])
    return :already_open
  }

  drawn = DrawnPlay.of(drawing) else return :no_way
  :playable(drawn, solutions(drawn.play.start, drawn.play.par()).size)
}

pub fn Verdict.text(self) -> Text {
  match self {
    :no_shooter => "Add a shooter."
    :no_ball => "Give someone the ball."
    :already_open => "The shooter is already open with the ball."
    :no_way => "There's no way to score in four passes."
    :playable(drawn, ways) =>
      "Par {drawn.play.par()}, with {ways.with_noun("way", "ways")} to make it."
  }
}
