// One move, from the glance to the catch.
import ./court { Direction }
import ./position { Position }

must only panic explicitly

// The passer never throws where he looks.
pub data Move { look: Direction, throw: Direction } where look != throw

pub fn Move.of(look: Direction, throw: Direction) -> Move? {
  if look == throw { none } else { Move { look, throw } }
}

// `stepped` is where everyone stands while the ball is in the air, and `taker` is who it reaches.
pub type Pass {
  pub readonly before: Position,
  pub readonly move: Move,
  pub readonly stepped: Position,
  pub readonly taker: Int?,
}
  // A pass is taken by the first player on its line after everyone has stepped.
  claim @stepped == @before.after_glance(@move.look)
  claim @taker == @stepped.first_on_line(@move.throw)

pub fn Pass.new(before: Position, move: Move) -> Pass {
  claim result.before == before and result.move == move

  stepped = before.after_glance(move.look)
  Pass { before, move, stepped, taker: stepped.first_on_line(move.throw) }
}

// The position that the next move starts from, or none if the ball was lost.
pub fn Pass.after(self) -> Position? {
  claim (result is not none) == (@taker is some(who) and @stepped.players[who].role != :defender)
  claim if result is some(next) { @taker == next.passer and next.players == @stepped.players }

  @stepped.caught_by(try @taker)
}
