// One attempt at a play: the passes so far, and how things stand.
import ./pass { Move, Pass }
import ./position { Position }

must only panic explicitly

pub const clock = 4

pub type Status = live | scored | stolen | out_of_bounds | out_of_time

pub type Possession { pub readonly start: Position, pub readonly passes: List<Pass> }
  // The clock allows four passes.
  claim @passes.size <= 4
  // Each pass starts where the last one ended, and none follows a turnover or an open shot.
  claim if @passes.size > 0 { @passes[0].before == @start }
  claim every i in 1..@passes.size { @passes[i - 1].after() == @passes[i].before }
  claim every pass in @passes { not pass.before.is_won() }

pub fn Possession.new(start: Position) -> Possession {
  claim result.start == start and result.passes.is_empty()

  Possession { start, passes: [] }
}

pub fn Possession.passes_left(self) -> Int {
  claim result + @passes.size == 4

  clock - @passes.size
}

pub fn Possession.moves(self) -> List<Move> { @passes.map(pass => pass.move) }

// Where things stand now, or none if the ball has been lost.
pub fn Possession.position(self) -> Position? {
  claim result == if @passes.is_empty() { some(@start) } else { @passes[@passes.size - 1].after() }

  last = @passes.last() else return @start
  last.after()
}

pub fn Possession.status(self) -> Status {
  spec goes_on = @position() is some(now) and not now.is_won()
  claim (result == :scored) == (@position() is some(now) and now.is_won())
  claim (result == :live) == (goes_on and @passes.size < 4)
  claim (result == :out_of_time) == (goes_on and @passes.size == 4)
  claim (result == :stolen)
    == (@passes.last() is some(last)
      and last.taker is some(who)
      and last.stepped.players[who].role == :defender)
  claim (result == :out_of_bounds)
    == (@passes.last() is some(last) and every player in last.stepped.players {
      not last.before.ball().has_on_line(last.move.throw, player.square)
    })

  now = @position() else {
    is_stolen = @passes.last() is some(last) and last.taker is not none
    return if is_stolen { :stolen } else { :out_of_bounds }
  }

  if now.is_won() { :scored } else if @passes_left() == 0 { :out_of_time } else { :live }
}

// Returns false, and does nothing, if the possession is over.
pub fn Possession.make(edit self, move: Move) -> Bool {
  claim result == (old @status() == :live)
  claim if result { @moves() == old @moves() + [move] } else { identical(self, old self) }
  claim @start == old @start
  claim if result {
    old @position() is some(from) and @passes == old @passes + [Pass(from, move)]
  }

  if @status() != :live { return false }
  now = @position() else return false
  @passes.push(Pass(now, move))
  true
}

// Takes back every pass after the first `count`.
pub fn Possession.rewind_to(edit self, count: Size) {
  claim @start == old @start and @passes == (old @passes)[..min(count, old @passes.size)]

  @passes.truncate(count)
}
