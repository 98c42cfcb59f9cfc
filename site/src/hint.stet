// Advice for someone who's stuck, from wherever they've got to.
import ./pass { Move, Pass }
import ./possession { Possession, clock }
import ./solver { can_win, solve }

must only panic explicitly

pub type Advice = make(Move) | take_back(passes: Int)

pub fn advise(possession: Possession) -> Advice {
  // A move that's advised keeps the ball, and leaves a play that can still be won in time.
  claim if result is :make(move) {
    possession.position() is some(now)
      and Pass(now, move).after() is some(next)
      and can_win(next, possession.passes_left() - 1)
  }

  // Nobody is sent back from a position that they could still win.
  claim if result is :take_back(_) and possession.position() is some(now) and not now.is_won() {
    not can_win(now, possession.passes_left())
  }

  // The move is the first of a shortest way to score.
  claim if result is :make(move)
      and possession.position() is some(now)
      and Pass(now, move).after() is some(next) {
    every passes in 1..=possession.passes_left() {
      if can_win(now, passes) { can_win(next, passes - 1) }
    }
  }

  // Going back as far as it says reaches a position that can be won in time, if the play ever
  // could.
  claim if result is :take_back(passes)
      and possession.status() != :scored
      and can_win(possession.start, 4) {
    1 <= passes <= possession.passes.size and could_win(possession, possession.passes.size - passes)
  }

  // Going back less far doesn't.
  claim if result is :take_back(passes) {
    every fewer in 1..passes { not could_win(possession, possession.passes.size - fewer) }
  }

  if possession.position() is some(now) and solve(now, possession.passes_left()) is some(moves) {
    if moves.first() is some(move) { return :make(move) }
  }

  made = possession.passes.size
  for kept in reverse 1..made {
    if solve(possession.passes[kept].before, clock - kept) is not none {
      return :take_back(made - kept)
    }
  }

  :take_back(made)
}

// Whether there was still a way to score in time after the first `kept` passes.
pub spec fn could_win(possession: Possession, kept: Int) -> Bool {
  can_win(possession.passes[kept].before, 4 - kept)
}
