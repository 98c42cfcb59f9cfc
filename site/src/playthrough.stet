// Ties what the solver finds to a real possession. The page never calls these functions. Each one
// acts as a person would, so that its claims can say how that ends, for every play.
import ./hint { advise }
import ./play { Play }
import ./possession { Possession }
import ./solver { can_win, wins }

must only panic explicitly

pub fn make_solution(play: Play) -> Possession {
  claim result.status() == :scored and result.passes.size == play.par()

  var possession = Possession(play.start)
  for made, move in play.solution {
    invariant possession.passes.size == made
    invariant possession.position() is some(now) and wins(now, play.solution[made..])

    _ = possession.make(move)
  }

  possession
}

// Hints alone win any play in par.
pub fn follow_hints(play: Play) -> Possession {
  claim result.status() == :scored and result.passes.size == play.par()

  var possession = Possession(play.start)
  for made in 0..play.par() {
    invariant possession.start == play.start and possession.passes.size == made
    invariant is_within(possession, play.par() - made)

    proof if possession.status() == :scored { par_is_never_beaten(play, possession) }
    take_hint(edit possession)
  }

  possession
}

// Hints get out of any trouble: at most one says to go back, and at most four give a move.
pub fn recover_by_hints(play: Play, take possession: Possession) -> Possession {
  proved require possession.start == play.start
  claim result.status() == :scored

  take_hint(edit possession)
  for made in 0..4 {
    invariant possession.status() == :scored
      or (possession.passes.size >= made and is_within(possession, possession.passes_left()))

    take_hint(edit possession)
  }

  possession
}

fn take_hint(edit possession: Possession) {
  spec was = old possession
  claim possession.start == was.start
  claim if was.status() == :scored { possession == was }
  claim if can_win(was.start, 4) { is_within(possession, possession.passes_left()) }
  claim every passes in 0..=was.passes_left() {
    if is_within(was, passes) and was.status() != :scored {
      possession.passes.size == was.passes.size + 1 and is_within(possession, passes - 1)
    }
  }

  if possession.status() == :scored {
    prove possession.position() is some(now) and wins(now, [])
    return
  }

  match advise(possession) {
    :make(move) => _ = possession.make(move)
    :take_back(passes) => possession.rewind_to(possession.passes.size - passes)
  }
}

// Whether a score is at most this many passes away.
spec fn is_within(possession: Possession, passes: Int) -> Bool {
  possession.position() is some(now) and can_win(now, passes)
}

// However someone scores, it takes at least par.
pub proof fn par_is_never_beaten(play: Play, possession: Possession) {
  require possession.start == play.start and possession.status() == :scored
  claim possession.passes.size >= play.par()

  rest_wins(possession, 0)
}

// The moves of a possession that scored are a solution, from any of its passes on.
proof fn rest_wins(possession: Possession, from: Int) {
  require possession.status() == :scored and 0 <= from < possession.passes.size
  claim wins(possession.passes[from].before, possession.moves()[from..])
  decreases possession.passes.size - from

  if from + 1 < possession.passes.size { rest_wins(possession, from + 1) }
}
