// Ties what the solver finds to a real possession. The page never calls these functions. Each one
// acts as a person would, so that its claims can say how that ends, for every play.
import ./play { Play }
import ./possession { Possession }
import ./solver { can_win, wins }

pub fn make_solution(play: Play) -> Possession {
  claim result.status() == :scored and result.passes.size == play.par()

  var possession = Possession(play.start)
  for made, move in play.solution {
    invariant possession.passes.size == made
    invariant possession.position() is some(now) and wins(now, play.solution[made..])

    _ = possession.make(move)
  }

  possession
}

// However someone scores, it takes at least par.
pub proof fn par_is_never_beaten(play: Play, possession: Possession) {
  require possession.start == play.start and possession.status() == :scored
  claim possession.passes.size >= play.par()

  rest_wins(possession, 0)
}

// The moves of a possession that scored are a solution, from any of its passes on.
proof fn rest_wins(possession: Possession, from: Int) {
  require possession.status() == :scored and 0 <= from < possession.passes.size
  claim wins(possession.passes[from].before, possession.moves()[from..])
  decreases possession.passes.size - from

  if from + 1 < possession.passes.size { rest_wins(possession, from + 1) }
}
