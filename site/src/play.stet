// A puzzle. The page only ever sets up a Play, and there's no Play without a solution.
import ./pass { Move }
import ./position { Position, is_seasoned }
import ./possession { clock }
import ./solver { can_win, solve, wins }

must only panic explicitly

pub type Play { pub readonly start: Position, pub readonly solution: List<Move> }
  claim 1 <= @solution.size <= 4 and wins(@start, @solution)
  // No solution is shorter.
  claim not can_win(@start, @solution.size - 1)

// This is none if the position can't be won in time, or is won already.
pub fn Play.of(start: Position) -> Play? {
  claim (result is not none) == (can_win(start, 4) and not start.is_won())
  claim if result is some(play) { play.start == start }

  solution = try solve(start, clock)
  if solution.is_empty() { none } else { Play { start, solution } }
}

// The fewest passes that will do.
pub fn Play.par(self) -> Size { @solution.size }

// The same play with everyone a veteran. It's none if that's no new puzzle, or can't be won.
pub fn Play.rematch(self) -> Play? {
  claim if result is some(again) { is_seasoned(again.start, @start) }
  claim (result is not none)
    == (can_win(@start.with_veterans(), 4)
      and any player in @start.players { player.habit != :veteran })

  // Nobody is offered the puzzle that he has just solved.
  claim if result is some(again) { again.start != @start }

  if @start.players.all(player => player.habit == :veteran) { return none }
  Play.of(@start.with_veterans())
}
