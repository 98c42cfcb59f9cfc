import ./helpers { Seed, crowded, from_diagram }
import ./possession { Possession }

// The fewest passes that score, found by making every move in a real possession.
fn fewest_passes(possession: Possession, limit: Int) -> Int? {
  if possession.status() == :scored { return possession.passes.size }
  if possession.passes.size == limit { return none }
  var counts = List<Int>()
  for look in Direction.all {
    for throw in Direction.all {
      var next = copy possession
      if Move.of(look, throw) is some(move) and next.make(move) {
        if fewest_passes(next, limit) is some(count) { counts.push(count) }
      }
    }
  }

  counts.min()
}

test "the solver agrees with trying every move" (seed: Seed) {
  start = crowded(seed)
  expect solve(start, 2).map(moves => Int(moves.size)) == fewest_passes(Possession(start), 2)
}

test "a shooter who's only reached through a teammate takes two passes" {
  start = from_diagram("Br .. Or\n.. .. ..\n.. .. ..\n.. .. .. .. .. .. Sv")
  expect solve(start, 1) is none
  expect solve(start, 4)?.size == 2
}

test "there's no solution with nobody to pass to" {
  expect solve(from_diagram("Br .. .. ..\n.. .. .. Xr"), 4) is none
}
