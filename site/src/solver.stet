// Finds the shortest way to leave the shooter open with the ball, or every way of some length.
import ./court { Direction }
import ./pass { Move, Pass }
import ./position { Position }

must only panic explicitly

// Whether these moves keep the ball, and free the shooter on the last of them and not before.
pub spec fn wins(position: Position, moves: [Move]) -> Bool {
  first = moves.first() else return position.is_won()
  not position.is_won() and Pass(position, first).after() is some(next) and wins(next, moves[1..])
}

// Whether any list of at most this many moves wins.
pub spec fn can_win(position: Position, passes: Int) -> Bool {
  any moves: List<Move> { moves.size <= passes and wins(position, moves) }
}

// No solution begins with one of the first `tried` moves, in the order that `search` tries them.
spec fn is_ruled_out(position: Position, passes: Int, tried: Int) -> Bool {
  every moves: List<Move> {
    if 1 <= moves.size <= passes and 8 * Int(moves[0].look) + Int(moves[0].throw) < tried {
      not wins(position, moves)
    }
  }
}

fn search(position: Position, passes: Size) -> List<Move>? {
  claim if result is none { not can_win(position, passes) }
  claim if result is some(moves) { moves.size <= passes and wins(position, moves) }

  if position.is_won() { return some([]) }
  if passes == 0 { return none }
  for i, look in Direction.all {
    stepped = position.after_glance(look)
    for j, throw in Direction.all {
      invariant is_ruled_out(position, passes, 8 * i + j)

      move = Move.of(look, throw) else continue
      taker = stepped.first_on_line(throw) else continue
      next = stepped.caught_by(taker) else continue
      if search(next, passes - 1) is some(rest) { return [move] + rest }
    }
  }

  none
}

// A shortest solution, or none if there's none with this many passes.
pub fn solve(position: Position, passes: Size) -> List<Move>? {
  claim if result is none { not can_win(position, passes) }
  claim if result is some(moves) {
    moves.size <= passes and wins(position, moves) and not can_win(position, moves.size - 1)
  }

  for limit in 0..=passes {
    if search(position, limit) is some(moves) { return moves }
  }

  none
}

// Every solution that has exactly this many passes, once each.
pub fn solutions(position: Position, passes: Size) -> List<List<Move>> {
  claim every moves: List<Move> {
    result.has(moves) == (moves.size == passes and wins(position, moves))
  }

  claim has_no_repeats(result)

  var found = List<List<Move>>()
  if position.is_won() or passes == 0 {
    if position.is_won() and passes == 0 { found.push([]) }
    return found
  }

  for i, look in Direction.all {
    stepped = position.after_glance(look)
    for j, throw in Direction.all {
      invariant are_found(found, position, passes, 8 * i + j)

      move = Move.of(look, throw) else continue
      taker = stepped.first_on_line(throw) else continue
      next = stepped.caught_by(taker) else continue
      add_after(edit found, move, solutions(next, passes - 1))
    }
  }

  found
}

fn add_after(edit found: List<List<Move>>, first: Move, rests: [List<Move>]) {
  proved require has_no_repeats(found) and has_no_repeats(rests)
  proved require every moves in found { moves.size > 0 and moves[0] != first }
  claim has_no_repeats(found)
  claim every moves: List<Move> {
    found.has(moves)
      == ((old found).has(moves)
        or (moves.size > 0 and moves[0] == first and rests.has(moves[1..])))
  }

  found.append(rests.map(rest => [first] + rest))
}

spec fn has_no_repeats(ways: [List<Move>]) -> Bool {
  every later in 0..ways.size {
    every earlier in 0..later { ways[earlier] != ways[later] }
  }
}

// These are just the solutions that begin with one of the first `tried` moves.
spec fn are_found(found: [List<Move>], position: Position, passes: Int, tried: Int) -> Bool {
  has_no_repeats(found) and every moves: List<Move> {
    found.has(moves)
      == (moves.size >= 1
        and moves.size == passes
        and 8 * Int(moves[0].look) + Int(moves[0].throw) < tried
        and wins(position, moves))
  }
}
