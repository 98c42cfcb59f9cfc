import ./helpers { Seed, crowded, from_diagram, looks_like }

test "rookies on both teams follow a glance, and veterans go against it" {
  before = from_diagram("""
    .. Xr .. .. Xv ..
    .. Or .. .. .. ..
    .. Ov .. .. Br ..
    """)
  expect looks_like(before.after_glance(:left), """
    Xr .. .. .. .. Xv
    Or .. .. .. .. ..
    .. .. Ov .. Br ..
    """)
}

test "a player behind the passer's head doesn't move or learn" {
  before = from_diagram(".. Br .. Xr\n.. .. Xs ..")
  expect before.after_glance(:left) == before
}

test "a player who's screened doesn't move, even at an odd angle" {
  before = from_diagram("""
    Br .. Xr .. Or ..
    .. .. Or .. .. ..
    .. .. .. .. Xr ..
    """)
  expect looks_like(before.after_glance(:right), """
    Br .. .. Xr Or ..
    .. .. .. Or .. ..
    .. .. .. .. Xr ..
    """)
}

test "a sophomore is fooled once, and then steps the other way" {
  once = from_diagram("Br .. Xs ..").after_glance(:right)
  expect looks_like(once, "Br .. .. Xv")
  expect looks_like(once.after_glance(:right), "Br .. Xv ..")
}

test "two players who want one square both stay put" {
  before = from_diagram("Br .. .. ..\n.. Xr .. Ov")
  expect before.after_glance(:right) == before
}

test "nobody steps onto a square that's being left, or onto the passer's" {
  expect looks_like(from_diagram("Br Xv ..\nXr Or ..").after_glance(:right), "Br Xv ..\nXr .. Or")
}

test "nobody steps off the court" {
  before = from_diagram("Xr ..\n.. Br")
  expect before.after_glance(:up) == before
}

test "the order of the players makes no difference" (seed: Seed, look: Direction) {
  position = crowded(seed)
  reversed = Position.of(position.players.reversed(), 9) else panic("it's the same position")
  expect reversed.after_glance(look).players.reversed() == position.after_glance(look).players
}

// Walks from the passer to the square by fractions of the way, and compares angles.
fn sees_by_walking(position: Position, look: Direction, square: Square) -> Bool {
  ball = position.ball()
  (dx, dy) = (square.column - ball.column, square.row - ball.row)
  if dx == 0 and dy == 0 { return false }
  turn = F64(dy).atan2(F64(dx)) - F64(look.dy).atan2(F64(look.dx))
  if turn.cos() < -0.001 { return false }
  for parts in 2..court.columns {
    for part in 1..parts {
      if dx * part % parts != 0 or dy * part % parts != 0 { continue }
      on_the_way = Square {
        column: ball.column + dx * part / parts,
        row: ball.row + dy * part / parts,
      }

      if position.players.any(player => player.square == on_the_way) { return false }
    }
  }

  true
}

test "who can see the passer's face agrees with a plain model" (seed: Seed, look: Direction) {
  position = crowded(seed)
  for column in 0..court.columns {
    for row in 0..court.rows {
      square = Square { column, row }
      expect position.shows_face(look, square) == sees_by_walking(position, look, square)
    }
  }
}
