// The half court: its squares, and the eight directions in which to look, step and throw.
// Row 0 is under the hoop, which is at the top of the screen.

pub const columns = 9
pub const rows = 7

// There's no such thing as a Square that's off the court.
pub data Square { column: Int, row: Int } where 0 <= column < columns and 0 <= row < rows

// These go clockwise, an eighth of a turn apart.
pub table Direction | dx: Int | dy: Int | label: Str   | arrow: Str {
  right             | 1       | 0       | "right"      | "→"
  down_right        | 1       | 1       | "down-right" | "↘"
  down              | 0       | 1       | "down"       | "↓"
  down_left         | -1      | 1       | "down-left"  | "↙"
  left              | -1      | 0       | "left"       | "←"
  up_left           | -1      | -1      | "up-left"    | "↖"
  up                | 0       | -1      | "up"         | "↑"
  up_right          | 1       | -1      | "up-right"   | "↗"
}

pub fn Direction.opposite(self) -> Direction {
  claim result.dx == -@dx and result.dy == -@dy

  Direction.all[(Int(self) + 4) % 8]
}

// The next square that way, or none at the edge of the court.
pub fn Square.neighbor(self, direction: Direction) -> Square? {
  (column, row) = (@column + direction.dx, @row + direction.dy)
  if 0 <= column < columns and 0 <= row < rows { Square { column, row } } else { none }
}

// How many steps it takes to get from one square to the other, where a diagonal counts as one.
pub fn Square.distance(self, other: Square) -> Int {
  max((other.column - @column).abs(), (other.row - @row).abs())
}

// Whether something that's thrown that way from this square would fly over `other`.
pub fn Square.has_on_line(self, direction: Direction, other: Square) -> Bool {
  claim result == any steps in 1..columns {
    other.column == @column + steps * direction.dx and other.row == @row + steps * direction.dy
  }

  steps = @distance(other)
  steps > 0
    and other.column - @column == steps * direction.dx
    and other.row - @row == steps * direction.dy
}

// Whether `other` is in front of someone here who looks that way, or else level with him.
pub fn Square.has_in_front(self, look: Direction, other: Square) -> Bool {
  (other.column - @column) * look.dx + (other.row - @row) * look.dy >= 0
}

// Whether this square's center is exactly on the straight line between two others, at any angle.
pub fn Square.is_between(self, one: Square, other: Square) -> Bool {
  (ax, ay) = (one.column - @column, one.row - @row)
  (bx, by) = (other.column - @column, other.row - @row)
  ax * by == ay * bx and ax * bx + ay * by < 0
}
