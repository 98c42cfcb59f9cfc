// The half court: its squares, and the eight directions in which to look, step and throw.
// Row 0 is under the hoop, which is at the top of the screen.

must only panic explicitly

pub const columns = 9
pub const rows = 7

// There's no such thing as a Square that's off the court.
pub data Square { column: Int, row: Int } where 0 <= column < columns and 0 <= row < rows

// These go clockwise, an eighth of a turn apart.
pub table Direction | dx: Int | dy: Int | label: Str   | arrow: Str {
  right             | 1       | 0       | "right"      | "→"
  down_right        | 1       | 1       | "down-right" | "↘"
  down              | 0       | 1       | "down"       | "↓"
  down_left         | -1      | 1       | "down-left"  | "↙"
  left              | -1      | 0       | "left"       | "←"
  up_left           | -1      | -1      | "up-left"    | "↖"
  up                | 0       | -1      | "up"         | "↑"
  up_right          | 1       | -1      | "up-right"   | "↗"
}

pub fn Direction.opposite(self) -> Direction {
  claim result.dx == -@dx and result.dy == -@dy

  Direction.all[(Int(self) + 4) % 8]
}

// The next square that way, or none at the edge of the court.
pub fn Square.neighbor(self, direction: Direction) -> Square? {
  (column, row) = (@column + direction.dx, @row + direction.dy)
  if 0 <= column < columns and 0 <= row < rows { Square { column, row } } else { none }
}

// Squares are read by row from the hoop, and from the left within a row.
pub fn Square.comes_before(self, other: Square) -> Bool {
  @row < other.row or (@row == other.row and @column < other.column)
}

// How many steps it takes to get from one square to the other, where a diagonal counts as one.
pub fn Square.distance(self, other: Square) -> Int {
  spec across = (other.column - @column).abs()
  spec down = (other.row - @row).abs()
  claim result >= across and result >= down and (result == across or result == down)

  max((other.column - @column).abs(), (other.row - @row).abs())
}

// Whether something that's thrown that way from this square would fly over `other`.
pub fn Square.has_on_line(self, direction: Direction, other: Square) -> Bool {
  claim result == any steps in 1..columns {
    other.column == @column + steps * direction.dx and other.row == @row + steps * direction.dy
  }

  steps = @distance(other)
  steps > 0
    and other.column - @column == steps * direction.dx
    and other.row - @row == steps * direction.dy
}

// Whether `other` is in front of someone here who looks that way, or else level with him.
pub fn Square.has_in_front(self, look: Direction, other: Square) -> Bool {
  claim result == not is_behind(other, self, look)

  (other.column - @column) * look.dx + (other.row - @row) * look.dy >= 0
}

// Whether this square's center is exactly on the straight line between two others, at any angle.
pub fn Square.is_between(self, one: Square, other: Square) -> Bool {
  claim result == is_part_way(self, one, other)

  (ax, ay) = (one.column - @column, one.row - @row)
  (bx, by) = (other.column - @column, other.row - @row)
  proof products_find_fractions(ax, ay, bx, by)
  ax * by == ay * bx and ax * bx + ay * by < 0
}

// The rest of this file states the geometry of sight for the prover, and is never run.

// Whether a square is behind the head of someone who looks that way from `eye`. Each look is
// spelled out, so that this doesn't share a slip in the table of directions.
pub spec fn is_behind(square: Square, eye: Square, look: Direction) -> Bool {
  match look {
    :right => square.column < eye.column
    :left => square.column > eye.column
    :down => square.row < eye.row
    :up => square.row > eye.row
    :down_right => square.column + square.row < eye.column + eye.row
    :up_left => square.column + square.row > eye.column + eye.row
    :up_right => square.column - square.row < eye.column - eye.row
    :down_left => square.column - square.row > eye.column - eye.row
  }
}

// Whether going some fraction of the way from `from` to `to` ends exactly on this square's center.
pub spec fn is_part_way(square: Square, from: Square, to: Square) -> Bool {
  (x, y) = (square.column - from.column, square.row - from.row)
  from != to and is_fraction_of(x, y, to.column - from.column, to.row - from.row)
}

spec fn is_fraction_of(x: Int, y: Int, whole_x: Int, whole_y: Int) -> Bool {
  any parts in 2..columns {
    any part in 1..parts {
      scales(whole_x, x, part, parts) and scales(whole_y, y, part, parts)
    }
  }
}

spec fn scales(whole: Int, piece: Int, part: Int, parts: Int) -> Bool {
  piece * parts == whole * part
}

// The products in `is_between` find just those squares. The fraction is a ratio of two distances.
proof fn products_find_fractions(ax: Int, ay: Int, bx: Int, by: Int) {
  require ax.abs() < columns and bx.abs() < columns and (bx - ax).abs() < columns
  require ay.abs() < rows and by.abs() < rows and (by - ay).abs() < rows

  spec is_found = ax * by == ay * bx and ax * bx + ay * by < 0
  claim is_found == ((ax != bx or ay != by) and is_fraction_of(-ax, -ay, bx - ax, by - ay))

  if is_found {
    (part, parts) = (max(ax.abs(), ay.abs()), max((bx - ax).abs(), (by - ay).abs()))
    prove ax * bx <= 0 and ay * by <= 0
    prove 1 <= part < parts
    prove scales(bx - ax, -ax, part, parts) and scales(by - ay, -ay, part, parts)
  }
}
