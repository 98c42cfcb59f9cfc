// Places in the picture. The court's top left corner is the origin, and a square is 100 across.
import ./court { Direction, Square }

pub const cell = 100.0

pub data Point { x: F64 = 0.0, y: F64 = 0.0 }

pub const hoop = Point { x: 450.0, y: -42.0 }

pub fn center_of(square: Square) -> Point {
  Point { x: (F64(square.column) + 0.5) * cell, y: (F64(square.row) + 0.5) * cell }
}

// An arrow of length 1.
pub fn heading_of(direction: Direction) -> Point {
  Point {}.heading_to(Point { x: F64(direction.dx), y: F64(direction.dy) })
}

// An arrow of length 1, or of no length if the points are the same.
pub fn Point.heading_to(self, other: Point) -> Point {
  (dx, dy) = (other.x - @x, other.y - @y)
  length = (dx * dx + dy * dy).sqrt()
  if length < 0.001 { Point {} } else { Point { x: dx / length, y: dy / length } }
}

pub fn Point.moved(self, heading: Point, distance: F64) -> Point {
  Point { x: @x + heading.x * distance, y: @y + heading.y * distance }
}

pub fn Point.toward(self, other: Point, fraction: F64) -> Point {
  Point { x: @x + (other.x - @x) * fraction, y: @y + (other.y - @y) * fraction }
}

// As a path or a transform writes it.
pub fn Point.text(self) -> Text { "{@x.to_fixed(1)} {@y.to_fixed(1)}" }
