// Turns a place on the court into a direction from the passer.
import math { tau }
import ./court { Direction, Square }
import ./point { Point, cell, center_of }

pub fn square_at(point: Point) -> Square? {
  column = try (point.x / cell).floor().to_int()
  row = try (point.y / cell).floor().to_int()
  if 0 <= column < court.columns and 0 <= row < court.rows { Square { column, row } } else { none }
}

// This is none on the passer's own square.
pub fn direction_at(passer: Square, point: Point) -> Direction? {
  // Every part of a square that's on a line means that line, though a corner of one that's next to
  // the passer is at a different angle.
  if square_at(point) is some(square) {
    if square == passer { return none }
    if Direction.all.first_where(way => passer.has_on_line(way, square)) is some(way) { return way }
  }

  heading = center_of(passer).heading_to(point)
  eighths = try (heading.y.atan2(heading.x) / tau * 8.0).round().to_int()
  Direction.all[eighths.floor_mod(8)]
}

const middle = Square { column: 4, row: 3 }

expect direction_at(middle, Point { x: 495.0, y: 305.0 }) is none
expect direction_at(middle, Point { x: 502.0, y: 302.0 }) == :right
expect direction_at(middle, Point { x: 150.0, y: 250.0 }) == :left
expect direction_at(middle, Point { x: 150.0, y: 150.0 }) == :up_left
expect direction_at(middle, Point { x: 550.0, y: -80.0 }) == :up
