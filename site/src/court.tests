fn at(column: Int, row: Int) -> Square { Square { column, row } }

test "there's no square beyond the edge" {
  expect at(0, 3).neighbor(:left) is none
  expect at(8, 3).neighbor(:up_right) is none
  expect at(4, 0).neighbor(:up) is none
  expect at(4, 6).neighbor(:down_left) is none
  expect at(7, 5).neighbor(:down_right) == at(8, 6)
}

test "a line runs one way, and leaves out the square that it starts from" {
  expect at(2, 5).has_on_line(:up_right, at(5, 2))
  expect not at(2, 5).has_on_line(:down_left, at(5, 2))
  expect not at(2, 5).has_on_line(:up_right, at(5, 3))
  expect not at(2, 5).has_on_line(:up_right, at(2, 5))
}

test "someone who's level with a look counts as in front of it" {
  expect at(4, 3).has_in_front(:left, at(1, 0))
  expect at(4, 3).has_in_front(:left, at(4, 6))
  expect not at(4, 3).has_in_front(:left, at(5, 6))
  expect at(4, 3).has_in_front(:up_left, at(6, 1))
  expect not at(4, 3).has_in_front(:up_left, at(6, 2))
}

test "a square is between two others only if it's exactly in line" {
  expect at(2, 2).is_between(at(0, 0), at(3, 3))
  expect at(2, 1).is_between(at(0, 0), at(4, 2))
  expect not at(2, 1).is_between(at(0, 0), at(4, 1))
  expect not at(4, 4).is_between(at(0, 0), at(3, 3))
  expect not at(3, 3).is_between(at(0, 0), at(3, 3))
}
