import ./court { Direction }
import ./helpers { from_diagram }

fn status_after(diagram: Str, moves: [(Direction, Direction)]) -> Status {
  var possession = Possession(from_diagram(diagram))
  for (look, throw) in moves {
    if not possession.make(Move { look, throw }) { panic("the possession ended early") }
  }

  possession.status()
}

expect Move.of(:left, :left) is none

test "a defender who stays in the lane steals the pass, and one who's drawn out of it doesn't" {
  lane = "Br .. Xr .. Sr\n.. .. .. .. .."
  expect status_after(lane, [(:left, :right)]) == :stolen
  expect status_after(lane, [(:down, :right)]) == :scored
}

test "a defender who steps into the lane steals the pass" {
  expect status_after(".. .. Xr .. ..\nBr .. Or .. Sr", [(:down_right, :right)]) == :stolen
}

test "a fooled teammate leaves the lane, and the ball goes out" {
  expect status_after("Br .. .. Sr", [(:down, :right)]) == :out_of_bounds
}

test "a teammate in the lane takes a pass that was meant for the shooter" {
  expect status_after(".. Br .. Or .. Sr", [(:left, :right)]) == :live
}

test "a shooter with a defender at his corner isn't open, and can pass on" {
  covered = ".. Br .. Sr ..\n.. .. .. .. Xr"
  expect status_after(covered, [(:left, :right)]) == :live
  expect status_after(covered, [(:left, :right), (:down_right, :left), (:left, :right)]) == :scored
}

test "the fourth pass is the last, and can be taken back" {
  var possession = Possession(from_diagram("Br .. Or"))
  for _ in 0..2 {
    expect possession.make(Move { look: :left, throw: :right })
    expect possession.make(Move { look: :right, throw: :left })
  }

  expect possession.status() == :out_of_time
  expect not possession.make(Move { look: :left, throw: :right })
  possession.rewind_to(3)
  expect possession.status() == :live and possession.passes_left() == 1
}
