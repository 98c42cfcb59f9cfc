import ./helpers { copy_of_play, square_named }
import ./pickup { Level }
import ./playbook
import ./words

fn described(drawing: Drawing) -> List<Text> { drawing.players.map(words.describe) }

test "players are listed by row and then by column, in whatever order they were added" {
  var drawing = Drawing()
  drawing.set_role(square_named("E6"), :teammate)
  drawing.set_role(square_named("H3"), :shooter)
  drawing.set_role(square_named("A6"), :defender)
  drawing.set_habit(square_named("H3"), :veteran)
  expect described(drawing)
    == ["veteran shooter on H3", "rookie defender on A6", "rookie teammate on E6"]
  drawing.give_ball(square_named("E6"))
  drawing.move(square_named("E6"), square_named("I1"))
  expect described(drawing)[0] == "rookie teammate on I1" and drawing.ball == square_named("I1")
}

test "a sixth player on either side is refused, and so is a move to a taken square" {
  var drawing = copy_of_play(24)
  expect drawing.set_role(square_named("E1"), each(Role.all)) fails Refusal.side_is_full
  expect drawing.set_role(square_named("B1"), :defender) fails Refusal.side_is_full
  expect drawing.set_role(square_named("A1"), :shooter) fails Refusal.side_is_full
  expect drawing.move(square_named("A1"), square_named("B1")) fails Refusal.square_is_taken
  expect drawing == copy_of_play(24)
}

test "a full side can still change its shooter" {
  var drawing = copy_of_play(24)
  drawing.set_role(square_named("B4"), :shooter)
  expect described(drawing).filter(it => it.contains("shooter")) == ["veteran shooter on B4"]
  expect described(drawing).has("sophomore teammate on G6") and drawing.ball == square_named("B4")
}

test "nobody has the ball once its holder is removed or made a defender" {
  var drawing = copy_of_play(7)
  holder = square_named("B7")
  expect drawing.ball == holder
  if each(true, false) { drawing.remove(holder) } else { drawing.set_role(holder, :defender) }
  expect drawing.ball is none and drawing.position() is none
  expect drawing.give_ball(square_named("C7")) fails Refusal.not_one_of_ours
}

test "any set play or pickup game can be copied" (seed: u32) {
  for start in playbook.entries.map(it => it.play.start) + [pickup.deal(seed, :easy).start] {
    drawing = Drawing.copy_of(start) else panic("it can be drawn")
    expect drawing.ball == start.ball() and drawing.players.size == start.players.size
    expect start.players.all(player => drawing.player_at(player.square) == player)
  }
}
