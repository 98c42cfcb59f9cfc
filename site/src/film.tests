import ./helpers { Seed, crowded, from_diagram }
import ./pass { Move }

fn is_near(one: Point, other: Point) -> Bool {
  (one.x - other.x).abs() < 0.01 and (one.y - other.y).abs() < 0.01
}

test "a pass is filmed from where everyone stood to where the rules put them" (
  seed: Seed,
  move: Move,
) {
  pass = Pass(crowded(seed), move)
  (first, thrown) = (passing(pass, 0.0), passing(pass, throw_begins))
  for who, player in pass.stepped.players {
    expect is_near(first.actors[who].at, center_of(pass.before.players[who].square))
    expect is_near(thrown.actors[who].at, center_of(player.square))
    expect thrown.actors[who].player == player
  }

  expect is_near(thrown.ball, first.ball)
  if pass.taker is some(who) {
    expect is_near(passing(pass, 1.0).ball, hands_of(thrown.actors[who].at))
  }
}

test "a pass that nobody takes ends just over the edge" {
  pass = Pass(from_diagram(".. ..\n.. Br"), Move { look: :up, throw: :right })
  expect is_near(passing(pass, 1.0).ball, Point { x: 912.0, y: 150.0 })
}

test "the shot goes through the hoop" {
  expect is_near(shooting(from_diagram(".. ..\n.. Br"), swish_begins).ball, hoop)
}
