import ./helpers { Seed, crowded, copy_of_play, square_named }
import ./playbook
import ./position { Position }
import ./possession { Possession }
import ./court { Direction }
import ./pass { Move }

test "the verdict is the first that applies" {
  (h3, e6, f5, h4) =
    (square_named("H3"), square_named("E6"), square_named("F5"), square_named("H4"))
  var drawing = Drawing()
  expect judge(drawing).text() == "Add a shooter."
  drawing.set_role(h3, :shooter)
  expect judge(drawing).text() == "Give someone the ball."
  drawing.give_ball(h3)
  expect judge(drawing).text() == "The shooter is already open with the ball."
  drawing.set_role(e6, :teammate)
  drawing.give_ball(e6)
  expect judge(drawing).text() == "Par 1, with 3 ways to make it."
  drawing.set_role(f5, :defender)
  expect judge(drawing).text() == "Par 1, with 4 ways to make it."
  drawing.move(f5, h4)
  expect judge(drawing).text() == "There's no way to score in four passes."
  drawing.give_ball(h3)
  expect judge(drawing).text() == "There's no way to score in four passes."
  drawing.set_habit(h4, :sophomore)
  expect judge(drawing).text() == "Par 4, with 12 ways to make it."
}

test "one habit can change the par" {
  (number, square, before, after) = each(
    (24, "G6", "Par 4, with 1 way to make it.", "Par 2, with 4 ways to make it."),
    (7, "G2", "Par 1, with 1 way to make it.", "Par 3, with 1 way to make it."),
  )
  var drawing = copy_of_play(number)
  expect judge(drawing).text() == before
  drawing.set_habit(square_named(square), :veteran)
  expect judge(drawing).text() == after
}

// How many passes each way to score takes, found by making every move in a real possession.
fn lengths_of_ways(possession: Possession) -> List<Size> {
  if possession.status() == :scored { return [possession.passes.size] }
  var lengths = List<Size>()
  for look in Direction.all {
    for throw in Direction.all {
      var next = copy possession
      if Move.of(look, throw) is some(move) and next.make(move) {
        lengths.append(lengths_of_ways(next))
      }
    }
  }

  lengths
}

fn expect_true_verdict(start: Position) {
  verdict = judge(Drawing.copy_of(start) else panic("it can be drawn"))
  lengths = lengths_of_ways(Possession(start))
  match lengths.min() {
    none => expect verdict == :no_way
    some(0) => expect verdict == :already_open
    some(par) => {
      :playable(drawn, ways) = verdict else panic("it can be won")
      expect drawn.play.par() == par and ways == lengths.count(it => it == par)
    }
  }
}

test "the verdict on each set play agrees with trying every move" {
  expect_true_verdict(playbook.entries[each(0..playbook.entries.size)].play.start)
}

// With only two of ours there are few enough moves to try, and often no way to score.
test "the verdict on two against five agrees with trying every move" (seed: Seed) {
  players = crowded(seed).players[3..]
  expect_true_verdict(Position.of(players, each(0, 1)) else panic("the first two are ours"))
}
