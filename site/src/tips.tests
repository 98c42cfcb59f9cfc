// Each set play's tip promises something about it. This finds every way to score, by making
// every move in a real possession, and holds the tip to all of them.
import ./court { Direction, Square }
import ./pass { Move, Pass }
import ./playbook
import ./position { Player }
import ./possession { Possession }

test "each tip is true of every way to score" {
  entry = playbook.entries[each(0..playbook.entries.size)]
  ways = ways_to_score(Possession(entry.play.start))
  expect not ways.is_empty()
  for way in ways { expect is_true_of(entry.tip, way.passes, ways) }
}

fn ways_to_score(possession: Possession) -> List<Possession> {
  if possession.status() == :scored { return [possession] }
  var ways = List<Possession>()
  for look in Direction.all {
    for throw in Direction.all {
      var next = copy possession
      if Move.of(look, throw) is some(move) and next.make(move) { ways.append(ways_to_score(next)) }
    }
  }

  ways
}

// A tip is matched by its words, so one that's added or reworded fails until it's checked here.
fn is_true_of(tip: Str, passes: [Pass], ways: [Possession]) -> Bool {
  (first, last) = (passes[0], passes[passes.size - 1])
  players = first.before.players
  shooter = players.find_where(player => player.role == :shooter) else panic("there's a shooter")
  holders = [first.before.passer] + passes.filter_map(pass => pass.taker)
  (ours, touching) = (players.count(player => player.role != :defender), Set.of(holders).size)
  steps = passes.flat_map(steps_of)
  shooter_step = steps_of(last)[shooter]

  // A tip that speaks of par, teaches a rule or suggests a way needn't be true of a longer way.
  is_over_par = ways.any(way => way.passes.size < passes.size)

  match tip {
    "A defender is in the lane. Look up-left to draw him out of it, then throw up-right to the shooter with the star." =>
      first.before.first_on_line(:up_right) is some(who)
        and players[who].role == :defender
        and ways.any(way => way.moves() == [Move { look: :up_left, throw: :up_right }])
    "Your shooter will follow your eyes too. Throw to where he's going to be." =>
      shooter_step.has_followed()
        and not last.before.ball().has_on_line(last.move.throw, shooter_step.player.square)
    "A player who's hidden behind another sees nothing, so he stays where he is." =>
      steps.any(step => step.is_hidden and step.has_stayed())
    "One pass won't do it. Find a teammate with a better angle." =>
      passes.size > 1 and holders[1] != shooter
    "To make par, everybody has to touch the ball." => is_over_par or touching == ours
    "The shooter may catch the ball while he's guarded, and pass it on." =>
      holders[..passes.size].has(shooter)
    "The graybeards are veterans. They remember the last trick, and step away from your glance." =>
      steps.any(step => step.player.habit == :veteran and step.has_gone_against())
    "To send a veteran one way, look the other." =>
      steps.any(step => step.player.habit == :veteran and step.has_gone_against())
    "When two players go for the same square, neither of them gets it." =>
      is_over_par or passes.any(has_collision)
    "Nobody steps off the court, so the edge can hold a player still." => is_over_par
      or steps.any(step => step.way is some(way) and step.player.square.neighbor(way) is none)
    "Give the ball up, and take it back once the others have moved." =>
      last.before.passer == holders[0] and last.before.players != players
    "You'll need all four passes." => passes.size == 4
    "A sophomore wears a green headband. He follows one glance, and then he's a veteran." =>
      steps.any(step => step.player.habit == :sophomore and step.has_followed())
    "Keep track of who has already been fooled." =>
      steps.any(step => players[step.who].habit == :sophomore and step.has_gone_against())
    "It only takes two of you, back and forth." => touching == 2 and passes.size > 1
    "Finish with a glance that your own shooter can't see." =>
      is_over_par or shooter_step.way is none
    "Send the ball the long way around." =>
      passes.sum(flight) >= 2 * first.before.ball().distance(players[shooter].square)
    "The shooter touches it first, and last." => holders[1] == shooter and passes.size > 1
    "Five on five. Start by asking who can be reached at all." => ours == 5 and players.size == 10
    "Work the ball across the floor, away from the crowd." =>
      first.before.ball().column < 4 and shooter_step.landing.column > 4
    "Let the shooter touch it early, and then take it back." =>
      holders[1] == shooter and holders[2] == holders[0]
    "On the last pass, keep the shooter hidden behind somebody." => shooter_step.is_hidden
    "All five of you touch the ball." => ours == 5 and touching == 5
    "Four passes, and just one way through." => passes.size == 4 and ways.size == 1
    else => panic("a tip has no check")
  }
}

// What one glance did to one player. `way` is the way that he tried to go, if he saw it.
data Step {
  who: Int,
  player: Player,
  look: Direction,
  way: Direction?,
  landing: Square,
  is_hidden: Bool,
}

fn steps_of(pass: Pass) -> List<Step> {
  (before, look) = (pass.before, pass.move.look)
  List.filled_by(before.players.size, who => {
    player = before.players[who]
    Step {
      who,
      player,
      look,
      way: before.reaction_of(player, look),
      landing: pass.stepped.players[who].square,
      is_hidden: before.ball().has_in_front(look, player.square)
        and before.is_screened(player.square),
    }
  })
}

fn Step.has_stayed(self) -> Bool { @landing == @player.square }

fn Step.has_followed(self) -> Bool { @player.square.neighbor(@look) == @landing }

fn Step.has_gone_against(self) -> Bool { @player.square.neighbor(@look.opposite()) == @landing }

// Whether two players went for the same empty square.
fn has_collision(pass: Pass) -> Bool {
  wanted = steps_of(pass).filter_map(step => step.player.square.neighbor(try step.way))
  wanted.any(square => {
    wanted.count(other => other == square) > 1
      and pass.before.players.all(player => player.square != square)
  })
}

fn flight(pass: Pass) -> Int {
  pass.before.ball().distance(pass.stepped.players[pass.taker else panic("it was caught")].square)
}
