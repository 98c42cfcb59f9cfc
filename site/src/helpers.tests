// What the tests of the rules share.
import random
import ./court { Square }
import ./diagram
import ./drawing { Drawing }
import ./playbook
import ./position { Habit, Player, Position }

pub fn from_diagram(text: Str) -> Position {
  diagram.parse(text) else panic("the diagram has a mistake")
}

// Compares a position with a diagram, in which the players may be numbered differently.
pub fn looks_like(position: Position, diagram_text: Str) -> Bool {
  expected = from_diagram(diagram_text)
  position.ball() == expected.ball()
    and position.players.size == expected.players.size
    and position.players.all(player => expected.players.has(player))
}

// A generated Position seldom has many players, so tests generate these instead.
pub data Seed { number: u32 }

// Five on five in a corner of the court, where players often block and screen each other.
pub fn crowded(seed: Seed) -> Position {
  var rng = random.new(seed.number)
  var players = List<Player>()
  for who, spot in rng.sample(List.filled_by(30, i => i), 10) {
    players.push(Player {
      role: if who < 4 { :teammate } else if who == 4 { :shooter } else { :defender },
      habit: Habit.all[rng.below(3)],
      square: Square { column: spot % 6, row: spot / 6 },
    })
  }

  Position.of(players, 0) else panic("the squares all differ")
}

// The square that's called, say, "H3".
pub fn square_named(name: Str) -> Square {
  Square { column: Int(name[0] - 'A'), row: Int(name[1] - '1') }
}

pub fn copy_of_play(number: Int) -> Drawing {
  Drawing.copy_of(playbook.entries[number - 1].play.start) else panic("a set play can be drawn")
}
