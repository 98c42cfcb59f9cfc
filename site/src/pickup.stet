// Deals fresh five-on-five plays. The dealing only proposes, and `Play.of` decides.
import random { Rng }
import ./court { Direction, Square }
import ./play { Play }
import ./position { Habit, Player, Position, Role }

pub table Level | par: Int | label: Str {
  easy          | 2        | "Easy"
  medium        | 3        | "Medium"
  hard          | 4        | "Hard"
}

const team_size = 5

// A seed and a level always give the same play, so that a link to it can be shared. Draw only with
// `below`: `random` promises to keep its results from release to release, but not those of
// `choice`.
pub fn deal(seed: u32, level: Level) -> Play {
  claim result.par() == level.par

  var rng = random.stream(seed, level.par)
  loop {
    start = propose(edit rng) else continue
    play = Play.of(start) else continue
    if play.par() == level.par { return play }
  }
}

// Spreads our players out, and puts a defender beside each, as man-to-man defense would.
fn propose(edit rng: Rng) -> Position? {
  var players = List<Player>()
  while players.size < team_size {
    square = Square { column: rng.below(court.columns), row: rng.below(court.rows) }
    if players.any(other => other.square.distance(square) < 2) { continue }
    role: Role = if players.size == 1 { :shooter } else { :teammate }
    players.push(Player { role, habit: any_habit(edit rng), square })
  }

  for who in 0..team_size {
    beside = Direction.all.filter_map(direction => players[who].square.neighbor(direction))
    habit = any_habit(edit rng)
    players.push(Player { role: :defender, habit, square: beside[rng.below(beside.size)] })
  }

  Position.of(players, 0)
}

fn any_habit(edit rng: Rng) -> Habit { Habit.all[rng.below(Habit.all.size)] }
