// A frozen moment of a play, what a glance does to it, and where a pass goes.
import ./court { Direction, Square, is_behind, is_part_way }

must only panic explicitly

pub type Role = teammate | shooter | defender

// A rookie follows every glance that he sees, and a veteran goes against it. A sophomore follows
// one, and is a veteran from then on.
pub type Habit = rookie | sophomore | veteran

pub data Player { role: Role, habit: Habit, square: Square }

// A player keeps his place in the list for the whole play, so his index says who he is.
pub type Position { pub readonly players: List<Player>, pub readonly passer: Int }
  // No two players share a square.
  claim every i in 0..@players.size {
    every j in 0..@players.size { i == j or @players[i].square != @players[j].square }
  }
  // One of our own players has the ball.
  claim 0 <= @passer < @players.size and @players[@passer].role != :defender

// This is none if two players share a square, or the passer isn't one of ours.
pub fn Position.of(players: [Player], passer: Int) -> Position? {
  claim if result is some(made) { made.players == players and made.passer == passer }

  if not 0 <= passer < players.size or players[passer].role == :defender { return none }
  for i in 0..players.size {
    for j in 0..i {
      if players[i].square == players[j].square { return none }
    }
  }

  Position { players, passer }
}

pub fn Position.ball(self) -> Square { @players[@passer].square }

// The same moment, once everyone on both sides has seen the trick.
pub fn Position.with_veterans(self) -> Position {
  claim is_seasoned(result, self)

  Position {
    players: @players.map(player => Player { ..player, habit: :veteran }),
    passer: @passer,
  }
}

// Whether `again` has the squares, the roles and the ball of `first`, and none but veterans.
pub spec fn is_seasoned(again: Position, first: Position) -> Bool {
  again.passer == first.passer
    and again.players.size == first.players.size
    and every who in 0..first.players.size {
      (before, after) = (first.players[who], again.players[who])
      after.square == before.square and after.role == before.role and after.habit == :veteran
    }
}

// Whether another player stands between this square and the passer.
pub fn Position.is_screened(self, square: Square) -> Bool {
  @players.any(player => player.square.is_between(@ball(), square))
}

// Whether the passer's face can be seen from this square while he looks that way.
pub fn Position.shows_face(self, look: Direction, square: Square) -> Bool {
  claim result == can_see(self, look, square)

  // Nobody misses a glance from the next square, or sees one from straight behind the head.
  claim if @ball().neighbor(look) == square { result }
  claim if @ball().has_on_line(look.opposite(), square) { not result }

  square != @ball() and @ball().has_in_front(look, square) and not @is_screened(square)
}

// The way that a player tries to step. All that it's told is his habit and the glance that he saw,
// if he saw one, so it can't depend on anything else.
pub fn reaction(habit: Habit, seen: Direction?) -> Direction? {
  look = try seen
  if habit == :veteran { look.opposite() } else { look }
}

pub fn Position.reaction_of(self, player: Player, look: Direction) -> Direction? {
  reaction(player.habit, if @shows_face(look, player.square) { look } else { none })
}

// The square that a player tries to step to, if he reacts and there's court there.
fn Position.target_of(self, player: Player, look: Direction) -> Square? {
  player.square.neighbor(try @reaction_of(player, look))
}

// Everyone steps at once. So a player stays put if someone is standing on the square that he wants,
// or if someone else wants it too, and it never matters who comes first in the list.
fn Position.landing(self, targets: [Square?], who: Int) -> Square {
  proved require 0 <= who < @players.size and targets.size == @players.size

  here = @players[who].square
  target = targets[who] else return here
  for other in 0..@players.size {
    if @players[other].square == target { return here }
    if other != who and targets[other] == target { return here }
  }

  target
}

fn Position.habit_after(self, player: Player, look: Direction) -> Habit {
  has_learned = player.habit == :sophomore and @shows_face(look, player.square)
  if has_learned { :veteran } else { player.habit }
}

// Where everyone stands once the passer has looked that way.
pub fn Position.after_glance(self, look: Direction) -> Position {
  claim result.passer == @passer and result.ball() == @ball()
  claim result.players.size == @players.size
  claim every who in 0..@players.size { follows_rules(self, look, who, result.players[who]) }

  // Nobody jumps, changes sides, or is affected by a glance that he couldn't see.
  claim every who in 0..@players.size {
    (before, after) = (@players[who], result.players[who])
    before.square.distance(after.square) <= 1
      and before.role == after.role
      and (can_see(self, look, before.square) or after == before)
  }

  targets = @players.map(player => @target_of(player, look))
  players = List.filled_by(@players.size, who => Player {
    role: @players[who].role,
    habit: @habit_after(@players[who], look),
    square: @landing(targets, who),
  })

  Position { players, passer: @passer }
}

// Who takes a pass that's thrown that way, on either team. It's none if the ball goes out.
pub fn Position.first_on_line(self, throw: Direction) -> Int? {
  spec ball = @ball()
  claim (result is none) == every player in @players { not ball.has_on_line(throw, player.square) }
  claim if result is some(who) {
    0 <= who < @players.size and ball.has_on_line(throw, @players[who].square)
  }

  claim if result is some(who) {
    every player in @players {
      if ball.has_on_line(throw, player.square) {
        ball.distance(@players[who].square) <= ball.distance(player.square)
      }
    }
  }

  var first: Int? = none
  for who, player in @players {
    if not @ball().has_on_line(throw, player.square) { continue }
    is_nearer = first is not some(nearest)
      or @ball().distance(player.square) < @ball().distance(@players[nearest].square)
    if is_nearer { first = who }
  }

  first
}

// The same position with the ball in someone else's hands, or none if he's a defender.
pub fn Position.caught_by(self, who: Int) -> Position? {
  require 0 <= who < @players.size

  if @players[who].role == :defender { return none }
  Position { players: @players, passer: who }
}

// A defender guards the eight squares around him.
pub fn Player.guards(self, square: Square) -> Bool {
  @role == :defender and @square.distance(square) <= 1
}

pub fn Position.is_open(self, square: Square) -> Bool {
  not @players.any(player => player.guards(square))
}

// The goal of every play is to leave the shooter open with the ball.
pub fn Position.is_won(self) -> Bool {
  spec holder = @players[@passer]
  claim result
    == (holder.role == :shooter and every other in @players {
      other.role != :defender
        or (other.square.column - holder.square.column).abs() >= 2
        or (other.square.row - holder.square.row).abs() >= 2
    })

  @players[@passer].role == :shooter and @is_open(@ball())
}

// The rest of this file states the rule of the glance for the prover, and is never run.

spec fn can_see(position: Position, look: Direction, square: Square) -> Bool {
  face = position.players[position.passer].square
  square != face
    and not is_behind(square, face, look)
    and every other in position.players { not is_part_way(other.square, face, square) }
}

// The column and row that a player wants, which may be off the court.
spec fn wish(position: Position, look: Direction, who: Int) -> (Int, Int) {
  player = position.players[who]
  way = if not can_see(position, look, player.square) {
    0
  } else if player.habit == :veteran {
    -1
  } else {
    1
  }

  (player.square.column + way * look.dx, player.square.row + way * look.dy)
}

spec fn has_room(position: Position, look: Direction, who: Int) -> Bool {
  (column, row) = wish(position, look, who)
  0 <= column < court.columns
    and 0 <= row < court.rows
    and every other in 0..position.players.size {
      square = position.players[other].square
      (square.column, square.row) != (column, row)
        and (other == who or wish(position, look, other) != (column, row))
    }
}

spec fn follows_rules(position: Position, look: Direction, who: Int, after: Player) -> Bool {
  before = position.players[who]
  has_stepped_right = if has_room(position, look, who) {
    (after.square.column, after.square.row) == wish(position, look, who)
  } else {
    after.square == before.square
  }

  has_learned = before.habit == :sophomore and can_see(position, look, before.square)
  has_stepped_right and after.habit == if has_learned { Habit.veteran } else { before.habit }
}
