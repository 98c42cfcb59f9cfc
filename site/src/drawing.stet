// What's on the whiteboard, and the changes that can be made to it. It needn't be a play yet.
import json { Json }
import ./court { Square }
import ./position { Habit, Player, Position, Role }

must only panic explicitly

const side_limit = 5

pub type Drawing { pub readonly players: List<Player>, pub readonly ball: Square? }
  // They're listed by row and then by column, so no two share a square, and two drawings that look
  // alike are equal.
  claim is_in_order(@players)
  // It's five a side at most, with one shooter at most.
  claim @players.count(is_ours) <= 5 and @players.count(is_theirs) <= 5
  claim @players.count(is_shooter) <= 1
  // If anyone has the ball, it's one of ours.
  claim if @ball is some(square) { @players.any(it => it.square == square and is_ours(it)) }

pub Drawing is Json

pub fn is_ours(player: Player) -> Bool { player.role != :defender }
pub fn is_theirs(player: Player) -> Bool { player.role == :defender }
pub fn is_shooter(player: Player) -> Bool { player.role == :shooter }

pub fn is_in_order(players: [Player]) -> Bool {
  claim result == every later in 0..players.size {
    every earlier in 0..later { players[earlier].square.comes_before(players[later].square) }
  }

  for later in 1..players.size {
    if not players[later - 1].square.comes_before(players[later].square) { return false }
  }

  true
}

pub fn Drawing.new() -> Drawing { Drawing { players: [], ball: none } }

// This is none if it would break one of the rules above.
pub fn Drawing.of(players: [Player], ball: Square?) -> Drawing? {
  claim if result is some(made) { made.players == players and made.ball == ball }
  claim every drawing: Drawing {
    if drawing.players == players and drawing.ball == ball { result == drawing }
  }

  if not is_in_order(players) or players.count(is_shooter) > 1 { return none }
  if players.count(is_ours) > side_limit or players.count(is_theirs) > side_limit { return none }
  if ball is some(square) and not players.any(it => it.square == square and is_ours(it)) {
    return none
  }

  Drawing { players, ball }
}

pub fn Drawing.copy_of(position: Position) -> Drawing? {
  claim if result is some(made) {
    is_permutation(made.players, position.players) and made.ball == position.ball()
  }

  players = position.players.sorted_by(player => (player.square.row, player.square.column))
  Drawing.of(players, position.ball())
}

fn Drawing.index_at(self, square: Square) -> Size? {
  @players.find_where(player => player.square == square)
}

pub fn Drawing.player_at(self, square: Square) -> Player? {
  claim every player: Player {
    (result == player) == (@players.has(player) and player.square == square)
  }

  @players[try @index_at(square)]
}

// Where the play would start from, or none if nobody has the ball.
pub fn Drawing.position(self) -> Position? {
  claim (result is none) == (@ball is none)
  claim if result is some(start) { start.players == @players and start.ball() == @ball }

  Position.of(@players, try @index_at(try @ball))
}

pub type Refusal = side_is_full | square_is_taken | nobody_there | not_one_of_ours

// Changes the role of the player on this square, or adds a rookie if there's nobody.
pub fn Drawing.set_role(edit self, square: Square, role: Role) {
  spec side = old @players.count(it => it.square != square and is_ours(it) == (role != :defender))
  claim fails == (side >= 5)
  claim if fails { self == old self }
  claim if succeeds {
    @player_at(square) == Player { role, habit: old @player_at(square)?.habit else :rookie, square }
  }

  // Nobody else changes, except that a new shooter turns the old one into a teammate.
  claim if succeeds {
    every other: Square {
      other == square or @player_at(other) == old @player_at(other).map(it => beside(it, role))
    }
  }

  claim if succeeds {
    @ball == if old @ball == square and role == :defender { none } else { old @ball }
  }

  player = Player { role, habit: @player_at(square)?.habit else :rookie, square }
  others = without(@players, square).map(it => beside(it, role))

  // Making way for him adds nobody to either side, and leaves no other shooter if he's to be that.
  prove others.count(is_ours) == @players.count(it => it.square != square and is_ours(it))
  prove others.count(is_theirs) == @players.count(it => it.square != square and is_theirs(it))
  prove others.count(is_ours) <= 5 and others.count(is_theirs) <= 5
  prove others.count(is_shooter) <= if role == :shooter { 0 } else { 1 }
  side_size = if role == :defender { others.count(is_theirs) } else { others.count(is_ours) }
  if side_size >= side_limit { fail Refusal.side_is_full }

  if role == :defender and @ball == square { @ball = none }
  @players = with_added(others, player)
}

// What a player becomes when another is given this role.
fn beside(player: Player, role: Role) -> Player {
  if role == :shooter and player.role == :shooter {
    Player { ..player, role: :teammate }
  } else {
    player
  }
}

pub fn Drawing.set_habit(edit self, square: Square, habit: Habit) {
  claim fails == (old @player_at(square) is none)
  claim @ball == old @ball
  claim @players
    == old @players.map(it => if it.square == square { Player { ..it, habit } } else { it })

  who = @index_at(square) else fail Refusal.nobody_there
  @players[who].habit = habit
}

pub fn Drawing.give_ball(edit self, square: Square) {
  claim succeeds == (@player_at(square) is some(player) and player.role != :defender)
  claim @players == old @players and @ball == if fails { old @ball } else { some(square) }

  player = @player_at(square) else fail Refusal.nobody_there
  if player.role == :defender { fail Refusal.not_one_of_ours }
  @ball = square
}

pub fn Drawing.move(edit self, from: Square, to: Square) {
  claim succeeds
    == (old @player_at(from) is not none and (to == from or old @player_at(to) is none))
  claim if fails { self == old self }
  claim if succeeds {
    every square: Square {
      @player_at(square)
        == if square == to {
          old @player_at(from).map(it => Player { ..it, square })
        } else if square == from {
          none
        } else {
          old @player_at(square)
        }
    }
  }

  claim if succeeds {
    @ball == if old @ball == from { some(to) } else { old @ball }
  }

  player = @player_at(from) else fail Refusal.nobody_there
  if to != from and @player_at(to) is not none { fail Refusal.square_is_taken }
  players = with_added(without(@players, from), Player { ..player, square: to })
  if @ball == from { @ball = to }
  @players = players
}

pub fn Drawing.remove(edit self, square: Square) {
  claim fails == (old @player_at(square) is none)
  claim @players == old @players.filter(it => it.square != square)
  claim @ball == if old @ball == square { none } else { old @ball }

  if @player_at(square) is none { fail Refusal.nobody_there }
  if @ball == square { @ball = none }
  @players = without(@players, square)
}

fn without(players: [Player], square: Square) -> List<Player> {
  players.filter(it => it.square != square)
}

fn with_added(take players: List<Player>, player: Player) -> List<Player> {
  proved require is_in_order(players) and every other in players { other.square != player.square }
  claim is_in_order(result)
  claim every other: Player {
    result.has(other) == (other == player or (old players).has(other))
  }

  claim result.count(is_ours) == (old players).count(is_ours) + Int(is_ours(player))
  claim result.count(is_theirs) == (old players).count(is_theirs) + Int(is_theirs(player))
  claim result.count(is_shooter) == (old players).count(is_shooter) + Int(is_shooter(player))

  later = players.find_where(it => player.square.comes_before(it.square))
  players.insert(later else players.size, player)
  players
}
