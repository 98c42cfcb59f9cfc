// How a drawing is spelled in a link, as in "own-H3sr-F5dr-E6tr-E6". Each player has his square,
// his role and his habit, and the ball's square comes last.
import ./court { Square }
import ./drawing { Drawing }
import ./position { Habit, Player, Role }

must only panic explicitly

type Letter = u8 where it < 128

table role_letter(role: Role) -> Letter {
  :shooter  => 's'
  :teammate => 't'
  :defender => 'd'
}

table habit_letter(habit: Habit) -> Letter {
  :rookie    => 'r'
  :sophomore => 's'
  :veteran   => 'v'
}

pub fn spell(drawing: Drawing) -> Text {
  require drawing.ball is not none
  claim spells(result, drawing)

  var text = "own-"
  for player in drawing.players {
    add_square(edit text, player.square)
    text.push(role_letter(player.role))
    text.push(habit_letter(player.habit))
    text.push('-')
  }

  if drawing.ball is some(square) { add_square(edit text, square) }
  text
}

fn add_square(edit text: Text, square: Square) {
  text.push('A' + u8(square.column))
  text.push('1' + u8(square.row))
}

// This is none unless the text is exactly the spelling of a drawing.
pub fn parse(text: Str) -> Drawing? {
  claim if result is some(drawing) { spells(text, drawing) }
  claim every drawing: Drawing {
    if spells(text, drawing) { result == drawing }
  }

  if not text.starts_with("own-") or text.size % 5 != 1 { return none }
  var players = List<Player>()
  for i in 0..(text.size - 6) / 5 { players.push(try player_at(text, 4 + 5 * i)) }

  Drawing.of(players, try square_at(text, text.size - 2))
}

fn player_at(text: Str, at: Size) -> Player? {
  proved require at + 5 <= text.size

  if text[at + 4] != '-' { return none }
  Player {
    role: try Role.all.first_where(role => role_letter(role) == text[at + 2]),
    habit: try Habit.all.first_where(habit => habit_letter(habit) == text[at + 3]),
    square: try square_at(text, at),
  }
}

fn square_at(text: Str, at: Size) -> Square? {
  proved require at + 2 <= text.size

  (column, row) = (Int(text[at]) - 'A', Int(text[at + 1]) - '1')
  if 0 <= column < court.columns and 0 <= row < court.rows { Square { column, row } } else { none }
}

// The rest of this file states the spelling for the prover, and is never run.

pub spec fn spells(text: [u8], drawing: Drawing) -> Bool {
  text.size == 4 + 5 * drawing.players.size + 2
    and text[..4] == "own-"
    and (every i in 0..drawing.players.size { spells_player(text, 4 + 5 * i, drawing.players[i]) })
    and drawing.ball is some(ball)
    and spells_square(text, text.size - 2, ball)
}

spec fn spells_player(text: [u8], at: Int, player: Player) -> Bool {
  role: u8 = match player.role {
    :shooter => 's'
    :teammate => 't'
    :defender => 'd'
  }

  habit: u8 = match player.habit {
    :rookie => 'r'
    :sophomore => 's'
    :veteran => 'v'
  }

  spells_square(text, at, player.square)
    and text[at + 2] == role
    and text[at + 3] == habit
    and text[at + 4] == '-'
}

spec fn spells_square(text: [u8], at: Int, square: Square) -> Bool {
  text[at] == "ABCDEFGHI"[square.column] and text[at + 1] == "1234567"[square.row]
}

pub proof fn has_one_spelling(drawing: Drawing, one: Str, other: Str) {
  require spells(one, drawing) and spells(other, drawing)
  claim one == other
}

// What's left of a link that's cut short may end in a square, but that's the next player's, where
// none of those before him stands.
pub proof fn is_broken_if_cut_short(text: Str, drawing: Drawing, size: Int, other: Drawing) {
  require spells(text, drawing) and 0 <= size < text.size
  claim not spells(text.bytes[..size], other)
}
