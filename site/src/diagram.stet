// Reads a position from a diagram, in which each word is a square, and each line is a row.
//
//     ..  ..  Sr      The first letter is B for the teammate with the ball, O for another
//     ..  Xv  ..      teammate, S for the shooter or X for a defender. The second is his habit:
//     Br  ..  Os      r for a rookie, s for a sophomore or v for a veteran.
//
// A diagram that's smaller than the court fills its top left corner.
import ./court { Square }
import ./position { Habit, Player, Position, Role }

table role_of(letter: u8) -> Role? {
  'B' or 'O' => :teammate
  'S'        => :shooter
  'X'        => :defender
  else       => none
}

table habit_of(letter: u8) -> Habit? {
  'r'  => :rookie
  's'  => :sophomore
  'v'  => :veteran
  else => none
}

// The players are numbered in reading order. This is none if the diagram has a mistake.
pub fn parse(diagram: Str) -> Position? {
  var players = List<Player>(), passers = List<Int>()
  for row, line in diagram.lines() {
    for column, word in line.words().list() {
      if word == ".." { continue }
      if word.size != 2 or column >= court.columns or row >= court.rows { return none }
      if word[0] == 'B' { passers.push(players.size) }
      square = Square { column, row }
      players.push(Player { role: try role_of(word[0]), habit: try habit_of(word[1]), square })
    }
  }

  [passer] = passers else return none
  Position.of(players, passer)
}

expect parse("Br Xv")?.players.size == 2
expect parse("Or Xv") is none
expect parse("Br Br") is none
expect parse("Br Xq") is none
expect parse("Br .. .. .. .. .. .. .. .. Xr") is none
