// What the page says about the game.
import ./court { Square }
import ./position { Player }

// Columns are lettered from the left, and rows are numbered from the hoop.
pub fn column_name(column: Int) -> Str { "ABCDEFGHI"[column..column + 1] }

pub fn square_name(square: Square) -> Text { "{column_name(square.column)}{square.row + 1}" }

pub fn describe(player: Player) -> Text {
  "{player.habit.name} {player.role.name} on {square_name(player.square)}"
}
