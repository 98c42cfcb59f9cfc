// What the page says about the game.
import ./court { Square }
import ./pass { Pass }
import ./position { Player }

// Columns are lettered from the left, and rows are numbered from the hoop.
pub fn column_name(column: Int) -> Str { "ABCDEFGHI"[column..column + 1] }

pub fn square_name(square: Square) -> Text { "{column_name(square.column)}{square.row + 1}" }

pub fn describe(player: Player) -> Text {
  "{player.habit.name} {player.role.name} on {square_name(player.square)}"
}

pub fn describe_drawn(player: Player, ball: Square?) -> Text {
  if ball == player.square { "{describe(player)} with the ball" } else { describe(player) }
}

// A line of the play-by-play.
pub fn outcome(pass: Pass) -> Text {
  taker = pass.stepped.players[pass.taker else return "Out of bounds"]
  square = square_name(taker.square)
  match taker.role {
    :defender => "Stolen on {square}"
    :teammate => "Caught on {square}"
    :shooter if pass.stepped.is_open(taker.square) => "Shooter open on {square}"
    :shooter => "Shooter guarded on {square}"
  }
}

// Says why a pass was lost, so that the next try can be better.
pub fn explain_turnover(pass: Pass) -> Text {
  was_first = pass.before.first_on_line(pass.move.throw)
  if pass.taker is some(who) {
    thief = pass.before.players[who]
    was_in_lane = pass.before.ball().has_on_line(pass.move.throw, thief.square)
    how = if was_in_lane { "was still in the lane" } else { "stepped into the lane" }
    return "The {thief.habit.name} {how}."
  }

  if was_first is some(who) and pass.before.players[who].role != :defender {
    "Your own {pass.before.players[who].role.name} saw the glance, and left the lane."
  } else {
    "Nobody was on that line."
  }
}
