import ./possession { Possession }

// These were worked out by a separate program, which shares no code with the solver.
test "each play needs the number of passes that it was designed for" {
  pars = chapters.map(chapter => chapter.entries.map(entry => "{entry.play.par()}").join(""))
  expect pars == ["111233", "122234", "223334", "334444"]
}

test "each play's solution scores in a real possession" {
  for entry in entries {
    var possession = Possession(entry.play.start)
    for move in entry.play.solution { expect possession.make(move) }
    expect possession.status() == :scored
  }
}

test "each play has one shooter, and its own name, under which its stars are saved" {
  for entry in entries {
    expect entry.play.start.players.count(player => player.role == :shooter) == 1
    expect entries.count(other => other.name == entry.name) == 1
  }
}

// A link names a play by its number, and a saved record by its name. So add new plays at the end.
test "each play keeps its number and its name" {
  expect entries[..24].map(entry => entry.name) == [
    "Look Left, Pass Right",
    "Friendly Fire",
    "Behind the Screen",
    "Swing It",
    "Around the Horn",
    "Give It Back",
    "Seen It All",
    "Reverse Psychology",
    "Collision Course",
    "The Extra Defender",
    "Return to Sender",
    "Milk the Clock",
    "Quick Study",
    "Fool Me Twice",
    "Two-Man Game",
    "Blind Side",
    "Corner to Corner",
    "Second Helping",
    "Game One",
    "Weak Side",
    "Hot Potato",
    "Elevator Doors",
    "Beautiful Game",
    "Game Seven",
  ]
}
