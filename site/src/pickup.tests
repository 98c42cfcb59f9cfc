import ./possession { Possession }

test "a dealt play is five on five, and its solution scores in a real possession" {
  level = each(Level.easy, Level.medium, Level.hard)
  play = deal(each(0, 1, 77, 4294967295), level)
  players = play.start.players
  expect players.size == 10 and players.count(player => player.role == :defender) == 5
  expect players.count(player => player.role == :shooter) == 1

  var possession = Possession(play.start)
  for move in play.solution { expect possession.make(move) }
  expect possession.status() == :scored and possession.passes.size == level.par
}

expect deal(5, :easy) != deal(6, :easy)
