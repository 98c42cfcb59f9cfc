import codec
import sha256
import ./helpers { looks_like }
import ./possession { Possession }

test "a dealt play is five on five, and its solution scores in a real possession" {
  level = each(Level.easy, Level.medium, Level.hard)
  play = deal(each(0, 1, 77, 4294967295), level)
  players = play.start.players
  expect players.size == 10 and players.count(player => player.role == :defender) == 5
  expect players.count(player => player.role == :shooter) == 1

  var possession = Possession(play.start)
  for move in play.solution { expect possession.make(move) }
  expect possession.status() == :scored and possession.passes.size == level.par
}

test "the dealer finds a five-on-five play for any seed" (seed: u32, level: Level) {
  players = deal(seed, level).start.players
  expect Role.all.map(role => players.count(player => player.role == role)) == [4, 1, 5]
}

expect deal(5, :easy) != deal(6, :easy)

// People have shared links to the plays below. If one of these tests fails, those links now open
// other plays, so mend the code and keep the test. A new dealer needs a new kind of address.

test "hard-42 deals the play that it always has" {
  expect looks_like(deal(42, :hard).start, """
    .. .. .. .. .. .. .. .. Bs
    .. .. Xv .. .. .. .. .. Xs
    Ov Xr Ov .. .. .. Ov .. Xs
    .. .. .. .. .. Xr .. .. Sv
    """)
}

// The first fifty seeds, the last that the page picks, and the last that an address can name.
const pinned_seeds: List<u32> = List.filled_by(50, i => u32(i)) + [99999, 4294967295]

fn fingerprint(level: Level) -> Text {
  var hash = sha256.Sha256()
  for seed in pinned_seeds {
    start = deal(seed, level).start
    hash.add("ball {start.ball().column} {start.ball().row}\n")
    for player in start.players.sorted_by(it => (it.square.row, it.square.column)) {
      hash.add(
        "{player.role.name} {player.habit.name} {player.square.column} {player.square.row}\n"
      )
    }
  }

  codec.hex(hash.digest()[..8])
}

test "each level deals the plays that it always has" {
  (level, expected) = each(
    (Level.easy, "d3c51dc6a6034f1e"),
    (Level.medium, "fd9829524054eb5b"),
    (Level.hard, "bc793eaa79e77f73"),
  )
  expect fingerprint(level) == expected
}
