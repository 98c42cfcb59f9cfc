import ./helpers { from_diagram, looks_like }
import ./pickup
import ./playbook

test "a rematch has the same squares, roles and ball, and none but veterans" {
  again = playbook.entries[23].play.rematch() else panic("play 24 has a rematch")
  expect looks_like(again.start, """
    Xv Ov .. .. .. .. .. .. ..
    .. .. .. .. .. .. .. .. ..
    .. .. .. .. .. .. .. .. ..
    .. Bv Xv .. .. .. .. Xv Ov
    .. .. .. .. .. .. .. .. ..
    .. .. .. .. .. .. Sv Xv ..
    .. .. .. .. .. .. .. Xv Ov
    """)
  expect again.par() == 3
}

test "every set play has a rematch, which has none of its own" {
  for entry in playbook.entries {
    expect entry.play.rematch() is some(again) and again.rematch() is none
  }
}

test "one player who isn't a veteran is enough for a rematch, whichever side he's on" {
  (players, has_rematch) = each(
    ("Bv .. Sv\n..\nXv", false),
    ("Br .. Sv\n..\nXv", true),
    ("Bv .. Ss\n..\nXv", true),
    ("Bv .. Sv\n..\nXr", true),
  )
  play = Play.of(from_diagram(players)) else panic("it can be won")
  expect (play.rematch() is not none) == has_rematch
}

test "there's no rematch that couldn't be won" {
  play = each(pickup.deal(2, :hard), pickup.deal(253, :medium))
  expect play.start.players.any(player => player.habit != :veteran) and play.rematch() is none
}
