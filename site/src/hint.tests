import test_tabs { css, open_tab, wait }
import ./page_helpers { coach, make_move, play_by_play }
import ./playbook

test "following the advice wins every play in par" {
  for entry in playbook.entries {
    var possession = Possession(entry.play.start)
    for _ in 0..entry.play.par() {
      :make(move) = advise(possession) else panic("the play can be won")
      expect possession.make(move)
    }

    expect possession.status() == :scored
  }
}

test "one hint gives the look, and a second gives the pass" with test_tabs {
  tab = open_tab("/?play=2")
  tab.click("Look left")
  tab.click("Hint")
  expect coach(tab) == "Try looking up. Ask again if you want the pass too."
  expect tab.attribute("Look up", "aria-pressed") == "true"
  tab.click("Hint")
  expect coach(tab) == "Keep looking up, and pass up-right."
  tab.click("Pass up-right")
  wait(2s)
  expect play_by_play(tab) == ["Look ↑ Pass ↗ Shooter open on F3"]
  expect tab.is_disabled("Hint")
}

test "at a dead end, a hint says how far back to go" with test_tabs {
  tab = open_tab("/?play=24")
  make_move(tab, "down-right", "up")
  make_move(tab, "left", "down-right")
  tab.click("Hint")
  expect coach(tab) == "There's no way to score from here. Undo 1 pass."
  make_move(tab, "up", "left")
  tab.click("Hint")
  expect coach(tab) == "There's no way to score from here. Undo 2 passes."
}

test "after a turnover on the first pass, a hint sends you back to the start" with test_tabs {
  tab = open_tab("/?play=1")
  make_move(tab, "left", "up-right")
  tab.click("Hint")
  expect coach(tab) == "There's no way to score from here. Undo 1 pass."
  tab.click("Undo")
  tab.click("Hint")
  expect coach(tab).starts_with("Try looking")
}
