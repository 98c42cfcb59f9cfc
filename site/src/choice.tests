import test_tabs { BrowserTab, css, open_tab }
import ./page_helpers { apology, awards, clock, heading, make_move, place_of, play_by_play, total }

test "a rematch's address is its play's with a prefix, and reads back" {
  own = each("1", "24", "easy-3", "hard-42", "own-H3sr-F5dr-E6tr-E6")
  rematch = parse(own)?.as_rematch() else panic("it has a rematch")
  expect rematch.address() == "?play=rematch-{own}" and parse("rematch-{own}") == rematch
}

test "no two plays or rematches share a hint" {
  owns = List.filled_by(24, i => "{i + 1}")
    + ["easy-3", "medium-3", "easy-33", "own-H3sr-F5dr-E6tr-E6", "own-H3ss-F5dr-E6tr-E6"]
  links = owns + owns.map(own => "rematch-{own}") + ["own-H3sv-F5dv-E6tv-E6"]
  expect Set.of(links.filter_map(link => parse(link)?.saved_name())).size == links.size
}

test "a friend can open a rematch without winning its play, and its stars aren't kept"
    with test_tabs {
  set_time_limit(120s)
  tab = open_tab("/?play=rematch-24")
  expect heading(tab) == "Rematch · Par 3 Game Seven" and apology(tab) == ""
  expect tab.count(css("#court .figure")) == 10 and tab.count(css("#court .beard")) == 10
  for (role, squares) in [
    ("shooter", "G6"), ("teammate", "B1 B4 I4 I7"), ("defender", "A1 C4 H4 H6 H7"),
  ] {
    for square in squares.words() {
      expect place_of(tab, "veteran {role} on {square}") is not none
    }
  }

  expect tab.count(css("[aria-label='The ball, on B4']")) == 1
  make_move(tab, "down-right", "up")
  expect play_by_play(tab) == ["Look ↘ Pass ↑ Stolen on B3"]
  tab.click("Take back that pass")
  make_move(tab, "right", "up")
  make_move(tab, "left", "down")
  make_move(tab, "up-right", "down-right")
  expect play_by_play(tab)[2] == "Look ↗ Pass ↘ Shooter open on E7"
  expect awards(tab) == ["Scored", "Made par", "No hints"] and total(tab) == "0 of 72 stars"
  tab.click("Playbook")
  expect tab.count(css(".tile")) == 24 and tab.count(css(".tile[aria-current], .stars")) == 0
  tab.click("Close")
  tab.click("Next play")
  expect heading(tab).starts_with("Hard pickup game · Par 4") and clock(tab) == "4 passes left"
}

test "a link to a rematch that doesn't exist is broken" with test_tabs {
  link = each(
    "rematch",
    "rematch-",
    "rematch-25",
    "Rematch-7",
    "rematch-7.",
    "rematch-rematch-7",
    "rematch-own-H3sv-F5dv-E6tv-E6",  // They all began as veterans.
    "rematch-hard-2",                 // Veterans couldn't win this, or the next.
    "rematch-own-D1sr-D2dr-I7tr-I7",
    "rematch-own-H3sr-H4dr-E6tr-E6",  // Veterans could win this, but it's no play.
  )
  tab = open_tab("/?play={link}")
  expect tab.address() == "/?play=1" and heading(tab).starts_with("Play 1 of 24")
  expect apology(tab) == "That link doesn't lead to a play, so here's play 1 instead."
}

expect parse("rematch-".repeat(100000) + "7") is none
