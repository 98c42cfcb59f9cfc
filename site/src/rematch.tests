// Rematches in the page: when one is offered, its address, its hints and its stars.
import test_tabs { BrowserTab, becomes_true, css, open_tab, wait }
import ./page_helpers {
  apology, awards, clock, coach, heading, make_move, place_of, play_by_play, play_solution,
  play_spelled, total,
}
import ./whiteboard_helpers { copied_query, open_whiteboard }

with test_tabs

fn offers(tab: BrowserTab) -> List<Text> { tab.texts(css(".result button")) }

const three_stars: List<Text> = ["Scored", "Made par", "No hints"]

test "a rematch is the same play against veterans, where the old trick fails" {
  set_time_limit(120s)
  tab = open_tab("/?play=7")
  make_move(tab, "right", "up-right")
  expect offers(tab) == ["Run it back", "Rematch", "Next play"] and tab.is_focused("Next play")
  tab.click("Rematch")
  expect tab.address() == "/?play=rematch-7" and heading(tab) == "Rematch · Par 3 Seen It All"
  expect tab.texts(css(".tip")) == ["They've all seen that trick now. Everyone is a veteran."]
  expect clock(tab) == "4 passes left" and tab.count(css("#court .beard")) == 4
  expect place_of(tab, "veteran defender on G2") == "translate(650.0 150.0)"
  make_move(tab, "right", "up-right")
  expect play_by_play(tab) == ["Look → Pass ↗ Shooter guarded on F3"]
  make_move(tab, "up-right", "down-left")
  make_move(tab, "right", "up-right")
  expect awards(tab) == three_stars and becomes_true(3s, () => tab.is_visible("Full speed"))
  expect offers(tab) == ["Run it back", "Next play"] and tab.is_focused("Next play")
  expect total(tab) == "3 of 72 stars"
  tab.click("Next play")
  expect tab.address() == "/?play=8"
}

test "the keys go on working in a rematch, and Back returns to the play's start" {
  tab = open_tab("/?play=7")
  make_move(tab, "right", "up-right")
  tab.press("shift+tab")
  tab.press("enter")
  for key in ["d", "o"] { tab.press(key) }
  wait(1.5s)
  expect play_by_play(tab) == ["Look → Pass ↗ Shooter guarded on F3"]
  tab.press("backspace")
  expect clock(tab) == "4 passes left" and place_of(tab, "veteran defender on G2") is not none
  tab.back()
  expect heading(tab) == "Play 7 of 24 · Par 1 Seen It All" and clock(tab) == "4 passes left"
  expect place_of(tab, "rookie defender on G2") is not none
}

test "a pickup game's rematch starts over at a reload, and leads on to the same level" {
  set_time_limit(120s)
  tab = open_tab("/?play=easy-3")
  make_move(tab, "right", "left")
  make_move(tab, "down-right", "down-left")
  tab.click("Rematch")
  expect tab.address() == "/?play=rematch-easy-3"
  expect heading(tab) == "Rematch · Par 3 Street Ball No. 3"
  start = tab.texts(css(".scoreboard")) + lineup(tab)
  make_move(tab, "down", "left")
  expect clock(tab) == "3 passes left"
  tab.reload()
  expect tab.texts(css(".scoreboard")) + lineup(tab) == start
  make_move(tab, "down", "left")
  make_move(tab, "down", "left")
  make_move(tab, "left", "down-left")
  expect awards(tab) == three_stars and tab.stored(:local, "record") is none
  tab.click("Next play")
  expect tab.address().starts_with("/?play=easy-") and heading(tab).starts_with("Easy pickup game")
}

fn lineup(tab: BrowserTab) -> List<Text> {
  List.filled_by(tab.count(css("#court .figure")), i => {
    tab.attribute(css("#court > :nth-child({i + 1} of .figure)"), "aria-label") else ""
  })
}

test "a drawn play's rematch isn't filed, and copies to the whiteboard as veterans" {
  set_time_limit(120s)
  tab = open_tab("/?play=own-H3sr-F5dr-E6tr-E6")
  make_move(tab, "up-left", "up-right")
  tab.click("Rematch")
  expect tab.address() == "/?play=rematch-own-H3sr-F5dr-E6tr-E6"
  expect heading(tab) == "Rematch · Par 1 From the Whiteboard"
  make_move(tab, "up-left", "up-right")
  expect awards(tab) == three_stars
  tab.click("Playbook")
  expect tab.count(css(".drawn li")) == 1 and tab.count(css(".tile[aria-current]")) == 0
  expect tab.attribute(css(".drawn a"), "href") == "?play=own-H3sr-F5dr-E6tr-E6"
  tab.click("Close")
  open_whiteboard(tab)
  tab.click("Copy this play")
  tab.click("Copy link")
  expect copied_query(tab) == "play=own-H3sv-F5dv-E6tv-E6"
  tab.visit("/?{copied_query(tab)}")
  make_move(tab, "up-left", "up-right")
  expect offers(tab) == ["Run it back", "Next play"]
}

test "a rematch that couldn't be won isn't offered" {
  set_time_limit(120s)
  spelling = each("hard-2", "own-D1sr-D2dr-I7tr-I7")
  tab = open_tab("/?play={spelling}")
  play_solution(tab, play_spelled(spelling))
  expect offers(tab) == ["Run it back", "Next play"] and tab.is_focused("Next play")
}

test "a friend can open a rematch without winning its play, and its stars aren't kept" {
  set_time_limit(120s)
  tab = open_tab("/?play=rematch-24")
  expect heading(tab) == "Rematch · Par 3 Game Seven" and apology(tab) == ""
  expect tab.count(css("#court .figure")) == 10 and tab.count(css("#court .beard")) == 10
  for (role, squares) in [
    ("shooter", "G6"), ("teammate", "B1 B4 I4 I7"), ("defender", "A1 C4 H4 H6 H7"),
  ] {
    for square in squares.words() {
      expect place_of(tab, "veteran {role} on {square}") is not none
    }
  }

  expect tab.count(css("[aria-label='The ball, on B4']")) == 1
  make_move(tab, "down-right", "up")
  expect play_by_play(tab) == ["Look ↘ Pass ↑ Stolen on B3"]
  tab.click("Take back that pass")
  make_move(tab, "right", "up")
  make_move(tab, "left", "down")
  make_move(tab, "up-right", "down-right")
  expect play_by_play(tab)[2] == "Look ↗ Pass ↘ Shooter open on E7"
  expect awards(tab) == ["Scored", "Made par", "No hints"] and total(tab) == "0 of 72 stars"
  tab.click("Playbook")
  expect tab.count(css(".tile")) == 24 and tab.count(css(".tile[aria-current], .stars")) == 0
  tab.click("Close")
  tab.click("Next play")
  expect heading(tab).starts_with("Hard pickup game · Par 4") and clock(tab) == "4 passes left"
}

test "a link to a rematch that doesn't exist is broken" {
  spelling = each(
    "rematch",
    "rematch-",
    "rematch-25",
    "Rematch-7",
    "rematch-7.",
    "rematch-rematch-7",
    "rematch-own-H3sv-F5dv-E6tv-E6",  // They all began as veterans.
    "rematch-hard-2",                 // Veterans couldn't win this, or the next.
    "rematch-own-D1sr-D2dr-I7tr-I7",
    "rematch-own-H3sr-H4dr-E6tr-E6",  // Veterans could win this, but it's no play.
  )
  tab = open_tab("/?play={spelling}")
  expect tab.address() == "/?play=1" and heading(tab).starts_with("Play 1 of 24")
  expect apology(tab) == "That link doesn't lead to a play, so here's play 1 instead."
}

test "a rematch's hint is its own, and its play keeps its stars" {
  set_time_limit(120s)
  tab = open_tab("/?play=rematch-2")
  tab.click("Hint")
  expect coach(tab).starts_with("Try looking right.")
  tab.visit("/?play=2")
  make_move(tab, "up", "up-right")
  expect awards(tab) == ["Scored", "Made par", "No hints"]
  tab.click("Rematch")
  make_move(tab, "right", "up-right")
  expect awards(tab) == ["Scored", "Made par"] and tab.is_visible("Took a hint")
  expect total(tab) == "3 of 72 stars"
}

test "a score in a rematch neither pays for its play's hint nor adds to its stars" {
  set_time_limit(120s)
  (own, look, again) = each(("2", "up", "right"), ("own-H3sr-F5dr-E6tr-E6", "up-left", "up-left"))
  (one, other) = (open_tab("/?play={own}"), open_tab("/?play=rematch-{own}"))
  one.click("Hint")
  make_move(other, again, "up-right")
  expect awards(other) == ["Scored", "Made par", "No hints"]
  one.reload()
  make_move(one, look, "up-right")
  expect awards(one) == ["Scored", "Made par"]

  // The hint went on counting in this tab, but it doesn't follow him into the rematch.
  one.click("Rematch")
  make_move(one, again, "up-right")
  expect awards(one) == ["Scored", "Made par", "No hints"]
  one.click("Playbook")
  expect one.texts(css(".tile .stars")) == ["★★☆"]
}
