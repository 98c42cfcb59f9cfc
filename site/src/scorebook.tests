// What a hint costs, and when it's forgotten.
import test_tabs { BrowserTab, css, open_blank_tab, open_tab, wait }
import ./page_helpers { awards, make_move, play_solution, play_spelled, score_card, total }

with test_tabs

test "a hint costs a star even after a restart, and so does going over par" {
  tab = open_tab("/")
  tab.click("Hint")
  tab.click("Restart")
  make_move(tab, "up-left", "up-right")
  expect awards(tab) == ["Scored", "Made par"]

  tab.visit("/?play=1")
  make_move(tab, "right", "up-left")
  make_move(tab, "left", "down-right")
  make_move(tab, "left", "up-right")
  expect awards(tab) == ["Scored", "No hints"]
  expect total(tab) == "2 of 72 stars"
}

test "a hint costs its star through a reload" {
  tab = open_tab("/?play=3")
  tab.click("Hint")
  tab.click("Hint")
  tab.reload()
  make_move(tab, "up", "left")
  expect awards(tab) == ["Scored", "Made par"] and total(tab) == "2 of 72 stars"
}

test "a hint costs its star after a visit to another play, and a score there doesn't pay for it" {
  tab = open_tab("/?play=1")
  tab.click("Hint")
  tab.click("Playbook")
  tab.click(css(".tile", showing: "3. Behind the Screen"))
  make_move(tab, "up", "left")
  expect awards(tab) == ["Scored", "Made par", "No hints"]
  tab.back()
  make_move(tab, "up-left", "up-right")
  expect awards(tab) == ["Scored", "Made par"] and total(tab) == "5 of 72 stars"
}

test "a hint costs its star in another tab, and still does in its own" {
  (one, other) = (open_tab("/?play=3"), open_tab("/?play=3"))
  one.click("Hint")
  make_move(other, "up", "left")
  make_move(one, "up", "left")
  expect awards(other) == ["Scored", "Made par"] and awards(one) == ["Scored", "Made par"]
  expect total(one) == "2 of 72 stars"
}

test "a hint is forgotten once you've scored with it and opened the play afresh" {
  tab = open_tab("/?play=3")
  tab.click("Hint")
  tab.reload()
  make_move(tab, "up", "left")
  tab.click("Restart")
  make_move(tab, "up", "left")
  expect awards(tab) == ["Scored", "Made par"]
  tab.reload()
  make_move(tab, "up", "left")
  expect awards(tab) == ["Scored", "Made par", "No hints"] and total(tab) == "3 of 72 stars"
}

test "a hint costs its star even if it can't be saved" {
  tab = open_tab("/?play=3")
  tab.set_storage_full(true)
  tab.click("Hint")
  make_move(tab, "up", "left")
  expect awards(tab) == ["Scored", "Made par"]
}

test "a hint that can't be saved still costs its star after a visit to another play" {
  tab = open_tab("/?play=3")
  tab.set_storage_full(true)
  tab.click("Hint")
  tab.click("Playbook")
  tab.click(css(".tile", showing: "4. Swing It"))
  tab.back()
  make_move(tab, "up", "left")
  expect awards(tab) == ["Scored", "Made par"]
}

fn visit_and_win(tab: BrowserTab, spelling: Str) {
  tab.visit("/?play={spelling}")
  play_solution(tab, play_spelled(spelling))
}

test "a pickup game remembers its own hint, and adds nothing to the record" {
  set_time_limit(120s)
  tab = open_tab("/?play=easy-42")
  tab.click("Hint")
  visit_and_win(tab, "medium-42")
  expect awards(tab) == ["Scored", "Made par", "No hints"]
  visit_and_win(tab, "easy-42")
  expect awards(tab) == ["Scored", "Made par"] and tab.stored(:local, "record") is none
}

test "asking for a hint that isn't given costs nothing" {
  tab = open_tab("/?play=4")
  for key in ["d", "u", "h"] { tab.press(key) }  // The ball is in the air.
  wait(1.5s)
  make_move(tab, "left", "down-left")
  wait(5s)
  tab.press("h")
  expect awards(tab) == ["Scored", "Made par", "No hints"] and tab.stored(:local, "hinted") is none
}

const hinted_par: List<Text> = ["Scored", "Made par", "Took a hint"]

// Browsers already hold hints under these names, so none of them can change.
test "each kind of play's hint is saved under its own name, and only a set play's score is recorded" {
  set_time_limit(120s)
  names = `{"plays":["Friendly Fire","easy-3","own-H3sr-E6tr-E6","rematch-Friendly Fire"]}`
  plays: List<(Text, List<(Text, Text)>)> = [
    ("2", [("up", "up-right")]),
    ("easy-3", [("right", "left"), ("down-right", "down-left")]),
    ("own-H3sr-E6tr-E6", [("down", "up-right")]),
    ("rematch-2", [("right", "up-right")]),
  ]
  tab = open_blank_tab()
  for (spelling, _) in plays {
    tab.visit("/?play={spelling}")
    tab.click("Hint")
  }

  expect tab.stored(:local, "hinted") == names

  other = open_blank_tab(browser: "other")
  other.store(:local, "hinted", names)
  for (spelling, moves) in plays {
    other.visit("/?play={spelling}")
    for (look, throw) in moves { make_move(other, look, throw) }
    expect score_card(other) == hinted_par
  }

  expect other.stored(:local, "hinted") == `{"plays":[]}`
  expect other.stored(:local, "record") == `{"best":{"Friendly Fire":2}}`
}

test "a hint is owed on its play, even if the address spelled its number with zeros" {
  set_time_limit(120s)
  tab = open_tab("/?play=easy-003")
  tab.click("Hint")
  tab.visit("/?play=rematch-02")
  tab.click("Hint")
  tab.visit("/?play=easy-3")
  make_move(tab, "right", "left")
  make_move(tab, "down-right", "down-left")
  expect score_card(tab) == hinted_par
  tab.visit("/?play=rematch-2")
  make_move(tab, "right", "up-right")
  expect score_card(tab) == hinted_par
  tab.visit("/?play=2")
  make_move(tab, "up", "up-right")
  expect score_card(tab) == ["Scored", "Made par", "No hints"]
}
