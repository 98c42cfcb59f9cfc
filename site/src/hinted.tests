// What a hint costs, and when it's forgotten.
import test_tabs { BrowserTab, css, open_tab, wait }
import ./page_helpers { awards, make_move, play_solution, play_spelled, total }

with test_tabs

test "a hint costs a star even after a restart, and so does going over par" {
  tab = open_tab("/")
  tab.click("Hint")
  tab.click("Restart")
  make_move(tab, "up-left", "up-right")
  expect awards(tab) == ["Scored", "Made par"]

  tab.visit("/?play=1")
  make_move(tab, "right", "up-left")
  make_move(tab, "left", "down-right")
  make_move(tab, "left", "up-right")
  expect awards(tab) == ["Scored", "No hints"]
  expect total(tab) == "2 of 72 stars"
}

test "a hint costs its star through a reload" {
  tab = open_tab("/?play=3")
  tab.click("Hint")
  tab.click("Hint")
  tab.reload()
  make_move(tab, "up", "left")
  expect awards(tab) == ["Scored", "Made par"] and total(tab) == "2 of 72 stars"
}

test "a hint costs its star after a visit to another play, and a score there doesn't pay for it" {
  tab = open_tab("/?play=1")
  tab.click("Hint")
  tab.click("Playbook")
  tab.click(css(".tile", showing: "3. Behind the Screen"))
  make_move(tab, "up", "left")
  expect awards(tab) == ["Scored", "Made par", "No hints"]
  tab.back()
  make_move(tab, "up-left", "up-right")
  expect awards(tab) == ["Scored", "Made par"] and total(tab) == "5 of 72 stars"
}

test "a hint costs its star in another tab, and still does in its own" {
  (one, other) = (open_tab("/?play=3"), open_tab("/?play=3"))
  one.click("Hint")
  make_move(other, "up", "left")
  make_move(one, "up", "left")
  expect awards(other) == ["Scored", "Made par"] and awards(one) == ["Scored", "Made par"]
  expect total(one) == "2 of 72 stars"
}

test "a hint is forgotten once you've scored with it and opened the play afresh" {
  tab = open_tab("/?play=3")
  tab.click("Hint")
  tab.reload()
  make_move(tab, "up", "left")
  tab.click("Restart")
  make_move(tab, "up", "left")
  expect awards(tab) == ["Scored", "Made par"]
  tab.reload()
  make_move(tab, "up", "left")
  expect awards(tab) == ["Scored", "Made par", "No hints"] and total(tab) == "3 of 72 stars"
}

test "a hint costs its star even if it can't be saved" {
  tab = open_tab("/?play=3")
  tab.set_storage_full(true)
  tab.click("Hint")
  make_move(tab, "up", "left")
  expect awards(tab) == ["Scored", "Made par"]
}

test "a hint that can't be saved still costs its star after a visit to another play" {
  tab = open_tab("/?play=3")
  tab.set_storage_full(true)
  tab.click("Hint")
  tab.click("Playbook")
  tab.click(css(".tile", showing: "4. Swing It"))
  tab.back()
  make_move(tab, "up", "left")
  expect awards(tab) == ["Scored", "Made par"]
}

fn visit_and_win(tab: BrowserTab, spelling: Str) {
  tab.visit("/?play={spelling}")
  play_solution(tab, play_spelled(spelling))
}

test "a pickup game remembers its own hint, and adds nothing to the record" {
  set_time_limit(120s)
  tab = open_tab("/?play=easy-42")
  tab.click("Hint")
  visit_and_win(tab, "medium-42")
  expect awards(tab) == ["Scored", "Made par", "No hints"]
  visit_and_win(tab, "easy-42")
  expect awards(tab) == ["Scored", "Made par"] and tab.stored(:local, "record") is none
}

test "asking for a hint that isn't given costs nothing" {
  tab = open_tab("/?play=4")
  for key in ["d", "u", "h"] { tab.press(key) }  // The ball is in the air.
  wait(1.5s)
  make_move(tab, "left", "down-left")
  wait(5s)
  tab.press("h")
  expect awards(tab) == ["Scored", "Made par", "No hints"] and tab.stored(:local, "hinted") is none
}
