import test_tabs { BrowserTab, css, open_blank_tab, open_tab, wait }
import ./page_helpers { awards, make_move, play_solution, play_spelled, total }

with test_tabs

test "a hint costs a star even after a restart, and so does going over par" {
  tab = open_tab("/")
  tab.click("Hint")
  tab.click("Restart")
  make_move(tab, "up-left", "up-right")
  expect awards(tab) == ["Scored", "Made par"]

  tab.visit("/?play=1")
  make_move(tab, "right", "up-left")
  make_move(tab, "left", "down-right")
  make_move(tab, "left", "up-right")
  expect awards(tab) == ["Scored", "No hints"]
  expect total(tab) == "2 of 72 stars"
}

test "the best result is kept, and the page reopens at the first play that's left" {
  tab = open_tab("/")
  make_move(tab, "up-left", "up-right")
  tab.click("Restart")
  tab.click("Hint")
  tab.click("Look up-left")
  make_move(tab, "up-left", "up-right")
  tab.visit("/")
  expect tab.address() == "/?play=2" and total(tab) == "3 of 72 stars"
  tab.click("Playbook")
  expect tab.texts(css(".tile .stars")) == ["★★★"]
}

test "two tabs add to the same record, and a hint in one play isn't charged to the next" {
  set_time_limit(120s)
  (one, other) = (open_tab("/?play=1"), open_tab("/?play=3"))
  one.click("Hint")
  make_move(one, "up-left", "up-right")
  make_move(other, "up", "left")
  one.click("Next play")
  make_move(one, "up", "up-right")
  expect total(other) == "8 of 72 stars"
}

test "a record that can't be read doesn't stop the game" {
  tab = open_blank_tab()
  tab.store(:local, "record", `{"best":{"Friendly Fire":99}}`)
  tab.visit("/")
  expect total(tab) == "0 of 72 stars"
}

test "a hint costs its star through a reload" {
  tab = open_tab("/?play=3")
  tab.click("Hint")
  tab.click("Hint")
  tab.reload()
  make_move(tab, "up", "left")
  expect awards(tab) == ["Scored", "Made par"] and total(tab) == "2 of 72 stars"
}

test "a hint costs its star after a visit to another play, and a score there doesn't pay for it" {
  tab = open_tab("/?play=1")
  tab.click("Hint")
  tab.click("Playbook")
  tab.click(css(".tile", showing: "3. Behind the Screen"))
  make_move(tab, "up", "left")
  expect awards(tab) == ["Scored", "Made par", "No hints"]
  tab.back()
  make_move(tab, "up-left", "up-right")
  expect awards(tab) == ["Scored", "Made par"] and total(tab) == "5 of 72 stars"
}

test "a hint costs its star in another tab, and still does in its own" {
  (one, other) = (open_tab("/?play=3"), open_tab("/?play=3"))
  one.click("Hint")
  make_move(other, "up", "left")
  make_move(one, "up", "left")
  expect awards(other) == ["Scored", "Made par"] and awards(one) == ["Scored", "Made par"]
  expect total(one) == "2 of 72 stars"
}

test "a hint is forgotten once you've scored with it and opened the play afresh" {
  tab = open_tab("/?play=3")
  tab.click("Hint")
  tab.reload()
  make_move(tab, "up", "left")
  tab.click("Restart")
  make_move(tab, "up", "left")
  expect awards(tab) == ["Scored", "Made par"]
  tab.reload()
  make_move(tab, "up", "left")
  expect awards(tab) == ["Scored", "Made par", "No hints"] and total(tab) == "3 of 72 stars"
}

test "a hint costs its star even if it can't be saved" {
  tab = open_tab("/?play=3")
  tab.set_storage_full(true)
  tab.click("Hint")
  make_move(tab, "up", "left")
  expect awards(tab) == ["Scored", "Made par"]
}

test "a hint that can't be saved still costs its star after a visit to another play" {
  tab = open_tab("/?play=3")
  tab.set_storage_full(true)
  tab.click("Hint")
  tab.click("Playbook")
  tab.click(css(".tile", showing: "4. Swing It"))
  tab.back()
  make_move(tab, "up", "left")
  expect awards(tab) == ["Scored", "Made par"]
}

fn visit_and_win(tab: BrowserTab, spelling: Str) {
  tab.visit("/?play={spelling}")
  play_solution(tab, play_spelled(spelling))
}

test "a pickup game remembers its own hint, and adds nothing to the record" {
  set_time_limit(120s)
  tab = open_tab("/?play=easy-42")
  tab.click("Hint")
  visit_and_win(tab, "medium-42")
  expect awards(tab) == ["Scored", "Made par", "No hints"]
  visit_and_win(tab, "easy-42")
  expect awards(tab) == ["Scored", "Made par"] and tab.stored(:local, "record") is none
}

test "asking for a hint that isn't given costs nothing" {
  tab = open_tab("/?play=4")
  for key in ["d", "u", "h"] { tab.press(key) }  // The ball is in the air.
  wait(1.5s)
  make_move(tab, "left", "down-left")
  wait(5s)
  tab.press("h")
  expect awards(tab) == ["Scored", "Made par", "No hints"] and tab.stored(:local, "hinted") is none
}

test "the page reopens at the first gap in the record, or at the first play if there's none" {
  (gap, address, stars) = each(("Swing It", "/?play=4", 46), ("", "/?play=1", 48))
  tab = having_won_all_but(gap)
  tab.visit("/")
  expect tab.address() == address and total(tab) == "{stars} of 72 stars"
}

test "a drawn play leads on to the first gap in the record, or to a hard pickup game if there's none" {
  (gap, heading) =
    each(("Around the Horn", "Play 5 of 24 · Par 3"), ("", "Hard pickup game · Par 4"))
  tab = having_won_all_but(gap)
  tab.visit("/?play=own-H3sr-F5dr-E6tr-E6")
  make_move(tab, "up-left", "up-right")
  tab.click("Next play")
  expect tab.texts(css(".eyebrow")) == [heading]
}

fn having_won_all_but(name: Str) -> BrowserTab {
  var record = Record()
  for entry in playbook.entries {
    if entry.name != name { record.add(entry.name, 2) }
  }

  tab = open_blank_tab()
  tab.store(:local, "record", json.encode(record))
  tab
}
