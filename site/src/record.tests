import test_tabs { BrowserTab, css, open_blank_tab, open_tab }
import ./page_helpers { make_move, total }

with test_tabs

test "the best result is kept, and the page reopens at the first play that's left" {
  tab = open_tab("/")
  make_move(tab, "up-left", "up-right")
  tab.click("Restart")
  tab.click("Hint")
  tab.click("Look up-left")
  make_move(tab, "up-left", "up-right")
  tab.visit("/")
  expect tab.address() == "/?play=2" and total(tab) == "3 of 72 stars"
  tab.click("Playbook")
  expect tab.texts(css(".tile .stars")) == ["★★★"]
}

test "two tabs add to the same record, and a hint in one play isn't charged to the next" {
  set_time_limit(120s)
  (one, other) = (open_tab("/?play=1"), open_tab("/?play=3"))
  one.click("Hint")
  make_move(one, "up-left", "up-right")
  make_move(other, "up", "left")
  one.click("Next play")
  make_move(one, "up", "up-right")
  expect total(other) == "8 of 72 stars"
}

test "a record that can't be read doesn't stop the game" {
  tab = open_blank_tab()
  tab.store(:local, "record", `{"best":{"Friendly Fire":99}}`)
  tab.visit("/")
  expect total(tab) == "0 of 72 stars"
}

test "the page reopens at the first gap in the record, or at the first play if there's none" {
  (gap, address, stars) = each(("Swing It", "/?play=4", 46), ("", "/?play=1", 48))
  tab = having_won_all_but(gap)
  tab.visit("/")
  expect tab.address() == address and total(tab) == "{stars} of 72 stars"
}

test "a drawn play leads on to the first gap in the record, or to a hard pickup game if there's none" {
  (gap, heading) =
    each(("Around the Horn", "Play 5 of 24 · Par 3"), ("", "Hard pickup game · Par 4"))
  tab = having_won_all_but(gap)
  tab.visit("/?play=own-H3sr-F5dr-E6tr-E6")
  make_move(tab, "up-left", "up-right")
  tab.click("Next play")
  expect tab.texts(css(".eyebrow")) == [heading]
}

fn having_won_all_but(name: Str) -> BrowserTab {
  var record = Record()
  for entry in playbook.entries {
    if entry.name != name { record.add(entry.name, 2) }
  }

  tab = open_blank_tab()
  tab.store(:local, "record", json.encode(record))
  tab
}
