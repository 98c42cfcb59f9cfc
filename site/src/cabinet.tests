import test_tabs { BrowserTab, css, open_blank_tab, open_tab }
import ./page_helpers { awards, clock, make_move, play_by_play, playbook_of, score_card }
import ./whiteboard_helpers {
  button_on, open_whiteboard, pictured, verdict_on, whiteboard_at, work_on,
}

with test_tabs

fn draw_two_on_none(tab: BrowserTab) {
  tab.click("Clear")
  work_on(tab, "H3", ["Shooter"])
  work_on(tab, "E6", ["Teammate", "Give ball"])
}

test "a drawn play is filed with its own stars, which aren't among the 72" {
  set_time_limit(120s)
  tab = whiteboard_at("/")
  draw_two_on_none(tab)
  work_on(tab, "F5", ["Defender", "Move"])
  tab.click(button_on("H4"))
  expect verdict_on(tab) == "There's no way to score in four passes." and tab.is_disabled("Play it")
  work_on(tab, "H3", ["Give ball"])
  expect verdict_on(tab) == "There's no way to score in four passes."
  work_on(tab, "H4", ["Sophomore"])
  expect verdict_on(tab) == "Par 4, with 12 ways to make it."
  tab.reload()
  open_whiteboard(tab)
  expect pictured(tab) == "H3sr H4ds E6tr H3"
    and verdict_on(tab) == "Par 4, with 12 ways to make it."
  tab.click("Play it")
  expect tab.address() == "/?play=own-H3sr-H4ds-E6tr-H3"
  expect tab.texts(css(".eyebrow")) == ["Drawn play · Par 4"]
  expect playbook_of(tab) == ["?play=own-H3sr-H4ds-E6tr-H3 Par 4", "0 of 72 stars"]
  make_move(tab, "right", "down-left")
  make_move(tab, "down-right", "up-right")
  make_move(tab, "up-right", "down-left")
  make_move(tab, "down", "up-right")
  expect awards(tab) == ["Scored", "Made par", "No hints"]
  expect playbook_of(tab) == ["?play=own-H3sr-H4ds-E6tr-H3 Par 4 ★★★", "0 of 72 stars"]
  tab.click("Next play")
  expect tab.address() == "/?play=1"
}

const copy_of_first = "?play=own-C3dr-H3sr-C4tr-F5dr-E6tr-E6"

test "a copy of a set play has its own hints and stars, and isn't filed until it's scored on" {
  tab = whiteboard_at("/{copy_of_first}")
  expect pictured(tab) == ""
  tab.click("Close")
  expect playbook_of(tab) == ["0 of 72 stars"]
  tab.click("Hint")
  tab.visit("/?play=1")
  make_move(tab, "up-left", "up-right")
  expect awards(tab) == ["Scored", "Made par", "No hints"]
  tab.visit("/{copy_of_first}")
  make_move(tab, "up-left", "up-right")
  expect awards(tab) == ["Scored", "Made par"]
  expect playbook_of(tab) == ["{copy_of_first} Par 1 ★★☆", "3 of 72 stars"]
}

test "drawn plays don't share hints, and each keeps its place and its best stars" {
  tab = open_tab("/?play=own-H3sr-E6tr-E6")
  make_move(tab, "down", "up-right")
  tab.click("Restart")
  tab.click("Hint")
  tab.visit("/{copy_of_first}")
  make_move(tab, "up-left", "up-right")
  tab.click("Playbook")
  expect tab.attribute(css(".tile[aria-current]"), "href") == copy_of_first
  tab.click(css(".drawn li:last-child a"))
  make_move(tab, "down", "up-right")
  expect awards(tab) == ["Scored", "Made par"]
  open_whiteboard(tab)
  tab.click("Copy this play")
  tab.click("Play it")
  expect playbook_of(tab)
    == ["{copy_of_first} Par 1 ★★★", "?play=own-H3sr-E6tr-E6 Par 1 ★★★", "0 of 72 stars"]
}

test "a drawn play's stars rise from one to three, and start over if it's removed while it's open" {
  set_time_limit(120s)
  tab = open_tab("/{copy_of_first}")
  tab.click("Hint")
  make_move(tab, "right", "up-left")
  make_move(tab, "left", "down-right")
  make_move(tab, "left", "up-right")
  expect score_card(tab) == ["Scored", "Over par", "Took a hint"] and awards(tab) == ["Scored"]
  expect playbook_of(tab) == ["{copy_of_first} Par 1 ★☆☆", "0 of 72 stars"]
  tab.reload()
  make_move(tab, "up-left", "up-right")
  expect playbook_of(tab) == ["{copy_of_first} Par 1 ★★★", "0 of 72 stars"]

  // The possession goes on when its own play is chosen, and when that play is removed.
  tab.reload()
  make_move(tab, "right", "up-left")
  tab.click("Playbook")
  tab.click(css(".drawn a"))
  expect tab.count(css("dialog")) == 0 and clock(tab) == "3 passes left"
  expect play_by_play(tab) == ["Look → Pass ↖ Caught on C4"]
  for target in ["Playbook", css(".drawn li > button"), "Remove", "Close"] { tab.click(target) }
  expect playbook_of(tab) == ["0 of 72 stars"] and clock(tab) == "3 passes left"
  make_move(tab, "left", "down-right")
  make_move(tab, "left", "up-right")
  expect score_card(tab) == ["Scored", "Over par", "No hints"]
  expect playbook_of(tab) == ["{copy_of_first} Par 1 ★★☆", "0 of 72 stars"]
}

test "two tabs keep each other's plays, and one that's removed loses its stars and its place" {
  set_time_limit(120s)
  (plain, guarded) = ("?play=own-H3sr-E6tr-E6", "?play=own-H3sr-F5dr-E6tr-E6")
  (one, other) = (whiteboard_at("/"), whiteboard_at("/"))
  draw_two_on_none(one)
  one.click("Play it")
  draw_two_on_none(other)
  work_on(other, "F5", ["Defender"])
  other.click("Play it")
  make_move(one, "down", "up-right")
  for tab in [one, other] {
    tab.reload()
    expect playbook_of(tab) == ["{guarded} Par 1", "{plain} Par 1 ★★★", "0 of 72 stars"]
  }

  one.click("Playbook")
  one.click("Remove the play with rookie shooter on H3, rookie teammate on E6 with the ball")
  one.click("Remove")
  one.reload()
  expect playbook_of(one) == ["{guarded} Par 1", "0 of 72 stars"]
  expect one.address() == "/{plain}"
  open_whiteboard(one)
  one.click("Copy this play")
  one.click("Play it")
  expect playbook_of(other) == ["{plain} Par 1", "{guarded} Par 1", "0 of 72 stars"]
}

test "stars and hints that were saved before there was a whiteboard are kept" {
  tab = open_blank_tab()
  tab.store(:local, "record", `{"best":{"Friendly Fire":2}}`)
  tab.store(:local, "hinted", `{"plays":["Look Left, Pass Right"]}`)
  tab.visit("/{copy_of_first}")
  make_move(tab, "up-left", "up-right")
  tab.click("Next play")
  make_move(tab, "up-left", "up-right")
  expect playbook_of(tab) == ["{copy_of_first} Par 1 ★★★", "4 of 72 stars"]
}

test "a filed play that can't be read is left out, and the rest are listed" {
  tab = open_tab("/")
  for (spelling, stars) in [("own-H3sr-E6tr-E6", 2), ("own-H3sr-E6tv-E6", 9), ("own-H3", 1)] {
    tab.store_file("drawn/{spelling}", "\{\"number\":1,\"par\":1,\"stars\":{stars}}".bytes)
  }

  tab.reload()
  expect playbook_of(tab) == ["?play=own-H3sr-E6tr-E6 Par 1 ★★☆", "0 of 72 stars"]
}

test "a drawn play can be played when nothing can be saved" {
  tab = whiteboard_at("/?play=1")
  tab.set_storage_full(true)
  tab.click("Copy this play")
  tab.click("Play it")
  make_move(tab, "up-left", "up-right")
  expect playbook_of(tab) == ["{copy_of_first} Par 1 ★★★", "0 of 72 stars"]
}
