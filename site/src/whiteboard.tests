import random
import test_tabs { BrowserTab, css, open_blank_tab, open_tab }
import ./helpers { square_named }
import ./page_helpers { clock, make_move }
import ./whiteboard_helpers {
  button_on, copied_query, notice, open_whiteboard, pictured, press_keys, verdict_on, whiteboard_at,
  work_on,
}

with test_tabs

fn expect_no_play(tab: BrowserTab) {
  for button in ["Play it", "Copy link"] {
    expect tab.is_disabled(button)
    tab.press_in(button, "enter")
  }

  expect tab.address() == "/?play=1" and tab.copied() is none and notice(tab) == ""
}

test "the whiteboard starts empty, and only lets a drawing be played or sent once it has a par" {
  tab = whiteboard_at("/")
  expect pictured(tab) == "" and verdict_on(tab) == "Add a shooter."
  expect_no_play(tab)
  work_on(tab, "H3", ["Shooter"])
  expect pictured(tab) == "H3sr" and verdict_on(tab) == "Give someone the ball."
  expect_no_play(tab)
  tab.click("Give ball")
  expect verdict_on(tab) == "The shooter is already open with the ball."
  expect_no_play(tab)
  work_on(tab, "E6", ["Teammate", "Give ball"])
  expect verdict_on(tab) == "Par 1, with 3 ways to make it."
  work_on(tab, "F5", ["Defender"])
  expect pictured(tab) == "H3sr F5dr E6tr E6"
    and verdict_on(tab) == "Par 1, with 4 ways to make it."
  tab.click("Copy link")
  expect notice(tab) == "Link copied. Send it to a friend."
  expect copied_query(tab) == "play=own-H3sr-F5dr-E6tr-E6"
  tab.click("Veteran")
  expect notice(tab) == ""
}

test "Play it opens the drawing at its start, even if it's the play that's open" {
  tab = whiteboard_at("/?play=1")
  tab.click("Copy this play")
  for _ in 0..2 {
    tab.click("Play it")
    expect tab.address() == "/?play=own-C3dr-H3sr-C4tr-F5dr-E6tr-E6"
      and tab.count(css("dialog")) == 0
    expect tab.texts(css(".eyebrow")) == ["Drawn play · Par 1"] and clock(tab) == "4 passes left"
    make_move(tab, "right", "up-left")
    open_whiteboard(tab)
  }

  tab.back()
  expect tab.address() == "/?play=1"
}

test "the tray shows what the chosen player is, and says why a tool won't work" {
  tab = whiteboard_at("/")
  pressed = css(".tray [aria-pressed=true] span")
  work_on(tab, "A7", [each("Veteran", "Give ball", "Remove")])
  expect notice(tab) == "Choose a player first." and tab.texts(pressed) == []
  work_on(tab, "A7", ["Teammate", "Sophomore", "Give ball"])
  expect notice(tab) == "" and tab.texts(pressed) == ["Teammate", "Sophomore", "Give ball"]
  tab.click("Defender")
  expect pictured(tab) == "A7ds" and tab.texts(pressed) == ["Defender", "Sophomore"]
}

test "the drawing is kept through a reload, and is the same in every tab" {
  (one, other) = (whiteboard_at("/"), whiteboard_at("/"))
  work_on(one, "H3", ["Shooter", "Veteran"])
  work_on(other, "E6", ["Teammate", "Give ball"])
  expect pictured(one) == "H3sv E6tr E6" and verdict_on(one) == "Par 1, with 3 ways to make it."
  one.reload()
  open_whiteboard(one)
  expect pictured(one) == "H3sv E6tr E6" and verdict_on(one) == "Par 1, with 3 ways to make it."
}

test "a saved drawing that breaks the rules isn't shown" {
  (second, shown) = each((`"defender"`, "A1sr B1dr"), (`"shooter"`, ""), ("7", ""))
  players = [(`"shooter"`, 0), (second, 1)].map(
    ((role, column)) => `{"role":ROLE,"habit":"rookie","square":{"column":COLUMN,"row":0}}`
      .replace("ROLE", role)
      .replace("COLUMN", "{column}")
  )
  tab = open_blank_tab()
  tab.store(:local, "whiteboard", "\{\"players\":[{players.join(",")}]}")
  tab.visit("/")
  open_whiteboard(tab)
  expect pictured(tab) == shown
}

test "a play can still be drawn when nothing can be saved" {
  tab = whiteboard_at("/")
  tab.set_storage_full(true)
  work_on(tab, "H3", ["Shooter"])
  work_on(tab, "E6", ["Teammate", "Give ball"])
  expect pictured(tab) == "H3sr E6tr E6" and verdict_on(tab) == "Par 1, with 3 ways to make it."
}

const game_seven = "A1dv B1ts B4tv C4ds H4dv I4tr G6ss H6ds H7ds I7ts B4"

test "Copy this play gives the play's start, which takes no sixth player" {
  tab = open_tab("/?play=24")
  make_move(tab, "down-right", "up")
  open_whiteboard(tab)
  tab.click("Copy this play")
  expect pictured(tab) == game_seven and verdict_on(tab) == "Par 4, with 1 way to make it."
  tab.click("Copy link")
  expect copied_query(tab) == "play=own-A1dv-B1ts-B4tv-C4ds-H4dv-I4tr-G6ss-H6ds-H7ds-I7ts-B4"
  for (square, role) in [("E1", "Teammate"), ("B1", "Defender"), ("E1", "Shooter")] {
    work_on(tab, square, [role])
    expect notice(tab) == "Five a side is the limit." and pictured(tab) == game_seven
  }

  work_on(tab, "A1", ["Move"])
  tab.click(button_on("B1"))
  expect pictured(tab) == game_seven
  work_on(tab, "G6", ["Veteran"])
  expect notice(tab) == "" and verdict_on(tab) == "Par 2, with 4 ways to make it."
  tab.click("Clear")
  expect pictured(tab) == "" and verdict_on(tab) == "Add a shooter."
  for _ in 0..2 { tab.click("Undo") }
  expect pictured(tab) == game_seven and verdict_on(tab) == "Par 4, with 1 way to make it."
}

test "a new shooter makes a teammate of the old, and only one of ours can have the ball" {
  tab = whiteboard_at("/?play=7")
  tab.click("Copy this play")
  expect verdict_on(tab) == "Par 1, with 1 way to make it."
  work_on(tab, "G2", ["Veteran"])
  expect verdict_on(tab) == "Par 3, with 1 way to make it."
  work_on(tab, "B7", ["Shooter"])
  expect pictured(tab) == "G2dv G3tv B7sv C7dv B7"
  tab.click("Remove")
  expect verdict_on(tab) == "Add a shooter."
  work_on(tab, "G3", ["Shooter"])
  expect verdict_on(tab) == "Give someone the ball."
  work_on(tab, "C7", ["Give ball"])
  expect notice(tab) == "Only one of ours can have the ball." and pictured(tab) == "G2dv G3sv C7dv"
}

test "Undo takes back each real change, as far as when the whiteboard was opened" {
  tab = whiteboard_at("/?play=24")
  work_on(tab, "H3", ["Shooter"])
  tab.click("Close")
  open_whiteboard(tab)
  expect tab.is_disabled("Undo")
  work_on(tab, "H3", ["Give ball", "Give ball", "Rookie", "Copy this play", "Copy this play"])
  work_on(tab, "E1", ["Teammate", "Clear", "Clear"])
  for earlier in [game_seven, "H3sr H3", "H3sr"] {
    tab.click("Undo")
    expect pictured(tab) == earlier
  }

  expect tab.is_disabled("Undo")
  tab.reload()
  open_whiteboard(tab)
  expect pictured(tab) == "H3sr"
}

test "Undo never erases what another tab has drawn" {
  (one, other) = (whiteboard_at("/"), whiteboard_at("/"))
  work_on(one, "H3", ["Shooter"])
  work_on(other, "E6", ["Teammate"])
  expect one.is_disabled("Undo") and other.is_enabled("Undo")
}

test "random clicks and keys never break the whiteboard" {
  set_time_limit(120s)
  tab = whiteboard_at("/?play=7")
  tab.click("Copy this play")
  tab.run_random_steps(60)
}

test "through a long run of keys, the verdict is that of the drawing that's showing" {
  set_time_limit(120s)
  keys = "left right up down 1 2 3 4 5 6 7 8 9 backspace".words().list()
  tab = whiteboard_at("/")
  press_keys(tab, "1 left 3 down left 2 7 right")
  var rng = random.new(each(1, 2, 3))
  for _ in 0..40 {
    tab.press(keys[rng.below(keys.size)])
    expect verdict_on(tab) == verdict.judge(read_back(pictured(tab))).text()
  }
}

fn read_back(picture: Str) -> Drawing {
  var shown = Drawing()
  for word in picture.words() {
    square = square_named(word)
    if word.size == 2 {
      shown.give_ball(square)
      continue
    }

    shown.set_role(square, Role.all.first_where(it => it.name[0] == word[2]) else panic("a role"))
    shown.set_habit(
      square,
      Habit.all.first_where(it => it.name[0] == word[3]) else panic("a habit"),
    )
  }

  shown
}
