import test_tabs { css, open_tab }
import ./page_helpers { clock, coach, make_move, place_of, play_by_play }

with test_tabs

test "the first play is drawn with four passes on the clock" {
  tab = open_tab("/")
  expect tab.count(css("#court .figure")) == 5
  expect place_of(tab, "rookie shooter on H3") == "translate(750.0 250.0)"
  expect clock(tab) == "4 passes left"
  expect tab.is_disabled("Undo")
}

test "the coach's tip wins the first play, and fools a teammate on the way" {
  tab = open_tab("/")
  make_move(tab, "up-left", "up-right")
  expect play_by_play(tab) == ["Look ↖ Pass ↗ Shooter open on H3"]
  expect place_of(tab, "rookie teammate on B3") == "translate(150.0 250.0)"
  expect place_of(tab, "rookie defender on E4") == "translate(450.0 350.0)"
  expect clock(tab) == "3 passes left"
}

test "a pass needs a look, and a different direction" {
  tab = open_tab("/")
  tab.click("Pass up")
  expect coach(tab) == "Choose where to look first."
  make_move(tab, "up", "up")
  expect coach(tab) == "Never throw where you look. Pick another direction."
  expect clock(tab) == "4 passes left"
}

test "a steal is explained, and can be taken back" {
  tab = open_tab("/")
  make_move(tab, "left", "up-right")
  expect play_by_play(tab) == ["Look ← Pass ↗ Stolen on F5"]
  expect coach(tab) == "The rookie was still in the lane."
  expect tab.count(css(".banner", text: "Stolen!")) == 1
  expect not tab.is_visible("Look left")
  tab.click("Take back that pass")
  expect tab.is_visible("Look left")
  expect play_by_play(tab) == [] and clock(tab) == "4 passes left"
  expect place_of(tab, "rookie teammate on C4") == "translate(250.0 350.0)"
}

test "a glance can pull a defender into the lane" {
  tab = open_tab("/")
  make_move(tab, "left", "up-left")
  expect play_by_play(tab) == ["Look ← Pass ↖ Stolen on B3"]
  expect coach(tab) == "The rookie stepped into the lane."
}

test "a teammate who's fooled out of the lane lets the ball go out" {
  tab = open_tab("/")
  make_move(tab, "down-left", "up-left")
  expect play_by_play(tab) == ["Look ↙ Pass ↖ Out of bounds"]
  expect coach(tab) == "Your own teammate saw the glance, and left the lane."
  expect tab.count(css(".banner", text: "Out of bounds")) == 1
}

test "the coach calls a thief what he was before the glance, though he's drawn as he is now" {
  tab = open_tab("/?play=13")
  make_move(tab, "down", "down-left")
  expect coach(tab) == "The sophomore stepped into the lane."
  expect place_of(tab, "veteran defender on D7") == "translate(350.0 650.0)"
  expect tab.count(css("#court [aria-label='veteran defender on D7'] .beard")) == 1
}

test "a shooter who's fooled out of the lane is named by the coach" {
  tab = open_tab("/?play=own-H3sr-E6tr-E6")
  make_move(tab, "up", "up-right")
  expect play_by_play(tab) == ["Look ↑ Pass ↗ Out of bounds"]
  expect coach(tab) == "Your own shooter saw the glance, and left the lane."
}

test "Undo takes back a look before it takes back a pass" {
  tab = open_tab("/")
  make_move(tab, "right", "up-left")
  tab.click("Look down")
  tab.click("Undo")
  expect play_by_play(tab) == ["Look → Pass ↖ Caught on C4"]
  expect tab.attribute("Look down", "aria-pressed") == "false"
  tab.click("Restart")
  expect clock(tab) == "4 passes left"
}

test "the clock runs out after four passes" {
  tab = open_tab("/")
  make_move(tab, "right", "up-left")
  make_move(tab, "left", "down-right")
  make_move(tab, "down", "up-left")
  expect clock(tab) == "1 pass left"
  make_move(tab, "left", "down-right")
  expect clock(tab) == "0 passes left"
  expect coach(tab) == "That was the last pass, and the shooter didn't get an open shot."
  expect tab.count(css(".banner", text: "Shot clock!")) == 1
}

test "the page and its playbook fit a narrow screen" {
  tab = open_tab("/?play=24")
  tab.resize(each(320, 390, 820), 800)
  expect not tab.overflows_horizontally(css("html"))
  tab.click("Playbook")
  expect not tab.overflows_horizontally(css("dialog"))
}

test "a shooter who catches the ball while he's guarded has to pass it on" {
  tab = open_tab("/?play=21")
  make_move(tab, "right", "left")
  expect play_by_play(tab) == ["Look → Pass ← Shooter guarded on B5"]
  expect coach(tab) == "The shooter is guarded, so he has to pass. Choose where he looks."
  expect tab.count(css("[aria-label='The ball, on B5']")) == 1
}

test "random clicks and keys never break the page" {
  set_time_limit(120s)
  open_tab("/?play=19").run_random_steps(80)
}

test "a pass to nobody goes out, and nobody is blamed" {
  tab = open_tab("/")
  make_move(tab, "down-right", "down")
  expect play_by_play(tab) == ["Look ↘ Pass ↓ Out of bounds"]
  expect coach(tab) == "Nobody was on that line."
}

test "How to play mentions the rematch" {
  tab = open_tab("/")
  tab.click("How to play")
  expect tab.has_text(css("dialog"), "Rematch opens the same play with everyone a veteran")
}

test "How to play explains the whiteboard" {
  tab = open_tab("/")
  tab.click("How to play")
  for words in ["Draw up a play", "Play it", "Copy link", "The arrow keys choose a square"] {
    expect tab.has_text(css("dialog"), words)
  }
}
