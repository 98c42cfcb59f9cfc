import test_tabs { css, open_tab, wait }
import ./page_helpers { clock, coach, play_by_play }

with test_tabs

test "each key aims the way that it lies from S or K" {
  (look, throw, way) = each(
    ("q", "u", "up-left"),
    ("w", "i", "up"),
    ("e", "o", "up-right"),
    ("a", "j", "left"),
    ("d", "l", "right"),
    ("z", "m", "down-left"),
    ("x", ",", "down"),
    ("c", ".", "down-right"),
  )
  tab = open_tab("/")
  tab.press(look)
  expect coach(tab) == "Looking {way}. Now pass in any other direction."
  tab.press(throw)
  expect coach(tab) == "Never throw where you look. Pick another direction."
}

test "a play can be undone, restarted, won and left from the keyboard" {
  tab = open_tab("/")
  for key in ["d", "u", "backspace"] { tab.press(key) }
  expect clock(tab) == "4 passes left"
  for key in ["d", "u", "r", "h"] { tab.press(key) }
  expect coach(tab).starts_with("Try looking")
  for key in ["q", "o"] { tab.press(key) }
  wait(2s)
  expect play_by_play(tab) == ["Look ↖ Pass ↗ Shooter open on H3"]
  tab.press("enter")
  expect tab.address() == "/?play=2"
}

test "the keys do nothing behind a dialog" {
  tab = open_tab("/")
  tab.click("How to play")
  for key in ["q", "o", "escape"] { tab.press(key) }
  expect tab.count(css("dialog")) == 0 and clock(tab) == "4 passes left"
}

test "a key that's held down counts once" {
  tab = open_tab("/?play=2")
  tab.key_down("h")
  tab.key_repeat("h")
  tab.key_up("h")
  expect coach(tab) == "Try looking up. Ask again if you want the pass too."
}

test "the pads show the QWERTY letters, and How to play says that they name places" {
  tab = open_tab("/")
  expect tab.texts(css(".pad kbd")).join("") == "QWEADZXCUIOJLM,."
  tab.click("How to play")
  expect tab.has_text(css("dialog"), "name places on a QWERTY keyboard")
}
