import test_tabs { BrowserTab, css, open_tab }
import ./page_helpers { awards, make_move }
import ./whiteboard_helpers {
  button_on, copied_query, notice, open_whiteboard, pictured, press_keys, verdict_on, whiteboard_at,
}

with test_tabs

test "the arrows stop at the court's edge, and each digit presses its own tool" {
  tab = whiteboard_at("/")
  expect tab.is_focused(button_on("E4"))
  press_keys(tab, "up up up up left left left left left")
  expect tab.is_focused(button_on("A1"))
  expect tab.texts(css(".tray kbd")).join("") == "123456789"
  for (key, shown) in [
    ("3", "A1dr"), ("1", "A1sr"), ("5", "A1ss"), ("2", "A1ts"), ("6", "A1tv"), ("4", "A1tr"),
    ("7", "A1tr A1"), ("9", ""), ("backspace", "A1tr A1"), ("shift+9", "A1tr A1"),
    ("alt+9", "A1tr A1"), ("delete", ""),
  ] {
    tab.press(key)
    expect pictured(tab) == shown
  }
}

test "the keys pick a player up and put him down, and Escape puts him back before it closes" {
  tab = whiteboard_at("/")
  press_keys(tab, "1 right 2 7")
  way = each("enter", "space", "8", "Move")
  if way == "Move" { tab.press_in("Move", "enter") } else { tab.press(way) }
  press_keys(tab, "down down enter")
  expect pictured(tab) == "E4sr F6tr F6"
  press_keys(tab, "enter up up left enter")
  expect pictured(tab) == "E4sr F6tr F6" and notice(tab) == "That square is taken."
  press_keys(tab, "enter up escape")
  expect pictured(tab) == "E4sr F6tr F6" and tab.is_focused(button_on("E4"))
  tab.press("escape")
  expect tab.count(css("dialog")) == 0 and tab.is_focused("Playbook")
}

test "a Backspace that's held down undoes once" {
  tab = whiteboard_at("/")
  press_keys(tab, "1 6")
  tab.key_down("backspace")
  tab.key_repeat("backspace")
  tab.key_up("backspace")
  expect pictured(tab) == "E4sr"
}

test "nothing on the whiteboard moves the possession, or charges it a hint" {
  tab = open_tab("/?play=24")
  make_move(tab, "down-right", "up")
  tab.click("Look up")
  before = tab.screen()
  open_whiteboard(tab)
  for target in [button_on("A1"), "Copy this play", "Clear", "Undo", "Undo", css(".verdict")] {
    tab.click(target)
    press_keys(tab, "q o r h backspace")
  }

  tab.click("Close")
  expect tab.screen() == before and tab.stored(:local, "hinted") is none
  for (look, throw) in [("up", "down"), ("down", "up"), ("right", "down-right")] {
    make_move(tab, look, throw)
  }

  expect awards(tab) == ["Scored", "Made par", "No hints"]
}

test "a play can be drawn and sent by keyboard alone" {
  tab = open_tab("/")
  tab_to(tab, "Playbook", "tab")
  tab.press("enter")
  tab_to(tab, "Draw up a play", "tab")
  tab.press("enter")
  for (keys, said) in [
    ("", "Add a shooter."),
    ("right right right up 1", "Give someone the ball."),
    ("7", "The shooter is already open with the ball."),
    ("left left left down down down 2 7", "Par 1, with 3 ways to make it."),
  ] {
    press_keys(tab, keys)
    expect verdict_on(tab) == said
  }

  press_keys(tab, "right up tab tab tab enter")
  expect verdict_on(tab) == "Par 1, with 4 ways to make it."
  tab_to(tab, "Copy link", "shift+tab")
  tab.press("enter")
  expect copied_query(tab) == "play=own-H3sr-F5dr-E6tr-E6"
}

fn tab_to(tab: BrowserTab, target: Str, key: Str) {
  for _ in 0..8 {
    if not tab.is_focused(target) { tab.press(key) }
  }

  expect tab.is_focused(target)
}
