import test_tabs { BrowserTab, css, open_tab }
import ./page_helpers { clock, coach, make_move, play_by_play }
import ./whiteboard_helpers {
  button_on, notice, open_whiteboard, pictured, press_keys, verdict, whiteboard_at,
}

with test_tabs

test "the arrows stop at the court's edge, and each digit presses its own tool" {
  tab = whiteboard_at("/")
  expect tab.is_focused(button_on("E4"))
  press_keys(tab, "up up up up left left left left left")
  expect tab.is_focused(button_on("A1"))
  expect tab.texts(css(".tray kbd")).join("") == "123456789"
  for (key, shown) in [
    ("3", "A1dr"), ("1", "A1sr"), ("5", "A1ss"), ("2", "A1ts"), ("6", "A1tv"), ("4", "A1tr"),
    ("7", "A1tr A1"), ("9", ""), ("backspace", "A1tr A1"), ("shift+9", "A1tr A1"),
    ("alt+9", "A1tr A1"), ("delete", ""),
  ] {
    tab.press(key)
    expect pictured(tab) == shown
  }
}

test "the keys pick a player up and put him down, and Escape puts him back before it closes" {
  tab = whiteboard_at("/")
  press_keys(tab, "1 right 2 7")
  way = each("enter", "space", "8", "Move")
  if way == "Move" { tab.press_in("Move", "enter") } else { tab.press(way) }
  press_keys(tab, "down down enter")
  expect pictured(tab) == "E4sr F6tr F6"
  press_keys(tab, "enter up up left enter")
  expect pictured(tab) == "E4sr F6tr F6" and notice(tab) == "That square is taken."
  press_keys(tab, "enter up escape")
  expect pictured(tab) == "E4sr F6tr F6" and tab.is_focused(button_on("E4"))
  tab.press("escape")
  expect tab.count(css("dialog")) == 0 and tab.is_focused("Playbook")
}

test "a Backspace that's held down undoes once" {
  tab = whiteboard_at("/")
  press_keys(tab, "1 6")
  tab.key_down("backspace")
  tab.key_repeat("backspace")
  tab.key_up("backspace")
  expect pictured(tab) == "E4sr"
}

test "nothing on the whiteboard moves the possession, or charges it a hint" {
  tab = open_tab("/?play=24")
  make_move(tab, "down-right", "up")
  tab.click("Look up")
  before = tab.screen()
  open_whiteboard(tab)
  for target in [button_on("A1"), "Copy this play", "Clear", "Undo", "Undo", css(".verdict")] {
    tab.click(target)
    press_keys(tab, "q o r h backspace")
  }

  tab.click("Close")
  expect tab.screen() == before and tab.stored(:local, "hinted") is none
  for (look, throw) in [("up", "down"), ("down", "up"), ("right", "down-right")] {
    make_move(tab, look, throw)
  }

  expect tab.texts(css(".result .earned")) == ["Scored", "Made par", "No hints"]
}
