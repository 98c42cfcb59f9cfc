// What the tests of the whiteboard share.
import test_tabs { BrowserTab, css, open_tab }

pub fn open_whiteboard(tab: BrowserTab) {
  tab.click("Playbook")
  tab.click("Draw up a play")
}

pub fn whiteboard_at(address: Str) -> BrowserTab {
  tab = open_tab(address)
  open_whiteboard(tab)
  tab
}

pub fn button_on(square: Str) -> Text { css("#square-{square}") }

// Chooses a square, and then presses each of these buttons.
pub fn work_on(tab: BrowserTab, square: Str, tools: [Str]) {
  tab.click(button_on(square))
  for tool in tools { tab.click(tool) }
}

// A screen reader announces a status.
pub fn verdict_on(tab: BrowserTab) -> Text { tab.texts(css(".verdict[role=status]")).join("") }
pub fn notice(tab: BrowserTab) -> Text { tab.texts(css(".advice [role=status]")).join("") }

// The players as they're pictured, and then the ball, as in "H3sr E6tr E6". Each is found by where
// he's drawn and how he's dressed, and his square has to say the same to a screen reader.
pub fn pictured(tab: BrowserTab) -> Text {
  var parts = List<Text>()
  for i in 1..=tab.count(css(".sketch .players > *")) {
    figure = css(".sketch .players > :nth-child({i})")
    ["figure", role, habit, _] = (tab.attribute(figure, "class") else "").split(' ').list() else {
      panic("a figure has a role and a habit")
    }

    square = square_under(tab, figure)
    expect tab.name_of(button_on(square)).starts_with("{habit} {role} on {square}")
    parts.push("{square}{role[..1]}{habit[..1]}")
  }

  if tab.count(css(".sketch .ball")) > 0 {
    square = square_under(tab, css(".sketch .ball"))
    expect tab.name_of(button_on(square)).ends_with(" with the ball")
    parts.push(square)
  }

  parts.join(" ")
}

fn square_under(tab: BrowserTab, target: Str) -> Text {
  place = (tab.attribute(target, "transform") else "").replace("translate(", "").replace(".0", "")
  [some(x), some(y)] = place.replace(")", "").words().list().map(it => it.to_int()) else {
    panic("it's drawn somewhere")
  }

  "{"ABCDEFGHI"[x / 100..x / 100 + 1]}{y / 100 + 1}"
}

pub fn press_keys(tab: BrowserTab, keys: Str) {
  for key in keys.words() { tab.press(key) }
}

// What follows the "?" of the whole address that was copied.
pub fn copied_query(tab: BrowserTab) -> Text {
  copied = tab.copied() else ""
  (page, query) = copied.cut('?')
  expect page.starts_with("http") and page.ends_with("/")
  query else ""
}
