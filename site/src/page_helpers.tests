// What the page tests share.
import test_tabs { BrowserTab, css, role, wait }
import ./choice
import ./pass { Move }
import ./play { Play }

pub fn make_move(tab: BrowserTab, look: Str, throw: Str) {
  tab.click("Look {look}")
  tab.click("Pass {throw}")
  wait(1.5s)
}

// The play that `?play=` opens with this spelling.
pub fn play_spelled(spelling: Str) -> Play {
  (choice.parse(spelling) else panic("it names a play")).entry().play
}

pub fn play_solution(tab: BrowserTab, play: Play, after_each: fn(Move) = ignore_move) {
  for move in play.solution {
    make_move(tab, move.look.label, move.throw.label)
    after_each(move)
  }
}

pub fn ignore_move(_move: Move) {}

// Each move is the key for its look, and the key for its pass.
pub fn press_moves(tab: BrowserTab, moves: Str) {
  for move in moves.split(' ') {
    for key in move.chars { tab.press("{key}") }
    wait(1.5s)
  }
}

pub fn heading(tab: BrowserTab) -> Text { tab.texts(css(".scoreboard > div")).join("") }

pub fn coach(tab: BrowserTab) -> Text { tab.texts(css(".coach")).join("") }

// What the page says of a broken link. A screen reader announces an alert.
pub fn apology(tab: BrowserTab) -> Text { tab.texts(role(:alert)).join("") }

pub fn clock(tab: BrowserTab) -> Text { tab.texts(css(".clock")).join("") }

pub fn play_by_play(tab: BrowserTab) -> List<Text> { tab.texts(css(".play-by-play li:has(span)")) }

// The stars that a score earned, by their labels.
pub fn awards(tab: BrowserTab) -> List<Text> { tab.texts(css(".result .earned")) }

// All three labels, whether or not their stars were earned.
pub fn score_card(tab: BrowserTab) -> List<Text> { tab.texts(css(".result li")) }

// How many stars the Playbook says have been won.
pub fn total(tab: BrowserTab) -> Text {
  tab.click("Playbook")
  text = tab.texts(css(".total")).join("")
  tab.click("Close")
  text
}

// The drawn plays in the Playbook, each as its address, its par and its stars, and then the total.
pub fn playbook_of(tab: BrowserTab) -> List<Text> {
  tab.click("Playbook")
  var lines = List<Text>()
  for i in 1..=tab.count(css(".drawn li")) {
    tile = ".drawn li:nth-child({i}) a"
    shown = tab.texts(css("{tile} > span:not(.sr-only)")).join(" ")
    lines.push("{tab.attribute(css(tile), "href") else ""} {shown}")
  }

  expect tab.is_visible("Drawn plays") == not lines.is_empty()
  lines.append(tab.texts(css(".total")))
  tab.click("Close")
  lines
}

// Where the player with this description is drawn.
pub fn place_of(tab: BrowserTab, player: Str) -> Text? {
  tab.attribute(css("#court .figure[aria-label='{player}']"), "transform")
}
