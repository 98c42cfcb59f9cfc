import test_tabs { css, open_tab, wait }
import ./page_helpers {
  apology, awards, clock, heading, make_move, place_of, play_by_play, play_solution, play_spelled,
  playbook_of,
}

with test_tabs

test "the playbook opens a play, and Back returns from it" {
  tab = open_tab("/?play=2")
  tab.click("Playbook")
  expect tab.count(css(".tile")) == 24
  tab.click(css(".tile", showing: "13. Quick Study"))
  expect heading(tab) == "Play 13 of 24 · Par 2 Quick Study"
  expect tab.count(css("dialog")) == 0
  tab.back()
  expect heading(tab) == "Play 2 of 24 · Par 1 Friendly Fire"
}

test "going on in the middle of a replay starts the next play afresh" {
  tab = open_tab("/")
  make_move(tab, "up-left", "up-right")
  tab.click("Next play")
  wait(5s)
  expect tab.address() == "/?play=2"
  expect clock(tab) == "4 passes left" and tab.count(css(".banner")) == 0
  expect place_of(tab, "rookie shooter on F4") == "translate(550.0 350.0)"
}

const sent_to_first = "That link doesn't lead to a play, so here's play 1 instead."

test "a link opens the play that it names, or the page says that it couldn't" {
  (spelling, title) = each(
    ("2", "Play 2 of 24 · Par 1 Friendly Fire"),
    ("13", "Play 13 of 24 · Par 2 Quick Study"),
    ("easy-42", "Easy pickup game · Par 2 Street Ball No. 42"),
  )
  sent =
    each("", "(", "%20", "-") + spelling + each("", ".", ",", ")", "/", "%20", "%E2%80%9D", "%FF")
  tab = open_tab("/?play={sent}")
  if sent == spelling {
    expect heading(tab) == title and apology(tab) == ""
  } else {
    expect heading(tab).starts_with("Play 1 of 24") and apology(tab) == sent_to_first
  }
}

test "whatever a link holds, the page never changes it without saying so" (bytes: List<u8>) {
  address = "/?play=" + bytes.map(byte => "%{byte.hex(2)}").join("")
  tab = open_tab(address)
  is_changed = not bytes.is_empty() and tab.address() != address
  expect apology(tab) == (if is_changed { sent_to_first } else { "" })
}

test "a broken link is owned up to once, and its text isn't shown" {
  tab = open_tab("/?play={each("25", "99", "0", "%3Cb%3E", "%00")}")
  expect heading(tab) == "Play 1 of 24 · Par 1 Look Left, Pass Right"
  expect tab.address() == "/?play=1" and apology(tab) == sent_to_first
  others = tab.screen().lines().filter(line => line != sent_to_first)
  tab.reload()
  expect apology(tab) == "" and tab.screen().lines() == others
}

test "an address that names a play, or doesn't try to, gets no message" {
  (address, opened) = each(
    ("/", "Play 1 of 24"),
    ("/?play=", "Play 1 of 24"),
    ("/?from=mail", "Play 1 of 24"),
    ("/?play=007", "Play 7 of 24"),
    ("/?play=7&from=mail", "Play 7 of 24"),
    ("/?play=hard-42", "Hard pickup game · Par 4 Street Ball No. 42"),
  )
  tab = open_tab(address)
  expect heading(tab).starts_with(opened) and apology(tab) == ""
}

test "the message goes for good at the first look, hint or change of play" {
  tab = open_tab("/?play=25")
  expect apology(tab) == sent_to_first
  match each("pad", "key", "court", "hint", "playbook", "pickup") {
    "pad" => tab.click("Look up")
    "key" => tab.press("w")
    "court" => tab.click(css("#court"))
    "hint" => tab.click("Hint")
    way => {
      tab.click("Playbook")
      tab.click(if way == "pickup" { "Easy" } else { css(".tile", showing: "13. Quick Study") })
      expect apology(tab) == ""
      tab.back()
    }
  }

  expect apology(tab) == ""
  tab.press("r")
  expect apology(tab) == "" and tab.address() == "/?play=1"
}

test "the message stays through anything else" {
  tab = open_tab("/?play=25")
  tab.hover("Look up")
  for key in ["o", "r", "backspace"] { tab.press(key) }
  for label in ["Sound", "How to play", "Close"] { tab.click(label) }
  wait(10m)
  expect apology(tab) == sent_to_first
}

test "a pickup game's address gives a friend the same play" {
  tab = open_tab("/")
  tab.click("Playbook")
  tab.click("Medium")
  expect heading(tab).starts_with("Medium pickup game · Par 3")
  friend = open_tab(tab.address(), browser: "friend")
  expect heading(friend) == heading(tab)
  expect tab.count(css("#court .figure")) == 10
  ball = css("#court .ball")
  expect friend.attribute(ball, "transform") == tab.attribute(ball, "transform")
}

test "the last play is won at the buzzer, and leads on to a pickup game" {
  tab = open_tab("/?play=24")
  make_move(tab, "down-right", "up")
  make_move(tab, "up", "down")
  make_move(tab, "down", "up")
  make_move(tab, "right", "down-right")
  expect play_by_play(tab)[3].contains("Shooter open") and clock(tab) == "0 passes left"
  tab.click("Next play")
  expect heading(tab).starts_with("Hard pickup game · Par 4")
}

// The players are checked here because a browser deals them by other code than the rules' tests
// run.
test "a pickup address that has been shared opens the play that it always has" {
  tab = open_tab("/?play=hard-42")
  expect heading(tab) == "Hard pickup game · Par 4 Street Ball No. 42"
  expect tab.count(css("[aria-label='The ball, on I1']")) == 1
  for player in [
    "sophomore teammate on I1",
    "veteran shooter on I4",
    "veteran teammate on A3",
    "veteran teammate on C3",
    "veteran teammate on G3",
    "sophomore defender on I2",
    "sophomore defender on I3",
    "rookie defender on B3",
    "rookie defender on F4",
    "veteran defender on C2",
  ] {
    expect place_of(tab, player) is not none
  }
}

test "a pickup game leads on to another at the same level" {
  tab = open_tab("/?play=easy-42")
  play_solution(tab, play_spelled("easy-42"))
  tab.click("Next play")
  expect tab.address().starts_with("/?play=easy-") and tab.address() != "/?play=easy-42"
  expect heading(tab).starts_with("Easy pickup game · Par 2") and clock(tab) == "4 passes left"
}

test "a drawn play's link opens it, and it leads on to the first unwon set play" {
  tab = open_tab("/?play=1")
  make_move(tab, "up-left", "up-right")
  tab.visit("/?play=own-H3sr-F5dv-E6ts-E6")
  expect heading(tab) == "Drawn play · Par 1 From the Whiteboard" and apology(tab) == ""
  expect tab.count(css("#court .figure")) == 3
  expect place_of(tab, "rookie shooter on H3") == "translate(750.0 250.0)"
  expect place_of(tab, "veteran defender on F5") == "translate(550.0 450.0)"
  expect place_of(tab, "sophomore teammate on E6") == "translate(450.0 550.0)"
  expect tab.count(css("[aria-label='The ball, on E6']")) == 1
  make_move(tab, "up", "up-right")
  expect awards(tab) == ["Scored", "Made par", "No hints"]
  tab.click("Next play")
  expect tab.address() == "/?play=2"
}

test "a set play leads on to the next even if that's won, and a drawn play's rematch doesn't" {
  set_time_limit(120s)
  tab = open_tab("/?play=2")
  make_move(tab, "up", "up-right")
  tab.visit("/?play=1")
  make_move(tab, "up-left", "up-right")
  tab.click("Next play")
  expect tab.address() == "/?play=2"
  tab.visit("/?play=rematch-own-H3sr-F5dr-E6tr-E6")
  make_move(tab, "up-left", "up-right")
  tab.click("Next play")
  expect tab.address() == "/?play=3" and playbook_of(tab) == ["6 of 72 stars"]
}

test "a link to a drawing that couldn't be played, or that's spelled another way, is broken" {
  spelling = each(
    "own-H3sr-H4dr-E6tr-E6",  // It can't be won.
    "own-H3sr-F5dr-E6tr-H3",  // It's won already.
    "own-H3sr-F5dr-E6tr-F5",  // A defender has the ball.
    "own-H3sr-F5dr-E6tr-A1",  // Nobody has it.
    "own-H3sr-E6dr-E6tr-E6",
    "own-H3sr-E6sr-E6",
    "own-H3tr-E6tr-E6",
    "own-A1dr-B1dr-C1dr-D1dr-E1dr-F1dr-H3sr-E6tr-E6",
    "own-A1tr-B1tr-C1tr-D1tr-H3sr-E6tr-E6",
    "own-E6tr-H3sr-E6",
    "own-h3sr-e6tr-e6",
    "own-H3sr-E6tr-E6.",
    "own-J3sr-E6tr-E6",
    "own-H3sr-E8tr-E8",
    "own-%C3%A9sr-E6tr-E6",
    "own-E6",
  )
  tab = open_tab("/?play={spelling}")
  expect tab.address() == "/?play=1" and apology(tab) == sent_to_first
}

test "a drawn play's link is broken wherever it's cut short" {
  spelling = "own-H3sr-F5dr-E6tr-E6"
  tab = open_tab("/?play={spelling[..each(1..spelling.size)]}")
  expect tab.address() == "/?play=1" and apology(tab) == sent_to_first
}
