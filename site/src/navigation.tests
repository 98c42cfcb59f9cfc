import test_tabs { BrowserTab, css, open_tab, wait }
import ./page_helpers { clock, make_move, place_of, play_by_play }

with test_tabs

fn heading(tab: BrowserTab) -> Text { tab.texts(css(".scoreboard > div")).join("") }

test "the playbook opens a play, and Back returns from it" {
  tab = open_tab("/?play=2")
  tab.click("Playbook")
  expect tab.count(css(".tile")) == 24
  tab.click(css(".tile", showing: "13. Quick Study"))
  expect heading(tab) == "Play 13 of 24 · Par 2 Quick Study"
  expect tab.count(css("dialog")) == 0
  tab.back()
  expect heading(tab) == "Play 2 of 24 · Par 1 Friendly Fire"
}

test "going on in the middle of a replay starts the next play afresh" {
  tab = open_tab("/")
  make_move(tab, "up-left", "up-right")
  tab.click("Next play")
  wait(5s)
  expect tab.address() == "/?play=2"
  expect clock(tab) == "4 passes left" and tab.count(css(".headline")) == 0
  expect place_of(tab, "rookie shooter on F4") == "translate(550.0 350.0)"
}

test "an address that names no play opens the first" {
  expect heading(open_tab("/?play=99")) == "Play 1 of 24 · Par 1 Look Left, Pass Right"
}

test "a pickup game's address gives a friend the same play" {
  tab = open_tab("/")
  tab.click("Playbook")
  tab.click("Medium")
  expect heading(tab).starts_with("Medium pickup game · Par 3")
  friend = open_tab(tab.address(), browser: "friend")
  expect heading(friend) == heading(tab)
  expect tab.count(css("#court .figure")) == 10
  ball = css("#court .ball")
  expect friend.attribute(ball, "transform") == tab.attribute(ball, "transform")
}

test "a sophomore who has been fooled is drawn as a veteran, until that's undone" {
  tab = open_tab("/?play=13")
  make_move(tab, "left", "up-left")
  expect place_of(tab, "veteran defender on C6") == "translate(250.0 550.0)"
  expect tab.count(css("#court .headband")) == 0 and tab.count(css("#court .beard")) == 2
  tab.click("Undo")
  expect tab.count(css("#court .headband")) == 2 and tab.count(css("#court .beard")) == 0
}

test "the last play is won at the buzzer, and leads on to a pickup game" {
  tab = open_tab("/?play=24")
  make_move(tab, "down-right", "up")
  make_move(tab, "up", "down")
  make_move(tab, "down", "up")
  make_move(tab, "right", "down-right")
  expect play_by_play(tab)[3].contains("Shooter open") and clock(tab) == "0 passes left"
  tab.click("Next play")
  expect heading(tab).starts_with("Hard pickup game · Par 4")
}

// The players are checked here because a browser deals them by other code than the rules' tests
// run.
test "a pickup address that has been shared opens the play that it always has" {
  tab = open_tab("/?play=hard-42")
  expect heading(tab) == "Hard pickup game · Par 4 Street Ball No. 42"
  expect tab.count(css("[aria-label='The ball, on I1']")) == 1
  for player in [
    "sophomore teammate on I1",
    "veteran shooter on I4",
    "veteran teammate on A3",
    "veteran teammate on C3",
    "veteran teammate on G3",
    "sophomore defender on I2",
    "sophomore defender on I3",
    "rookie defender on B3",
    "rookie defender on F4",
    "veteran defender on C2",
  ] {
    expect place_of(tab, player) is not none
  }
}

test "a pickup game leads on to another at the same level" {
  tab = open_tab("/?play=easy-42")
  for move in pickup.deal(42, :easy).solution { make_move(tab, move.look.label, move.throw.label) }
  tab.click("Next play")
  expect tab.address().starts_with("/?play=easy-") and tab.address() != "/?play=easy-42"
  expect heading(tab).starts_with("Easy pickup game · Par 2") and clock(tab) == "4 passes left"
}
