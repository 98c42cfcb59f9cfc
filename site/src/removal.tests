// A drawn play leaves the Playbook only when Remove is pressed for that very play.
import random
import test_tabs { BoundingBox, BrowserTab, css, open_tab, wait }
import ./page_helpers { make_move, playbook_of }
import ./screen_helpers {
  Screen, is_box_in_sight, is_in_sight, laptop, open_on, phone, small_window,
}

with test_tabs

// These are newest first, as they're listed. Only their players' habits tell them apart.
const spellings = ["own-H3sv-F5dv-E6tr-E6", "own-H3sv-F5dv-E6tv-E6", "own-H3sr-F5dr-E6tr-E6"]

fn win_three_plays(tab: BrowserTab) {
  for spelling in reverse spellings {
    tab.visit("/?play={spelling}")
    make_move(tab, "up-left", "up-right")
  }

  tab.click("Playbook")
  wait(500ms)
}

fn bin(place: Int) -> Text { css(".drawn li:nth-child({place + 1}) > button") }

// Presses whatever is now in the middle of this part of the window, and waits half a second.
fn press_spot(tab: BrowserTab, spot: BoundingBox, by_finger: Bool) {
  front = css("dialog:not(:has(dialog)), html:not(:has(dialog))")
  origin = tab.bounding_box(front)
  (x, y) = (spot.x + spot.width / 2.0 - origin.x, spot.y + spot.height / 2.0 - origin.y)
  if by_finger {
    tab.finger_down(front, x, y)
    tab.finger_up()
  } else {
    tab.point_at(front, x, y)
    tab.pointer_down()
    tab.pointer_up()
  }

  wait(500ms)
}

fn expect_saved(tab: BrowserTab, kept: [Str]) {
  tab.reload()
  expect playbook_of(tab) == kept.map(spelling => "?play={spelling} Par 1 ★★★") + ["0 of 72 stars"]
}

test "five presses where a bin is remove nothing" {
  set_time_limit(120s)
  (way, place) = (each("finger", "mouse", "enter"), each(0..3))
  tab = open_on(if way == "finger" { phone } else { laptop }, "/")
  win_three_plays(tab)
  spot = tab.bounding_box(bin(place))
  if way == "enter" { tab.focus(bin(place)) }
  for _ in 0..5 {
    if way == "enter" { tab.press("enter") } else { press_spot(tab, spot, way == "finger") }
  }

  expect_saved(tab, spellings)
}

const question = "Remove this play and its stars?"

// Each of these plays has its defender on a square of his own.
fn spelling_with(defender: Str) -> Text { "own-{defender}dr-H3sr-E6tr-E6" }

fn file_plays(tab: BrowserTab) {
  for place, defender in defenders {
    card = "\{\"number\":{defenders.size - place},\"par\":1,\"stars\":3}"
    tab.store_file("drawn/{spelling_with(defender)}", card.bytes)
  }

  tab.reload()
  tab.click("Playbook")
  wait(500ms)
}

const defenders: List<Text> = [
  "A1", "B1", "C1", "D1", "E1", "F1", "G1", "H1", "I1", "A2", "B2", "C2",
]

test "whatever is pressed, a play goes only when Remove answers the question about it" {
  set_time_limit(120s)
  var rng = random.new(each(1, 2, 3))
  var kept = copy defenders
  tab = open_tab("/")
  file_plays(tab)
  for _ in 0..10 {
    place = rng.below(kept.size)
    tab.click(bin(place))
    expect tab.count(css("h2", text: question)) == 1 and tab.is_focused("Keep")
    expect tab.has_text(css("dialog dialog"), "rookie defender on {kept[place]}")
    match rng.below(6) {
      0 => tab.click("Keep")
      1 => tab.press("enter")
      2 => tab.press("escape")
      3 => {
        for _ in 0..2 { tab.press("escape") }
        tab.click("Playbook")
      }
      else => {
        tab.click("Remove")
        _ = kept.remove(place)
      }
    }

    expect not tab.is_visible(question) and tab.count(css(".drawn li")) == kept.size
  }

  expect kept.size < defenders.size
  expect_saved(tab, kept.map(spelling_with).map(spelling => spelling[..]))
}

// A finger is less exact than the bin's edge, and the browser gives its tap to a button nearby.
fn with_slack(box: BoundingBox) -> BoundingBox {
  BoundingBox {
    x: box.x - 16.0,
    y: box.y - 16.0,
    width: box.width + 32.0,
    height: box.height + 32.0,
  }
}

test "in any window, wherever a bin is scrolled to, Remove is in sight and well clear of it" {
  set_time_limit(120s)
  (width, height) = each((320, 454), (375, 553), (568, 270), (844, 340), (1280, 800))
  tab = open_on(Screen { width, height, has_touch: true }, "/")
  file_plays(tab)
  var asked = 0
  for turn in 0..24 {
    tab.scroll_by(css(".chooser"), 0.0, 25.0)
    in_sight = tab.bounding_boxes(css(".drawn li > button"))
      .filter(box => is_box_in_sight(box, height, rounding: 0.0))
    if in_sight.is_empty() { continue }
    spot = in_sight[turn % in_sight.size]
    press_spot(tab, spot, by_finger: true)
    expect not tab.bounding_box("Remove").overlaps(with_slack(spot))
    for target in [css("h2", text: question), "Keep", "Remove"] {
      expect is_in_sight(tab, target, height, rounding: 0.0)
    }

    tab.press("escape")
    asked += 1
  }

  expect asked >= 10
}

test "Keep and Escape leave the middle play, and two presses of Remove take only that one" {
  set_time_limit(120s)
  screen = each(phone, laptop)
  tab = open_on(screen, "/")
  win_three_plays(tab)
  for answer in ["Keep", "escape"] {
    tab.click(bin(1))
    expect tab.is_visible(question) and tab.is_focused("Keep")
    expect tab.texts(css("#removal-play")) == [
      "★★★ Par 1: veteran shooter on H3, veteran defender on F5, veteran teammate on E6 with the ball.",
    ]
    if answer == "Keep" { tab.click(answer) } else { tab.press(answer) }
    expect tab.count(css(".drawn li")) == 3 and tab.is_focused(bin(1))
  }

  tab.click(bin(1))
  spot = tab.bounding_box("Remove")
  press_spot(tab, spot, by_finger: screen.has_touch)
  expect tab.is_focused(css(".drawn"))
  press_spot(tab, spot, by_finger: screen.has_touch)
  expect_saved(tab, [spellings[0], spellings[2]])
}

test "a hint that's owed on a removed play is still owed" {
  set_time_limit(120s)
  tab = open_tab("/?play={spellings[0]}")
  make_move(tab, "up-left", "up-right")
  for target in ["Restart", "Hint", "Playbook", bin(0), "Remove"] { tab.click(target) }
  expect_saved(tab, [])
  make_move(tab, "up-left", "up-right")
  expect playbook_of(tab) == ["?play={spellings[0]} Par 1 ★★☆", "0 of 72 stars"]
}

test "the question stays with its play while another tab changes the list, and goes with it" {
  set_time_limit(120s)
  tab = open_tab("/")
  file_plays(tab)
  tab.click(bin(1))
  tab.store_file("drawn/{spelling_with("A1")}", none)
  tab.store_file("drawn/{spellings[0]}", `{"number":99,"par":1,"stars":3}`.bytes)
  tab.store_file("drawn/{spelling_with("C1")}", `{"number":98,"par":1,"stars":3}`.bytes)
  wait(500ms)
  expect tab.is_focused("Keep") and tab.has_text(css("#removal-play"), "defender on B1")
  if each(true, false) {
    tab.click("Remove")
  } else {
    tab.store_file("drawn/{spelling_with("B1")}", none)
  }

  wait(500ms)
  expect not tab.is_visible(question)
  kept = [copy spellings[0]] + defenders[2..].map(spelling_with)
  expect_saved(tab, kept.map(spelling => spelling[..]))
}

test "the question can still be answered after the phone is turned" {
  set_time_limit(120s)
  tab = open_on(small_window, "/")
  file_plays(tab)
  tab.click(bin(0))
  tab.resize(667, 331)
  wait(500ms)
  expect is_in_sight(tab, "Keep", 331, rounding: 0.0)
}
