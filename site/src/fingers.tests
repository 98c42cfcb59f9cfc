// A touch with two or more fingers never changes the possession or the look.
import random { Rng }
import test_tabs { BrowserTab, css }
import ./page_helpers { clock, coach, make_move, play_by_play }
import ./screen_helpers { Screen, open_on, phone }
import ./whiteboard_helpers { open_whiteboard, pictured }

with test_tabs

const court = css("#court")

test "one finger slides to aim without scrolling, and two that rest and lift do nothing" {
  set_time_limit(120s)
  tab = open_on(phone, "/?play=4")
  before = tab.bounding_box(court)
  tab.finger_down(court, 750.0, 650.0)
  tab.finger_move(court, 750.0, 250.0)
  tab.finger_up()
  looking = "Looking up. Now pass in any other direction."
  expect coach(tab) == looking and tab.bounding_box(court) == before
  tab.finger_down(court, 450.0, 250.0, finger: 1)
  tab.finger_down(court, 150.0, 150.0, finger: 2)
  for finger in each([1, 2], [2, 1]) { tab.finger_up(finger: finger) }
  expect coach(tab) == looking and clock(tab) == "4 passes left"
}

// Two to four fingers land, slide and lift in any order, each on one of the targets. Some land
// after others have lifted, but one is always down.
fn fumble(tab: BrowserTab, edit rng: Rng, targets: [Str], while_down: fn()) {
  root = tab.bounding_box(css("html"))
  boxes = targets.map(target => tab.bounding_boxes(target))
  front = css("dialog, html:not(:has(dialog))")
  var down = List<Int>(), landed = 0
  count = 2 + rng.below(3)
  while landed < count or not down.is_empty() {
    choices = boxes[rng.below(boxes.size)]
    box = choices[rng.below(choices.size)]
    x = box.x - root.x + box.width * (0.1 + 0.8 * rng.float())
    y = box.y - root.y + box.height * (0.1 + 0.8 * rng.float())
    if not down.is_empty() and rng.below(4) == 0 {
      tab.finger_move(front, x, y, finger: down[rng.below(down.size)])
    } else if landed < count and (down.size < 2 or rng.below(2) == 0) {
      landed += 1
      down.push(landed)
      tab.finger_down(front, x, y, finger: landed)
    } else {
      tab.finger_up(finger: down.remove(rng.below(down.size)))
    }

    if landed > 1 { while_down() }
  }
}

// What's been played, and the look and the throw that the court and the coach show.
fn state_of(tab: BrowserTab) -> (List<Text>, Text, Int, Int) {
  (play_by_play(tab), coach(tab), tab.count(css(".blind")), tab.count(css(".lane.pointed")))
}

// This is tall enough to show all the controls without scrolling.
const tall_phone = Screen { ..phone, height: 1100 }

test "wherever several fingers go, they change nothing, and one finger works afterward" {
  set_time_limit(120s)
  var rng = random.new(each(1, 2))
  tab = open_on(tall_phone, "/?play=4")
  make_move(tab, "down", "up-left")
  if each(true, false) { tab.tap("Look left") }
  tab.hover(css("h1"))
  before = state_of(tab)
  passer = css("#court .ball")
  for _ in 0..10 {
    targets = [court, court, passer, css(".pad button"), css(".tools button"), css(".scoreboard")]
    fumble(tab, edit rng, targets.map(it => it[..]), () => { expect state_of(tab) == before })
  }

  tab.tap(passer)
  tab.finger_down(court, 450.0, 50.0)
  tab.finger_up()
  expect coach(tab) == "Looking up. Now pass in any other direction."
}

test "on the whiteboard, several fingers move nobody" {
  set_time_limit(120s)
  var rng = random.new(1)
  tab = open_on(tall_phone, "/?play=4")
  open_whiteboard(tab)
  tab.click("Copy this play")
  before = pictured(tab)
  for _ in 0..15 {
    targets = [css(".squares .taken"), css(".squares")]
    fumble(tab, edit rng, targets.map(it => it[..]), () => {})
    expect pictured(tab) == before
  }
}
