import test_tabs { BrowserTab, css, open_tab, wait }
import ./page_helpers { clock, coach, play_by_play }

with test_tabs

// In the first play, the passer is on E6, whose center is (450, 550).
fn click_court(tab: BrowserTab, x: F64, y: F64) {
  tab.point_at(css("#court"), x, y)
  tab.pointer_down()
  tab.pointer_up()
}

fn is_shaded(tab: BrowserTab, square: Str) -> Bool {
  tab.count(css(".blind[data-square={square}]")) == 1
}

fn lands_on(tab: BrowserTab, role: Str, square: Str) -> Bool {
  tab.count(css(".step.{role} .landing[data-square={square}]")) == 1
}

test "pointing previews who can see the glance, and where each of them will land" {
  tab = open_tab("/")
  tab.point_at(css("#court"), 250.0, 350.0)
  expect tab.count(css(".landing")) == 3
  expect lands_on(tab, "teammate", "B3") and lands_on(tab, "defender", "B2")
  expect lands_on(tab, "defender", "E4")

  // F6 is behind the passer's head, and H3 is behind the defender on F5.
  expect is_shaded(tab, "F6") and is_shaded(tab, "H3")
  expect not is_shaded(tab, "F5") and not is_shaded(tab, "G3") and not is_shaded(tab, "E6")
  expect clock(tab) == "4 passes left"
}

test "a player who'll be blocked gets a bar, and no landing" {
  tab = open_tab("/")
  tab.click("Look up")
  expect tab.count(css(".step.teammate .blocked")) == 1
  expect tab.count(css(".step.teammate .landing")) == 0
}

test "one click looks, and the next one throws" {
  tab = open_tab("/")
  click_court(tab, 250.0, 350.0)
  tab.point_at(css("#court"), 750.0, 250.0)
  expect tab.count(css(".lane")) == 7
  expect tab.attribute(css(".lane.pointed"), "data-direction") == "up-right"
  click_court(tab, 750.0, 250.0)
  wait(1.5s)
  expect play_by_play(tab) == ["Look ↖ Pass ↗ Shooter open on H3"]
}

test "a second click in the same place doesn't throw, and one on the passer lets him look again" {
  tab = open_tab("/")
  click_court(tab, 250.0, 350.0)
  click_court(tab, 250.0, 350.0)
  expect coach(tab) == "Never throw where you look. Pick another direction."
  click_court(tab, 450.0, 550.0)
  expect tab.count(css(".lane")) == 0 and clock(tab) == "4 passes left"
}

test "a finger chooses where it's lifted, and an interrupted touch chooses nothing" {
  tab = open_tab("/")
  tab.finger_down(css("#court"), 750.0, 550.0)
  tab.cancel_touch()
  expect tab.count(css(".landing")) == 0
  tab.finger_down(css("#court"), 750.0, 550.0)
  tab.finger_move(css("#court"), 450.0, 150.0)
  tab.finger_up()
  expect coach(tab) == "Looking up. Now pass in any other direction."
}

test "a press that's dragged off the picture chooses nothing" {
  tab = open_tab("/")
  tab.point_at(css("#court"), 750.0, 550.0)
  tab.pointer_down()
  tab.point_at(css("#court"), 990.0, 550.0)
  tab.pointer_up()
  expect coach(tab) == "Choose where to look, on the court or on the pad."
}

test "the box around the shooter shows where he'll be, and whether he'll be open" {
  tab = open_tab("/?play=7")
  expect tab.attribute(css(".room.guarded"), "transform") == "translate(650.0 250.0)"
  tab.hover("Look right")
  expect tab.attribute(css(".room.guarded, .room.open"), "transform") == "translate(550.0 250.0)"
  expect tab.count(css(".room.open")) == 1
  expect lands_on(tab, "shooter", "F3") and lands_on(tab, "defender", "H2")
}

// An SVG angle runs clockwise from the right, so up-left is 225 degrees and up-right is 315.
test "the eyes, the beam, the lane and the arrows all point the way that they say" {
  tab = open_tab("/")
  tab.click("Look up-left")
  tab.hover("Pass up-right")
  expect tab.attribute(css("g:has(> .chevrons)"), "transform")
    == "translate(450.0 550.0) rotate(225)"
  expect tab.attribute(css(".lane.pointed"), "transform") == "translate(450.0 550.0) rotate(315)"
  expect tab.attribute(css(".teammate .arrow"), "transform") == "translate(250.0 350.0) rotate(225)"
  expect style_of(tab, "[aria-label='Look up-left'] span").contains("225deg")
  expect style_of(tab, "[aria-label='rookie teammate on E6'] .pupils").contains("-2.7px -2.7px")
  expect tab.attribute(css(".blind[data-square=H3]"), "x") == "700"
  expect tab.attribute(css(".blind[data-square=H3]"), "y") == "200"
}

fn style_of(tab: BrowserTab, selector: Str) -> Text {
  tab.attribute(css(selector), "style") else ""
}
