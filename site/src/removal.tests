// A drawn play leaves the Playbook only when Remove is pressed for that very play.
import test_tabs { BoundingBox, BrowserTab, css, open_blank_tab, wait }
import ./page_helpers { make_move, playbook_of }

with test_tabs

// These are newest first, as they're listed. Only their players' habits tell them apart.
const links = ["own-H3sv-F5dv-E6tr-E6", "own-H3sv-F5dv-E6tv-E6", "own-H3sr-F5dr-E6tr-E6"]

fn with_three_plays(is_phone: Bool) -> BrowserTab {
  tab = open_blank_tab()
  tab.set_frame_rate(10)
  if is_phone {
    tab.add_touch_screen()
    tab.resize(375, 553)
  }

  for link in reverse links {
    tab.visit("/?play={link}")
    make_move(tab, "up-left", "up-right")
  }

  tab.click("Playbook")
  wait(500ms)
  tab
}

fn bin(place: Int) -> Text { css(".drawn li:nth-child({place + 1}) > button") }

// Presses whatever is now in the middle of this part of the window, and waits half a second.
fn press_spot(tab: BrowserTab, spot: BoundingBox, by_finger: Bool) {
  front = css("dialog:not(:has(dialog)), html:not(:has(dialog))")
  origin = tab.bounding_box(front)
  (x, y) = (spot.x + spot.width / 2.0 - origin.x, spot.y + spot.height / 2.0 - origin.y)
  if by_finger {
    tab.finger_down(front, x, y)
    tab.finger_up()
  } else {
    tab.point_at(front, x, y)
    tab.pointer_down()
    tab.pointer_up()
  }

  wait(500ms)
}

fn expect_saved(tab: BrowserTab, kept: [Str]) {
  tab.reload()
  expect playbook_of(tab) == kept.map(link => "?play={link} Par 1 ★★★") + ["0 of 72 stars"]
}

test "five presses where a bin is remove nothing" {
  set_time_limit(120s)
  (way, place) = (each("finger", "mouse", "enter"), each(0..3))
  tab = with_three_plays(is_phone: way == "finger")
  spot = tab.bounding_box(bin(place))
  if way == "enter" { tab.focus(bin(place)) }
  for _ in 0..5 {
    if way == "enter" { tab.press("enter") } else { press_spot(tab, spot, way == "finger") }
  }

  expect_saved(tab, links)
}
