// The court is the game, so it has to be in sight in a window of any shape.
import test_tabs { BrowserTab, becomes_true, css, open_tab }

with test_tabs

// A pixel is allowed for rounding.
fn is_in_sight(tab: BrowserTab, target: Str, height: Int) -> Bool {
  box = tab.bounding_box(target)
  box.y >= -1.0 and box.y + box.height <= F64(height) + 1.0
}

test "a phone on its side shows the whole court" {
  tab = open_tab("/")
  tab.resize(667, 331)
  expect is_in_sight(tab, css("#court"), 331)
}

// These run from a small phone to a large monitor, either way up, and straddle each change of
// layout.
const widths = [320, 390, 544, 545, 667, 800, 801, 932, 1280, 1920]
const heights = [260, 331, 400, 454, 553, 664, 800, 1100]

test "in any window, all of the court can be seen at once, and is large enough to play on" {
  set_time_limit(120s)
  tab = open_tab("/")
  for width in widths {
    for height in heights {
      tab.resize(width, height)
      court = tab.bounding_box(css("#court"))
      expect court.height <= F64(height)
      expect court.width >= min(400.0, 0.6 * F64(min(width, height)))
      expect not tab.overflows_horizontally(css("html, .masthead, .scoreboard, .bench"))
      expect not court.overlaps(tab.bounding_box(css(".bench")))
    }
  }
}

test "on a phone, a winning play runs back where it can be seen" {
  tab = open_tab("/")
  tab.resize(375, 553)
  for (x, y) in [(250.0, 350.0), (750.0, 250.0)] {
    tab.finger_down(css("#court"), x, y)
    tab.finger_up()
  }

  expect becomes_true(3s, () => tab.is_visible("Full speed"))
  expect is_in_sight(tab, css("#court"), 553)
}
