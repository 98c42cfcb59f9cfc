// The court is the game, so it has to be in sight in a window of any shape.
import test_tabs { BrowserTab, css, open_tab }

with test_tabs

// A pixel is allowed for rounding.
fn is_in_sight(tab: BrowserTab, target: Str, height: Int) -> Bool {
  box = tab.bounding_box(target)
  box.y >= -1.0 and box.y + box.height <= F64(height) + 1.0
}

test "a phone on its side shows the whole court" {
  tab = open_tab("/")
  tab.resize(667, 331)
  expect is_in_sight(tab, css("#court"), 331)
}
