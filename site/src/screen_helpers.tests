// What the tests of layout and touch share.
import test_tabs { BoundingBox, BrowserTab, open_blank_tab }

pub data Screen { width: Int, height: Int, has_touch: Bool = false }

pub const laptop = Screen { width: 1280, height: 800 }
pub const phone = Screen { width: 375, height: 553, has_touch: true }

// A phone's size, but with a mouse, for which the buttons are smaller.
pub const small_window = Screen { ..phone, has_touch: false }

// These tests run in Chromium, where fewer frames make them quicker.
pub fn open_on(screen: Screen, address: Str) -> BrowserTab {
  tab = open_blank_tab()
  if screen.has_touch { tab.add_touch_screen() }
  tab.resize(screen.width, screen.height)
  tab.set_frame_rate(10)
  tab.visit(address)
  tab
}

// Whether all of the target is in a window of this height, give or take some pixels for rounding.
pub fn is_in_sight(tab: BrowserTab, target: Str, height: Int, rounding: F64 = 1.0) -> Bool {
  is_box_in_sight(tab.bounding_box(target), height, rounding)
}

pub fn is_box_in_sight(box: BoundingBox, height: Int, rounding: F64) -> Bool {
  box.y >= -rounding and box.y + box.height <= F64(height) + rounding
}
