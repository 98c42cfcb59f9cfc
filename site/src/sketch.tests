import test_tabs { BrowserTab, css }
import ./whiteboard_helpers { button_on, notice, pictured, verdict_on, whiteboard_at, work_on }

with test_tabs

const first_play = "C3dr H3sr C4tr F5dr E6tr E6"

fn copy_of_first_play() -> BrowserTab {
  tab = whiteboard_at("/?play=1")
  tab.click("Copy this play")
  tab
}

fn move(tab: BrowserTab, way: Str, from: Str, to: Str) {
  match way {
    "mouse" => tab.drag(button_on(from), button_on(to))
    "flick" => {
      tab.point_at(button_on(from), 10.0, 10.0)
      tab.pointer_down()
      tab.point_at(button_on(to), 10.0, 10.0)
      tab.pointer_up()
    }
    "finger" => {
      (start, end) = (tab.bounding_box(button_on(from)), tab.bounding_box(button_on(to)))
      tab.finger_down(button_on(from), 10.0, 10.0)
      tab.finger_move(button_on(from), end.x - start.x + 10.0, end.y - start.y + 10.0)
      tab.finger_up()
    }
    else => for target in [button_on(from), "Move", button_on(to)] {
      if way == "taps" { tab.tap(target) } else { tab.click(target) }
    }
  }
}

test "a player can be moved to an empty square, with the ball, and not to a taken one" {
  set_time_limit(120s)
  way = each("mouse", "flick", "finger", "clicks", "taps")
  tab = copy_of_first_play()
  move(tab, way, "C3", "C4")
  expect pictured(tab) == first_play and notice(tab) == "That square is taken."
  move(tab, way, "E6", "I1")
  expect pictured(tab) == "I1tr C3dr H3sr C4tr F5dr I1"
  tab.click("Veteran")
  move(tab, way, "F5", "A7")
  expect pictured(tab) == "I1tv C3dr H3sr C4tr A7dr I1"
  for _ in 0..3 { tab.click("Undo") }
  expect pictured(tab) == first_play
}

test "a drag that ends off the court, or is interrupted, changes nothing" {
  tab = copy_of_first_play()
  way = each("off the court", "escape", "call")
  if way == "call" {
    tab.finger_down(button_on("C3"), 20.0, 20.0)
    tab.finger_move(button_on("C3"), 200.0, 20.0)
    tab.cancel_touch()
  } else {
    tab.point_at(button_on("C3"), 20.0, 20.0)
    tab.pointer_down()
    tab.point_at(button_on("A3"), 20.0, 20.0)
    expect ghost(tab) == "translate(50.0 250.0)" and pictured(tab) == first_play
    if way == "escape" {
      tab.press("escape")
    } else {
      tab.point_at(button_on("A3"), -65.0, 20.0)
      expect ghost(tab) == "translate(250.0 250.0)"
    }

    tab.pointer_up()
  }

  expect tab.count(css(".ghost-figure")) == 0 and pictured(tab) == first_play
  expect tab.attribute(button_on("C3"), "aria-selected") == "true"
}

fn ghost(tab: BrowserTab) -> Text? { tab.attribute(css(".ghost-figure .figure"), "transform") }

test "a move is called off by pressing Move again, or by any change, in this tab or another" {
  tab = copy_of_first_play()
  work_on(tab, "C3", ["Move"])
  match each("again", "here", "there") {
    "again" => tab.click("Move")
    "here" => tab.click("Veteran")
    else => work_on(whiteboard_at("/"), "C3", ["Remove", "Teammate"])
  }

  before = pictured(tab)
  tab.click(button_on("A1"))
  expect pictured(tab) == before
}
