// The court is the game, so it has to be in sight in a window of any shape.
import test_tabs { becomes_true, css, open_blank_tab, open_tab, wait }
import ./page_helpers { apology, press_moves }
import ./playbook
import ./screen_helpers { Screen, is_in_sight, laptop, open_on, phone, small_window }
import ./whiteboard_helpers { button_on, copied_query, open_whiteboard, verdict_on, whiteboard_at }

with test_tabs

test "a phone on its side shows the whole court" {
  tab = open_on(Screen { width: 667, height: 331 }, "/")
  expect is_in_sight(tab, css("#court"), 331)
}

test "a phone on its side keeps the court in sight while the pads are used" {
  tab = open_on(Screen { width: 667, height: 331 }, "/")
  tab.scroll_by(css("#court"), 0.0, 120.0)
  expect is_in_sight(tab, css(".pads"), 331) and is_in_sight(tab, css("#court"), 331)
}

// These run from a small phone to a large monitor, either way up, and straddle each change of
// layout.
const widths = [320, 390, 544, 545, 667, 800, 801, 932, 1280, 1920]
const heights = [260, 331, 400, 454, 553, 664, 800, 1100]

test "in any window, all of the court can be seen at once, and is large enough to play on" {
  set_time_limit(120s)
  tab = open_tab("/")
  for width in widths {
    for height in heights {
      tab.resize(width, height)
      court = tab.bounding_box(css("#court"))
      expect court.height <= F64(height)
      expect court.width >= min(400.0, 0.6 * F64(min(width, height)))
      expect not tab.overflows_horizontally(css("html, .masthead, .scoreboard, .bench"))
      expect not court.overlaps(tab.bounding_box(css(".bench")))
    }
  }
}

test "on a phone, a winning play runs back where it can be seen" {
  tab = open_on(small_window, "/")
  for (x, y) in [(250.0, 350.0), (750.0, 250.0)] {
    tab.finger_down(css("#court"), x, y)
    tab.finger_up()
  }

  expect becomes_true(3s, () => tab.is_visible("Full speed"))
  expect is_in_sight(tab, css("#court"), 553)
}

// Phones either way up, a tablet, a small window, and a laptop that's zoomed in.
const windows = [(320, 454), (390, 664), (568, 270), (844, 340), (700, 700), (800, 600), (911, 416)]

test "however a possession ends, the court is in sight, and Enter is ready for what comes next" {
  set_time_limit(120s)
  (width, height) = windows[each(0..windows.size)]
  (moves, banner, next) = each(
    ("qo", "He's open!", "Next play"),
    ("ao", "Stolen!", "Take back that pass"),
    ("c,", "Out of bounds", "Take back that pass"),
    ("du a. xu a.", "Shot clock!", "Take back that pass"),
  )
  tab = open_on(Screen { width, height }, "/?play=1")
  press_moves(tab, moves)
  expect tab.texts(css(".banner")) == [banner]
  expect is_in_sight(tab, css("#court"), height) and tab.is_focused(next)
}

test "on a phone, a score leaves the court and all three buttons in sight, and Enter goes on" {
  set_time_limit(120s)
  tab = open_on(each(phone, small_window), "/?play=7")
  press_moves(tab, "do")
  for target in [css("#court"), "Run it back", "Rematch", "Next play"] {
    expect is_in_sight(tab, target, 553)
  }

  expect not tab.overflows_horizontally(css("html"))
  tab.press("enter")
  expect tab.address() == "/?play=8"
}

test "at any width, the three buttons after a score fit in one row" {
  set_time_limit(120s)
  tab = open_on(Screen { ..laptop, has_touch: each(true, false) }, "/?play=7")
  press_moves(tab, "do")

  // The icons go between 344 and 345, and again in two columns, at about 684.
  for width in widths[..] + [344, 345, 684] {
    tab.resize(width, 400)
    expect not tab.overflows_horizontally(css("html, .result, .result > div, .result button"))
    boxes = tab.bounding_boxes(css(".result button"))
    expect boxes.size == 3 and boxes.all(box => box.y == boxes[0].y)
  }
}

test "a play that's run back again can be seen, wherever the page was scrolled to" {
  set_time_limit(120s)
  (width, height) = windows[each(0..windows.size)]
  tab = open_on(Screen { width, height }, "/?play=1")
  press_moves(tab, "qo")
  wait(5s)
  tab.scroll_by(css("#court"), 0.0, 2000.0)
  tab.click("Run it back")
  expect becomes_true(1s, () => tab.is_visible("Full speed"))
  expect is_in_sight(tab, css("#court"), height)
}

test "on a phone, a link with a full stop says that it's broken, until the first look" {
  tab = open_on(small_window, "/")
  tab.store(:local, "record", `{"best":{"Look Left, Pass Right":3,"Friendly Fire":1}}`)
  tab.visit("/?play=hard-42.")
  expect tab.address() == "/?play=3" and tab.has_text(css(".eyebrow"), "Play 3 of 24")
  expect apology(tab) == "That link doesn't lead to a play, so here's play 3 instead."
  expect is_in_sight(tab, css("[role=alert]"), 553)
  tab.click("Look up")
  expect apology(tab) == ""
}

test "in any window, a broken link's message is in sight, and nothing moves when it goes" {
  set_time_limit(120s)

  // The longest tip pushes the court the farthest down.
  longest = playbook.entries.max_by(entry => entry.tip.size) else panic("There are plays.")
  won = playbook.entries.filter(entry => entry.name != longest.name)
  tab = open_blank_tab()
  tab.store(:local, "record", "\{\"best\":\{{won.map(it => "\"{it.name}\":1").join(",")}}}")
  tab.visit("/?play=25")
  expect tab.is_visible(longest.name)
  for width in widths {
    for height in heights {
      tab.resize(width, height)
      expect is_in_sight(tab, css("[role=alert]"), height)
      expect not tab.overflows_horizontally(css("html, [role=alert]"))
    }
  }

  (width, height) = windows[0]
  tab.resize(width, height)
  before = tab.bounding_boxes(css("#court, .pads"))
  tab.press("w")
  expect apology(tab) == "" and tab.bounding_boxes(css("#court, .pads")) == before
}

test "on a phone, a play can be drawn and sent by taps, with the whole whiteboard in sight" {
  set_time_limit(120s)
  tab = open_on(phone, "/")
  steps: List<(List<Text>, Text)> = [
    (["Playbook", "Draw up a play"], "Add a shooter."),
    ([button_on("H3"), "Shooter"], "Give someone the ball."),
    (["Give ball"], "The shooter is already open with the ball."),
    ([button_on("E6"), "Teammate", "Give ball"], "Par 1, with 3 ways to make it."),
    ([button_on("F5"), "Defender", "Copy link"], "Par 1, with 4 ways to make it."),
  ]
  for (taps, said) in steps {
    for target in taps { tab.tap(target) }
    expect verdict_on(tab) == said and is_in_sight(tab, css(".easel"), 553)
    expect not tab.overflows_horizontally(css("html, dialog"))
  }

  expect copied_query(tab) == "play=own-H3sr-F5dr-E6tr-E6"
  for box in tab.bounding_boxes(css("dialog button")) { expect min(box.width, box.height) >= 32.0 }
}

test "in any window, the whiteboard's court and verdict are in sight, and each square is where it's drawn" {
  set_time_limit(120s)
  tab = whiteboard_at("/")
  for target in [button_on("I1"), "Shooter", "Give ball"] { tab.click(target) }
  for width in widths {
    for height in heights {
      tab.resize(width, height)
      expect is_in_sight(tab, css(".sketch"), height) and is_in_sight(tab, css(".verdict"), height)
      expect not tab.overflows_horizontally(css("html, dialog, dialog header, .tray button"))
      (floor, squares) =
        (tab.bounding_box(css(".sketch rect[fill]")), tab.bounding_box(css(".squares")))
      expect (floor.x - squares.x).abs() < 1.5 and (floor.width - squares.width).abs() < 1.5
      expect (floor.y - squares.y).abs() < 1.5 and (floor.height - squares.height).abs() < 1.5
      expect tab.bounding_box(css(".sketch")).width >= min(400.0, 0.6 * F64(min(width, height)))
    }
  }
}

// A touch screen has a wider Close button, which leaves the title less room.
test "on a phone, the whiteboard's title is whole, and its court, verdict and tools are in sight" {
  set_time_limit(120s)
  tab = open_on(phone, "/")
  open_whiteboard(tab)
  for (width, height) in [(375, 553), (369, 553), (390, 664), (412, 732), (430, 740)] {
    tab.resize(width, height)
    title = css("dialog h2")
    expect tab.texts(title) == ["Whiteboard"] and not tab.overflows_horizontally(title)
    expect not tab.bounding_box(title).overlaps(tab.bounding_box(css(".edits")))
    expect is_in_sight(tab, css(".easel"), height)
  }
}
