// A banner doesn't hide what it announces.
import test_tabs { BoundingBox, BrowserTab, becomes_true, css }
import ./court { Square }
import ./helpers { square_named }
import ./page_helpers { play_by_play, press_moves }
import ./screen_helpers { laptop, open_on, small_window }
import ./words

with test_tabs

// Waits for a banner, checks that it's all on the picture, and gives what it covers.
fn banner_saying(tab: BrowserTab, text: Str) -> BoundingBox {
  // With reduced motion, a banner has landed as soon as it shows.
  tab.set_reduced_motion(true)
  expect becomes_true(6s, () => tab.texts(css(".banner")) == [text])
  (box, picture) = (tab.bounding_box(css(".banner")), tab.bounding_box(css("#court")))
  shadow = 0.012 * picture.width
  covered = BoundingBox { ..box, width: box.width + shadow, height: box.height + shadow }
  expect covered.x >= picture.x and covered.x + covered.width <= picture.x + picture.width
  expect covered.y >= picture.y and covered.y + covered.height <= picture.y + picture.height
  covered
}

fn expect_clear(tab: BrowserTab, covered: BoundingBox, taker: Square) {
  player = "#court .figure[aria-label$=' on {words.square_name(taker)}']"
  boxes = tab.bounding_boxes(css("{player}, #court .ball"))
  expect boxes.size == 2 and not boxes.any(box => box.overlaps(covered))
}

fn squares_around(tab: BrowserTab, square: Square) -> BoundingBox {
  floor = tab.bounding_box(css("#court rect[fill='url(#parquet)']"))
  side = floor.width / 9.0
  BoundingBox {
    x: floor.x + F64(square.column - 1) * side,
    y: floor.y + F64(square.row - 1) * side,
    width: 3.0 * side,
    height: 3.0 * side,
  }
}

fn expect_score_in_sight(tab: BrowserTab, shooter: Square) {
  open = banner_saying(tab, "He's open!")
  expect_clear(tab, open, shooter)
  expect not open.overlaps(squares_around(tab, shooter))
  swish = banner_saying(tab, "Swish!")
  expect_clear(tab, swish, shooter)
  expect not tab.bounding_boxes(css("#court :is(.net, .backboard)")).any(box => box.overlaps(swish))
}

test "the banners for a score leave the shooter, his room and the hoop in sight" {
  set_time_limit(120s)
  (spelling, moves, square) = each(("7", "do", "F3"), ("12", "xu x. xu cl", "G4"))
  tab = open_on(each(laptop, small_window), "/?play={spelling}")
  press_moves(tab, moves)
  expect (play_by_play(tab).last() else "").ends_with("Shooter open on {square}")
  expect_score_in_sight(tab, square_named(square))
}

test "the banner for a steal leaves the thief and the ball in sight" {
  set_time_limit(120s)
  (spelling, moves, square) = each(("12", "qi", "E3"), ("13", "xm", "D7"))
  tab = open_on(each(laptop, small_window), "/?play={spelling}")
  press_moves(tab, moves)
  expect (play_by_play(tab).last() else "").ends_with("Stolen on {square}")
  expect_clear(tab, banner_saying(tab, "Stolen!"), square_named(square))
}

// Everyone in these plays is on one row. Each glance is away from the taker, so nobody steps.
test "on any row, each banner is whole, and clear of whoever took the last pass" {
  set_time_limit(120s)
  ((column, screen), row) = (each(("E", laptop), ("G", small_window)), each(1..=7))
  name = "{column}{row}"
  taker = square_named(name)
  tab = open_on(screen, "/?play=own-B{row}tr-{name}sr-B{row}")
  press_moves(tab, "al")
  expect_score_in_sight(tab, taker)

  tab.visit("/?play=own-A{row}sr-B{row}tr-{name}dr-B{row}")
  press_moves(tab, "al")
  expect_clear(tab, banner_saying(tab, "Stolen!"), taker)

  tab.visit("/?play=own-A{row}sr-B{row}tr-{name}tr-{name}")
  press_moves(tab, "dj al dj al")
  expect_clear(tab, banner_saying(tab, "Shot clock!"), taker)

  tab.click("Restart")
  press_moves(tab, "al")
  _ = banner_saying(tab, "Out of bounds")
}

test "a banner is low for a taker on row 4, high for row 5, and in the middle for nobody" {
  set_time_limit(120s)
  (spelling, moves, text, percent) = each(
    ("own-B4tr-E4sr-B4", "al", "He's open!", 86.0),
    ("own-B5tr-E5sr-B5", "al", "He's open!", 32.0),
    ("own-B4tr-E4sr-B4", "ai", "Out of bounds", 46.0),
  )
  tab = open_on(each(laptop, small_window), "/?play={spelling}")
  press_moves(tab, moves)
  _ = banner_saying(tab, text)
  (box, picture) = (tab.bounding_box(css(".banner")), tab.bounding_box(css("#court")))
  expect ((box.y + box.height / 2.0 - picture.y) / picture.height * 100.0).round() == percent
}
