import test_tabs { becomes_true, css, open_tab, wait }
import ./page_helpers { clock, make_move, place_of, play_by_play }

with test_tabs

test "a winning play is rewound, run again at full speed, and finished with a shot" {
  tab = open_tab("/")
  make_move(tab, "up-left", "up-right")
  expect tab.is_visible("He's open!")
  expect becomes_true(2s, () => tab.is_visible("Full speed"))
  expect place_of(tab, "rookie defender on F5") is not none
  expect becomes_true(600ms, () => not tab.is_visible("Full speed"))
  expect place_of(tab, "rookie defender on E4") == "translate(450.0 350.0)"
  expect becomes_true(2s, () => tab.is_visible("Swish!"))
  expect tab.attribute(css(".trail"), "points") == "450.0 550.0 750.0 250.0"

  tab.click("Run it back")
  expect becomes_true(1s, () => tab.is_visible("Full speed"))
  expect clock(tab) == "3 passes left"
}

test "nothing is given away, and nothing can be thrown, while the ball is in the air" {
  tab = open_tab("/")
  tab.click("Look right")
  tab.click("Pass up-left")
  tab.click("Look left")
  tab.click("Pass down-right")
  expect play_by_play(tab) == ["Look → Pass ↖ …"]
  wait(2s)
  expect play_by_play(tab) == ["Look → Pass ↖ Caught on C4"]
}

test "a restart stops the film, whenever it comes" {
  tab = open_tab("/")
  tab.click("Look up-left")
  tab.click("Pass up-right")
  wait(each(300ms, 1400ms, 2300ms, 3200ms))
  tab.click("Restart")
  wait(5s)
  expect place_of(tab, "rookie defender on F5") == "translate(550.0 450.0)"
  expect tab.count(css(".banner")) == 0 and clock(tab) == "4 passes left"
}

test "the replay of a longer play begins at the start, and traces every pass" {
  tab = open_tab("/?play=4")
  make_move(tab, "right", "up-left")
  make_move(tab, "left", "down-left")
  expect becomes_true(2s, () => tab.is_visible("Full speed"))
  expect place_of(tab, "rookie shooter on D5") == "translate(350.0 450.0)"
  wait(3s)
  expect tab.attribute(css(".trail"), "points") == "750.0 550.0 450.0 250.0 250.0 450.0"
}
