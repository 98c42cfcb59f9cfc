import test_tabs { BrowserTab, css, open_tab }
import ./whiteboard_helpers { whiteboard_at, work_on }

with test_tabs

fn ball_in(tab: BrowserTab, tile: Str) -> Text? {
  tab.attribute(css("{tile} .holder"), "transform")
}

test "each set play's picture marks who has the ball" {
  tab = open_tab("/")
  tab.click("Playbook")
  for i, entry in playbook.entries {
    ball = entry.play.start.ball()
    expect ball_in(tab, ".tile[href='?play={i + 1}']")
      == "translate({ball.column * 100 + 50}.0 {ball.row * 100 + 50}.0)"
  }
}

test "a drawn play's picture has its players, and marks who has the ball" {
  tab = whiteboard_at("/?play=1")
  tab.click("Copy this play")
  work_on(tab, "C4", ["Give ball"])
  work_on(tab, "C3", ["Remove"])
  tab.click("Play it")
  tab.click("Playbook")
  expect ball_in(tab, ".drawn") == "translate(250.0 350.0)"
  expect tab.count(css(".drawn .teammate")) == 2
  expect tab.count(css(".drawn .shooter[cx='750'][cy='250']")) == 1
  expect tab.count(css(".drawn .defender[cx='550'][cy='450']")) == 1
}
