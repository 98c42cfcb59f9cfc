import test_tabs { css, open_tab, role }

with test_tabs

test "each player is drawn on his square" {
  tab = open_tab("/")
  expect tab.count(css(".figure")) == 10
  shooter = role(:img, "rookie shooter on E6")
  expect tab.attribute(shooter, "transform") == "translate(450.0 550.0)"
}
