import test_tabs { css, open_tab, wait }

with test_tabs

test "the park has a blue sky above and sand below" {
  tab = open_tab("/")
  wait(100ms)
  sky = tab.color_at(css(".park"), 640.0, 4.0)
  sand = tab.color_at(css(".park"), 640.0, 660.0)
  expect sky.b > sky.r and sand.r > sand.b
}
