import test_tabs { css, open_tab, wait }

with test_tabs

test "the park is drawn, with the sky above and the soil below" {
  tab = open_tab("/")
  wait(100ms)
  sky = tab.color_at(css(".stage canvas"), 600.0, 2.0)
  soil = tab.color_at(css(".stage canvas"), 30.0, 360.0)
  expect sky.b > sky.r and soil.r > soil.b
}
