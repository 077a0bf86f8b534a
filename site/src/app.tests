import test_tabs { css, open_tab, wait }

with test_tabs

test "the first screen has water in the pipe from the hydrant" {
  tab = open_tab("/")
  wait(100ms)
  scale = tab.bounding_box(css("canvas")).width / 1200.0
  color = tab.color_at(css("canvas"), 180.0 * scale, 612.0 * scale)
  expect color.b > 200 and color.r < 100
}
