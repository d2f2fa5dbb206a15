import test_tabs { css, open_tab }

test "the board stands on a lawn" with test_tabs {
  tab = open_tab("/")
  (grass, wood) =
    (tab.color_at(css("canvas"), 100.0, 500.0), tab.color_at(css("canvas"), 620.0, 560.0))
  expect grass.g > grass.r and wood.r > wood.g
}
