import test_tabs { css, open_tab, wait }

test "the page draws the terrarium" with test_tabs {
  tab = open_tab("/")
  wait(100ms)
  color = tab.color_at(css("canvas"), 640.0, 400.0)
  expect color.g > color.r
}
