import test_tabs { css, open_tab }

test "a resting eye is half shut" with test_tabs {
  tab = open_tab("/")
  expect tab.color_at(css("canvas"), 270.0, 396.0).b > 230
  expect tab.color_at(css("canvas"), 280.0, 365.0).b < 150
}
