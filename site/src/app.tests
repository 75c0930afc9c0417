import test_tabs { css, open_tab }

test "the page opens on a thermal picture" with test_tabs {
  tab = open_tab("/")
  expect tab.color_at(css("canvas"), 50.0, 50.0).a == 255
}
