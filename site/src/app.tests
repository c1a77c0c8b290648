import test_tabs { css, open_tab }

with test_tabs

test "the first tree has a trunk and nine branches" {
  expect open_tab("/").count(css(".bark")) == 10
}

test "every shoe is drawn with its weight, and the stuck ones leave gaps on the blankets" {
  tab = open_tab("/")
  expect tab.texts(css(".scene .weight")) == ["1", "2", "4", "2", "2", "1", "2", "4", "2", "2"]
  expect tab.count(css(".lace")) == 4 and tab.count(css(".gap")) == 4
}
