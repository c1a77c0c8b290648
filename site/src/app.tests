import test_tabs { css, open_tab }

with test_tabs

test "the first tree has a trunk and nine branches" {
  expect open_tab("/").count(css(".bark")) == 10
}
