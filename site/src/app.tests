import test_tabs { css, open_tab }

test "three guests sit at the teapot's table" with test_tabs {
  tab = open_tab("/")
  expect tab.count(css(".guest")) == 3
}
