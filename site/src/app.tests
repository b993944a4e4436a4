import test_tabs { css, open_tab }

with test_tabs

test "twelve dancers stand round the pole" {
  tab = open_tab("/")
  expect tab.count(css(".dancer")) == 12
}
