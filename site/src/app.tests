import test_tabs { css, open_tab }

with test_tabs

test "twelve dancers stand round the pole, each with a ribbon" {
  tab = open_tab("/")
  expect tab.count(css(".dancer")) == 12 and tab.count(css(".ribbon")) == 12
}
