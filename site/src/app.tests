import test_tabs { css, open_tab }

with test_tabs

test "a first visit shows an example, with a pot that lies in ten boxes" {
  tab = open_tab("/")
  expect tab.count(css(".vessel-card")) == 10
  expect tab.is_visible("15 pieces in 10 boxes")
}
