import test_tabs { css, open_tab }
import ./clerk { shown }

with test_tabs

// A test's clock starts on Monday, March 1, 2027.
test "a first visit opens a made-up diary at today's date" {
  tab = open_tab("/")
  expect shown(tab, ".masthead b") == ["Monday, March 1, 2027"]
  expect tab.count(css(".session li")) > 15
}
