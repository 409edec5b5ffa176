import test_tabs { css, open_tab }
import ../fixtures { small_diary }
import ./clerk { enter, line, open_with, shown }

with test_tabs

fn squares(monday: Str, which: Str) -> Text { css("[aria-label='Week of Mon {monday}'] i{which}") }

test "a day is shaded by the share of its own sessions that's booked" {
  tab = open_with(small_diary())
  enter(tab, "412 jan15 1h30")
  enter(tab, "420 jan14 2h45")
  for weekday in [4, 5] {
    expect tab.attribute(squares("Jan 11", ":nth-child({weekday})"), "style") == "--fullness: 50%;"
  }
}

test "the days after the allowance's last are red, unless the delay is excluded" {
  tab = open_with(small_diary())
  tab.type(line, "415 jan20 30")
  expect tab.count(squares("Jan 18", ".late")) == 2
  expect tab.count(squares("Jan 18", ".chosen:nth-child(3)")) == 1
  tab.press("=")
  expect tab.count(css(".planner .late")) == 0
}

test "the caption explains the red days just while there are some" {
  tab = open_tab("/")
  expect shown(tab, "figcaption") == ["Weeks ahead, darker if fuller"]
  tab.type(line, "412 3w 30")
  expect shown(tab, "figcaption") == ["Red is beyond the allowance"]
  tab.press("=")
  expect shown(tab, "figcaption") == ["Weeks ahead, darker if fuller"]
}

test "a click on a week turns to it" {
  tab = open_with(small_diary())
  tab.click("Week of Mon Mar 29")
  expect shown(tab, ".day h3 b") == ["29", "30", "31", "1", "2"]
}
