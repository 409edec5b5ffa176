// The page warns while the diary's date is behind the real one.
import json
import test_tabs { css, open_blank_tab, open_tab, wait }
import ../fixtures { day, diary_on }
import ./clerk { enter, line, open_with, rise, shown }

with test_tabs

test "a diary that's left behind says so, and still books a day that has passed" {
  tab = open_tab("/")
  enter(tab, "412 3w 30")
  for key in ["ctrl+z", "escape"] { tab.press(key) }
  expect shown(tab, ".behind, .passed").is_empty()

  wait(24h * 24)
  tab.type(line, "412 3w 30")
  expect shown(tab, ".behind") == [
    "Today is Thursday, March 25, but the diary is still at Monday, March 1. Intervals count from the diary’s date, and rising moves it on.",
  ]
  expect shown(tab, ".date strong, .passed")
    == ["Wednesday, March 24 at 11:00", "This day has already passed."]
  tab.press("enter")
  expect shown(tab, ".sentence strong") == ["Wednesday, March 24, at 11:00 in the morning"]

  tab.type(line, "412 4w 30")
  expect shown(tab, ".date strong, .passed") == ["Tuesday, March 30 at 12:00"]
  expect tab.count(css(".behind")) == 1
}

test "each warning shows just when its day is before the real date, where she is" {
  // It will be just after 11:00 UTC on Wednesday, March 3.
  (zone, real_date) = each(("Etc/GMT+12", "2027-03-02"), ("Pacific/Kiritimati", "2027-03-04"))
  days_behind = each(-1, 0, 1, 2)
  tab = open_blank_tab()
  tab.set_time_zone(zone)
  wait(50h)
  tab.visit("/")
  tab.store(:unsent, "diary", json.encode(diary_on(day(real_date) - days_behind)))
  expect tab.is_visible(css(".behind")) == (days_behind > 0)
  for interval in [1, 2] {
    tab.type(line, "412 {interval}d 30")
    expect tab.is_visible(css(".passed")) == (interval < days_behind)
  }
}

test "her first key after midnight brings the notice, wherever it lands" {
  (before, after) = each(("escape", "4"), ("4", "enter"), ("h", "down"), ("f1", "escape"))
  tab = open_blank_tab()

  // The page opens a minute before midnight, so its hourly look at the clock is no help.
  wait(14h + 59m)
  tab.visit("/")
  tab.press(before)
  expect not tab.is_visible(css(".behind"))
  wait(2m)
  tab.press(after)
  expect tab.has_text(
    css(".behind"),
    "Today is Tuesday, March 2, but the diary is still at Monday, March 1.",
  )
}

test "the notice comes by itself after midnight, and goes once the court has risen to that day" {
  tab = open_with(diary_on(day("2027-03-01")))
  for number in [412, 415, 420, 433] { enter(tab, "{number} 1d 30") }
  wait(14h + 59m)
  expect not tab.is_visible(css(".behind"))
  wait(1h)
  expect tab.is_visible(css(".behind"))
  rise(tab)
  expect not tab.is_visible(css(".behind"))
}

test "a diary from last year gives both years, and a refused date still says that it has passed" {
  tab = open_with(diary_on(day("2026-03-02")))
  expect tab.has_text(
    css(".behind"),
    "Monday, March 1, 2027, but the diary is still at Monday, March 2, 2026.",
  )
  enter(tab, "415 3w 30")
  expect shown(tab, ".passed, .refusal b") == ["This day has already passed.", "Not booked."]
}
