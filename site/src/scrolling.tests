// She scrolls with Tab and the arrows, as the guide says, and then presses Enter.
import test_tabs { open_tab }
import ./clerk { line, shown, type_more }

with test_tabs

test "after scrolling, the first Enter books the hearing with her ruling" {
  set_time_limit(120s)
  (typed, ruling) = each(
    ("412 3w 30", "counts against the allowance, leaving 49 days."),
    ("412 3w 30=", "is excluded from the allowance, leaving 72 days."),
  )
  tab = open_tab("/")
  type_more(tab, typed)
  for key in ["tab", "down", "enter"] { tab.press(key) }
  expect shown(tab, ".sentence strong") == ["Wednesday, March 24, at 11:00 in the morning"]
  expect shown(tab, ".ruling") == ["The delay of 23 days {ruling}"]
  expect tab.value(line) == "" and tab.is_focused(line)
}

test "after scrolling, a late date is refused, and its delay still counts" {
  set_time_limit(120s)
  tab = open_tab("/")
  type_more(tab, "415 3w 30")
  for key in ["tab", "down", "enter"] { tab.press(key) }
  expect shown(tab, ".refusal") == [
    "Not booked. That is 11 days beyond the allowance. To override, add ! and the judge’s reason.",
  ]
  expect tab.value(line) == "415 3w 30" and tab.is_visible("Delay counts")
}
