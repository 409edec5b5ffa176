// She scrolls with Tab and the arrows, as the guide says, and then presses Enter.
import test_tabs { open_tab }
import ./clerk { line, open_with, outcome_of, saved_diary, shown, type_more }
import ../fixtures { small_diary }

with test_tabs

test "after scrolling, the first Enter books the hearing with her ruling" {
  set_time_limit(120s)
  (typed, ruling) = each(
    ("412 3w 30", "counts against the allowance, leaving 49 days."),
    ("412 3w 30=", "is excluded from the allowance, leaving 72 days."),
  )
  tab = open_tab("/")
  type_more(tab, typed)
  for key in ["tab", "down", "enter"] { tab.press(key) }
  expect shown(tab, ".sentence strong") == ["Wednesday, March 24, at 11:00 in the morning"]
  expect shown(tab, ".ruling") == ["The delay of 23 days {ruling}"]
  expect tab.value(line) == "" and tab.is_focused(line)
}

test "after scrolling, a late date is refused, and its delay still counts" {
  set_time_limit(120s)
  tab = open_tab("/")
  type_more(tab, "415 3w 30")
  for key in ["tab", "down", "enter"] { tab.press(key) }
  expect shown(tab, ".refusal") == [
    "Not booked. That is 11 days beyond the allowance. To override, add ! and the judge’s reason.",
  ]
  expect tab.value(line) == "415 3w 30" and tab.is_visible("Delay counts")
}

test "on any kind of line, with either ruling, Enter does the same after scrolling as on the line" {
  set_time_limit(120s)
  kind = each("", "412 3w", "412 3w 30", "415 3w 30", "415 3w 30 ! ill", "away p 1w", "free p 1w")
  typed = each("", "=") + kind
  key = each("enter", "shift+enter")
  expect outcome_of(typed, :scrolling, key) == outcome_of(typed, :on_the_line, "enter")
}

test "Space still works the ruling's button, and Enter the buttons after it" {
  tab = open_with(small_diary())
  type_more(tab, "412 3w 30")
  for key in ["tab", "space"] { tab.press(key) }
  expect tab.is_visible("Delay excluded")
  for key in ["tab", "tab", "enter"] { tab.press(key) }
  expect saved_diary(tab).cases[412].next?.is_counted == false
  for key in ["tab", "tab", "tab", "enter"] { tab.press(key) }
  expect saved_diary(tab) == small_diary()
}
