// Her keys are still meant for the line after a stray click, and after she has scrolled with Tab
// and the arrows, as the guide says.
import test_tabs { BrowserTab, css, open_tab }
import ../fixtures { small_diary }
import ./clerk { click_astray, line, open_with, outcome_of, saved_diary, shown, type_more }

with test_tabs

test "after scrolling, the first Enter books the hearing with her ruling" {
  (typed, ruling) = each(
    ("412 3w 30", "counts against the allowance, leaving 49 days."),
    ("412 3w 30=", "is excluded from the allowance, leaving 72 days."),
  )
  tab = open_tab("/")
  type_more(tab, typed)
  for key in ["tab", "down", "enter"] { tab.press(key) }
  expect shown(tab, ".sentence strong") == ["Wednesday, March 24, at 11:00 in the morning"]
  expect shown(tab, ".ruling") == ["The delay of 23 days {ruling}"]
  expect tab.value(line) == "" and tab.is_focused(line)
}

test "after scrolling, a late date is refused, and its delay still counts" {
  tab = open_tab("/")
  type_more(tab, "415 3w 30")
  for key in ["tab", "down", "enter"] { tab.press(key) }
  expect shown(tab, ".refusal") == [
    "Not booked. That is 11 days beyond the allowance. To override, add ! and the judge’s reason.",
  ]
  expect tab.value(line) == "415 3w 30" and tab.is_visible("Delay counts")
}

test "on any kind of line, with either ruling, Enter does the same after scrolling as on the line" {
  kind = each("", "412 3w", "412 3w 30", "415 3w 30", "415 3w 30 ! ill", "away p 1w", "free p 1w")
  typed = each("", "=") + kind
  key = each("enter", "shift+enter")
  expect outcome_of(typed, :scrolling, key) == outcome_of(typed, :on_the_line, "enter")
}

test "Space still works the ruling's button, and Enter the buttons after it" {
  tab = open_with(small_diary())
  type_more(tab, "412 3w 30")
  for key in ["tab", "space"] { tab.press(key) }
  expect tab.is_visible("Delay excluded")
  for key in ["tab", "tab", "enter"] { tab.press(key) }
  expect saved_diary(tab).cases[412].next?.is_counted == false
  for key in ["tab", "tab", "tab", "enter"] { tab.press(key) }
  expect saved_diary(tab) == small_diary()
}

fn is_in_view(tab: BrowserTab, day: Str, window_height: F64) -> Bool {
  heading = css("[aria-label='{day}'] h3")
  tab.count(heading) == 1 and 0.0 <= tab.bounding_box(heading).y <= window_height / 2.0
}

test "when the page is zoomed in, the keyboard can bring each day into view" {
  tab = open_with(small_diary())
  tab.resize(683, 384)
  tab.type(line, "412 3w 30")
  tab.press("tab")
  for (key, day) in [
    ("down", "Mon Jan 25"), ("down", "Wed Jan 27"), ("down", "Fri Jan 29"), ("up", "Mon Jan 25"),
  ] {
    for _ in 0..15 {
      if not is_in_view(tab, day, 384.0) { tab.press(key) }
    }

    expect is_in_view(tab, day, 384.0)
  }

  expect shown(tab, ".date strong") == ["Friday, January 29 at 9:30"]
}

test "typing and Enter still reach the line after a stray click" {
  tab = open_with(small_diary())
  tab.type(line, "412 3w 3")
  click_astray(tab)
  tab.press("0")
  expect tab.value(line) == "412 3w 30" and tab.is_focused(line)
  click_astray(tab)
  tab.press("enter")
  expect tab.is_visible("Booked. Read to the room")
}

test "a space or a correction still reaches the line after a stray click" {
  (begun, key, rest) = each(("412 3d", "space", "30"), ("412 1", "backspace", "3d 30"))
  tab = open_with(small_diary())
  tab.type(line, begun)
  click_astray(tab)
  tab.press(key)
  type_more(tab, rest)
  expect tab.value(line) == "412 3d 30"
}

test "a key does the same after a stray click as it does on the line" {
  begun = each("", "412 3w", "415 3w 30 ! René")
  key = each("4", "w", "!", "é", "space", "backspace", "enter", "=", "f8", "down", "up", "escape")
  expect outcome_of(begun, :astray, key) == outcome_of(begun, :on_the_line, key)
}
