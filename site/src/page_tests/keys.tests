import test_tabs { BrowserTab, css }
import ./clerk { click_astray, enter, line, open_with, outcome_of, shown, type_more }
import ../fixtures { small_diary }

with test_tabs

test "one key excludes the delay, and the next case starts out counted" {
  tab = open_with(small_diary())
  tab.type(line, "412 18d 30")
  expect shown(tab, ".allowance p") == ["42 days left of 90", "30 used so far, and 18 more counted"]
  expect tab.attribute(css(".meter .used"), "style") == "width: 33.3%;"
  expect tab.attribute(css(".meter .delay"), "style") == "width: 20%;"

  tab.key_down("=")
  tab.key_repeat("=")
  tab.key_up("=")
  expect tab.value(line) == "412 18d 30"
  expect shown(tab, ".allowance p")
    == ["60 days left of 90", "30 used so far, and 18 more excluded"]
  expect tab.attribute(css(".meter .delay"), "style") == "width: 0%;"
  tab.press("enter")
  expect shown(tab, ".ruling")
    == ["The delay of 18 days is excluded from the allowance, leaving 60 days."]
  expect tab.is_visible("Delay counts")
}

test "an exclusion doesn't follow the clerk to another case" {
  tab = open_with(small_diary())
  tab.click("Delay counts")
  tab.type(line, "412 3w 30")
  expect tab.is_visible("Delay excluded")
  tab.type(line, "420 3w 30")
  expect tab.is_visible("Delay counts")
}

test "the arrows step through workable sessions, until the search changes" {
  tab = open_with(small_diary())
  tab.type(line, "412 3w 30")
  for key in ["down", "down", "down", "up"] { tab.press(key) }
  expect shown(tab, ".date strong") == ["Monday, February 1 at 2:00"]
  type_more(tab, " plea")
  expect shown(tab, ".date strong") == ["Monday, February 1 at 2:00"]
  tab.type(line, "412 3w 45 plea")
  tab.press("up")
  expect shown(tab, ".date strong") == ["Friday, January 29 at 9:30"]
}

test "the arrows keep her ruling on the delay, and the ruling keeps her session" {
  tab = open_with(small_diary())
  tab.type(line, "412 3w 30")
  for key in ["down", "=", "down"] { tab.press(key) }
  expect shown(tab, ".date strong") == ["Monday, February 1 at 2:00"]
  tab.click("Previous session")
  tab.press("enter")
  expect shown(tab, ".sentence strong") == ["Monday, February 1, at 9:30 in the morning"]
  expect shown(tab, ".ruling")
    == ["The delay of 24 days is excluded from the allowance, leaving 60 days."]
}

test "the meter for a move doesn't count the delay that it replaces" {
  tab = open_with(small_diary())
  enter(tab, "412 3w 30")
  tab.type(line, "412 1w 30")
  expect shown(tab, ".allowance p") == ["53 days left of 90", "30 used so far, and 7 more counted"]
}

test "the down arrow stops at the diary's last session" {
  tab = open_with(small_diary())
  tab.type(line, "412 52w 30")
  tab.press("down")
  expect shown(tab, ".date strong") == ["Friday, January 7, 2028 at 9:30"]
}

test "from a late date, the up arrow goes to the last day in time" {
  tab = open_with(small_diary())
  enter(tab, "415 3w 30 plea")
  expect shown(tab, ".balance") == ["9 days over its 90"] and tab.count(css(".allowance.over")) == 1
  expect tab.attribute(css(".meter .limit"), "style") == "left: 90.9%;"
  expect tab.is_visible("Last day in time: Wed Jan 20")
  tab.press("up")
  expect tab.value(line) == "415 jan20 30 plea"
  expect shown(tab, ".balance") == ["0 days left of 90"] and tab.count(css(".allowance.over")) == 0
}

test "a late date says so if no day in time suits, and one that leaves no days doesn't" {
  tab = open_with(small_diary())
  for taken in ["412 jan12 3h", "420 jan19 3h"] { enter(tab, taken) }
  tab.type(line, "415 3w 3h tue")
  expect tab.is_visible("No session within the allowance suits.")
  tab.type(line, "415 jan20 3h")
  expect not tab.is_visible("No session within the allowance suits.")
}

test "turning the pages leaves the offer alone, and Escape clears the line" {
  tab = open_with(small_diary())
  tab.type(line, "412 3w 30")
  for key in ["pagedown", "pagedown", "pageup"] { tab.press(key) }
  expect shown(tab, ".day h3 b") == ["1", "2", "3", "4", "5"]
  expect shown(tab, ".date strong") == ["Friday, January 29 at 9:30"]
  tab.press("escape")
  expect tab.value(line) == "" and tab.is_visible("Today")
}

test "typing and Enter still reach the line after a stray click" {
  tab = open_with(small_diary())
  tab.type(line, "412 3w 3")
  click_astray(tab)
  tab.press("0")
  expect tab.value(line) == "412 3w 30" and tab.is_focused(line)
  click_astray(tab)
  tab.press("enter")
  expect tab.is_visible("Booked. Read to the room")
}

test "a space or a correction still reaches the line after a stray click" {
  (begun, key, rest) = each(("412 3d", "space", "30"), ("412 1", "backspace", "3d 30"))
  tab = open_with(small_diary())
  tab.type(line, begun)
  click_astray(tab)
  tab.press(key)
  type_more(tab, rest)
  expect tab.value(line) == "412 3d 30"
}

test "a key does the same after a stray click as it does on the line" {
  set_time_limit(120s)
  begun = each("", "412 3w", "415 3w 30 ! René")
  key = each("4", "w", "!", "é", "space", "backspace", "enter", "=", "f8", "down", "up", "escape")
  expect outcome_of(begun, :astray, key) == outcome_of(begun, :on_the_line, key)
}

test "the desk's keys do nothing while a sheet or a question lies over it" {
  tab = open_with(small_diary())
  for number in [412, 415, 420, 433] { enter(tab, "{number} 1w 30") }
  booked = tab.stored(:unsent, "diary")
  tab.press(each("f1", "f4"))
  for key in ["ctrl+z", each("=", "f8"), "4", "escape"] { tab.press(key) }
  expect tab.stored(:unsent, "diary") == booked
  expect tab.value(line) == "" and tab.is_visible("Delay counts")
}

fn is_in_view(tab: BrowserTab, day: Str, window_height: F64) -> Bool {
  heading = css("[aria-label='{day}'] h3")
  tab.count(heading) == 1 and 0.0 <= tab.bounding_box(heading).y <= window_height / 2.0
}

test "when the page is zoomed in, the keyboard can bring each day into view" {
  set_time_limit(120s)
  tab = open_with(small_diary())
  tab.resize(683, 384)
  tab.type(line, "412 3w 30")
  tab.press("tab")
  for (key, day) in [
    ("down", "Mon Jan 25"), ("down", "Wed Jan 27"), ("down", "Fri Jan 29"), ("up", "Mon Jan 25"),
  ] {
    for _ in 0..15 {
      if not is_in_view(tab, day, 384.0) { tab.press(key) }
    }

    expect is_in_view(tab, day, 384.0)
  }

  expect shown(tab, ".date strong") == ["Friday, January 29 at 9:30"]
}
