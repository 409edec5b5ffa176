// The ruling on the delay changes when the clerk means it to, and never as she types a reason.
import test_tabs { css, open_tab }
import ../fixtures { small_diary }
import ./clerk { click_astray, enter, line, on_day, open_with, shown, type_more }

with test_tabs

test "one key excludes the delay, and the next case starts out counted" {
  tab = open_with(small_diary())
  tab.type(line, "412 18d 30")
  expect shown(tab, ".allowance p") == ["42 days left of 90", "30 used so far, and 18 more counted"]
  expect tab.attribute(css(".meter .used"), "style") == "width: 33.3%;"
  expect tab.attribute(css(".meter .delay"), "style") == "width: 20%;"

  tab.key_down("=")
  tab.key_repeat("=")
  tab.key_up("=")
  expect tab.value(line) == "412 18d 30"
  expect shown(tab, ".allowance p")
    == ["60 days left of 90", "30 used so far, and 18 more excluded"]
  expect tab.attribute(css(".meter .delay"), "style") == "width: 0%;"
  tab.press("enter")
  expect shown(tab, ".ruling")
    == ["The delay of 18 days is excluded from the allowance, leaving 60 days."]
  expect tab.is_visible("Delay counts")
}

test "an exclusion doesn't follow the clerk to another case" {
  tab = open_with(small_diary())
  tab.click("Delay counts")
  tab.type(line, "412 3w 30")
  expect tab.is_visible("Delay excluded")
  tab.type(line, "420 3w 30")
  expect tab.is_visible("Delay counts")
}

test "an = in a reason is noted with the rest of it, and the delay still counts" {
  tab = open_tab("/")
  type_more(tab, "415 3w 30 ! backlog = 3 weeks")
  tab.press("enter")
  expect shown(tab, ".sentence strong") == ["Tuesday, March 23, at 2:00 in the afternoon"]
  expect shown(tab, ".ruling") == [
    "The delay of 22 days counts against the allowance. The case is 11 days over, which the court allows: backlog = 3 weeks.",
  ]
  expect on_day(tab, "Tue Mar 23", ".override") == ["Override: backlog = 3 weeks"]
}

test "each character of a reason is only text, even after a stray click" {
  set_time_limit(120s)  // Each run types 95 characters, and redraws the page for each.
  (ruling, has_strayed) = (each("Delay counts", "Delay excluded"), each(false, true))
  tab = open_with(small_diary())
  var typed = "415 3w 30 !"
  if ruling == "Delay excluded" { tab.click("Delay counts") }
  type_more(tab, typed)
  for code in 32..127 {
    character = "{Char(u8(code))}"
    if has_strayed { click_astray(tab) }
    type_more(tab, character)
    typed += character
    expect tab.is_visible(ruling) and tab.value(line) == typed
  }
}

test "F8 excludes the delay after a reason, which then isn't needed" {
  tab = open_tab("/")
  type_more(tab, "415 3w 30 ! lab late")
  for key in ["f8", "enter"] { tab.press(key) }
  expect shown(tab, ".sentence strong") == ["Tuesday, March 23, at 2:00 in the afternoon"]
  expect shown(tab, ".ruling")
    == ["The delay of 22 days is excluded from the allowance, leaving 11 days."]
  expect shown(tab, ".override").is_empty()
}

test "= is the ruling's key again once the ! has gone, and the button says which key works" {
  tab = open_with(small_diary())
  type_more(tab, "415 3w 30 !")
  expect shown(tab, ".counting kbd") == ["F8"]
  tab.press("backspace")
  expect shown(tab, ".counting kbd") == ["="]
  tab.press("=")
  expect tab.is_visible("Delay excluded") and tab.value(line) == "415 3w 30 "
}

test "each press of F8 changes the ruling once, on any line" {
  typed = each("", "har", "412 3w 30", "415 3w 30 !")
  tab = open_with(small_diary())
  type_more(tab, typed)
  tab.key_down("f8")
  tab.key_repeat("f8")
  tab.key_up("f8")
  expect tab.is_visible("Delay excluded") and tab.value(line) == typed
  tab.press("f8")
  expect tab.is_visible("Delay counts")
}

// Stet's toasts have a use of their own for F8.
test "F8 changes the ruling while a toast is showing" {
  tab = open_with(small_diary())
  enter(tab, "415 3w 30 ! lab late")
  tab.press("ctrl+z")
  expect tab.count(css(".toast")) == 1
  tab.press("f8")
  expect tab.is_visible("Delay excluded") and tab.is_focused(line)
}
