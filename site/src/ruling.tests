// The ruling on the delay changes when the clerk means it to, and never as she types a reason.
import test_tabs { css, open_tab }
import ./clerk { line, on_day, open_with, shown, type_more }
import ./fixtures { small_diary }

with test_tabs

test "an = in a reason is noted with the rest of it, and the delay still counts" {
  tab = open_tab("/")
  type_more(tab, "415 3w 30 ! backlog = 3 weeks")
  tab.press("enter")
  expect shown(tab, ".sentence strong") == ["Tuesday, March 23, at 2:00 in the afternoon"]
  expect shown(tab, ".ruling") == [
    "The delay of 22 days counts against the allowance. The case is 11 days over, which the court allows: backlog = 3 weeks.",
  ]
  expect on_day(tab, "Tue Mar 23", ".override") == ["Override: backlog = 3 weeks"]
}

test "each character of a reason is only text, even after a stray click" {
  set_time_limit(120s)
  (ruling, has_strayed) = (each("Delay counts", "Delay excluded"), each(false, true))
  tab = open_with(small_diary())
  var typed = "415 3w 30 !"
  if ruling == "Delay excluded" { tab.click("Delay counts") }
  type_more(tab, typed)
  for code in 32..127 {
    character = "{Char(u8(code))}"
    if has_strayed { tab.click(css(".week h2")) }
    type_more(tab, character)
    typed += character
    expect tab.is_visible(ruling) and tab.value(line) == typed
  }
}
