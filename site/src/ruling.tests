// The ruling on the delay changes when the clerk means it to, and never as she types a reason.
import test_tabs { open_tab }
import ./clerk { on_day, shown, type_more }

with test_tabs

test "an = in a reason is noted with the rest of it, and the delay still counts" {
  tab = open_tab("/")
  type_more(tab, "415 3w 30 ! backlog = 3 weeks")
  tab.press("enter")
  expect shown(tab, ".sentence strong") == ["Tuesday, March 23, at 2:00 in the afternoon"]
  expect shown(tab, ".ruling") == [
    "The delay of 22 days counts against the allowance. The case is 11 days over, which the court allows: backlog = 3 weeks.",
  ]
  expect on_day(tab, "Tue Mar 23", ".override") == ["Override: backlog = 3 weeks"]
}
