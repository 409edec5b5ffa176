// A trial can be put off on its own day, until the court rises.
import test_tabs { BrowserTab, css, open_tab }
import ../diary { Diary }
import ../fixtures { case, jan }
import ./clerk { enter, finish_call, line, look_up, open_with, rise, shown, type_more }

with test_tabs

fn finish_call_and_rise(tab: BrowserTab) {
  finish_call(tab)
  rise(tab)
}

// A new diary on Tuesday, March 2, when Rhodes is on trial with 93 days left.
fn open_on_trial_day() -> BrowserTab {
  tab = open_tab("/")
  finish_call_and_rise(tab)
  tab
}

// How Rhodes stands on the call, and the next date if there is one.
fn standing(tab: BrowserTab) -> List<Text> {
  row = shown(tab, ".call code").find("144") else return []
  shown(tab, ".call li:nth-child({row + 1}) :is(small, .set)")
}

test "a trial is put off on its own day, and undo puts the case back on trial" {
  tab = open_on_trial_day()
  expect standing(tab) == ["on trial"]
  enter(tab, "144 4w 2h")
  expect standing(tab) == ["64 days left", "✓ Wed Mar 31, 9:30"]
  expect tab.has_text(css(".sentence"), "is set for trial on Wednesday, March 31, at 9:30")

  tab.press("ctrl+z")
  expect standing(tab) == ["on trial"] and tab.value(line) == "144 4w 2h"
  expect shown(tab, ".date") == ["Wednesday, March 31 at 9:30 Trial, 2 hours"]
  expect shown(tab, ".balance strong") == ["64 days left"]
}

test "a trial that's put off beyond the allowance needs a reason" {
  tab = open_on_trial_day()
  enter(tab, "144 4m 2h")
  expect tab.has_text(css(".refusal"), "That is 29 days beyond the allowance.")
  expect tab.value(line) == "144 4m 2h"

  type_more(tab, " ! expert ill")
  tab.press("enter")
  expect tab.has_text(css(".sentence"), "is set for trial on Friday, July 2, at 9:30")
  expect shown(tab, ".call .override") == ["Override: expert ill"]
}

test "a case whose trial gave way to another hearing needs a date again after that" {
  tab = open_on_trial_day()
  enter(tab, "144 1d 15 status")
  expect standing(tab) == ["92 days left", "✓ Wed Mar 3, 4:15"]
  finish_call_and_rise(tab)
  expect shown(tab, ".masthead b") == ["Wednesday, March 3, 2027"]
  expect standing(tab) == ["92 days left"]

  for number in shown(tab, ".call li:not(.settled) code") {
    if number != "144" { enter(tab, "{number} 6m 15=") }
  }

  tab.press("f4")
  expect shown(tab, ".progress") == ["1 to go"] and not tab.is_visible("Rise")
  enter(tab, "144 1w 15")
  expect tab.has_text(css(".sentence"), "is set for a status conference")
  tab.press("f4")
  expect tab.is_visible("Rise")
}

test "if the court rises without giving it a date, the case has reached trial" {
  tab = open_on_trial_day()
  finish_call_and_rise(tab)
  expect shown(tab, ".masthead b") == ["Wednesday, March 3, 2027"]
  enter(tab, "144 4w 2h")
  expect shown(tab, ".refusal")
    == ["Not booked. State v. Rhodes has reached trial, and needs no more dates."]
  expect look_up(tab, "rhodes", ".wrap") == ["Reached trial, Tue Mar 2"]
}

test "a trial can be put off again and again, and only its excluded delays cost nothing" {
  var diary = Diary(jan(8))
  expect diary.file(412, case("Hartley", :adeyemi, :pike))
  tab = open_with(diary)
  enter(tab, "412 3d 2h trial")
  for (typed, left) in [
    ("2d 2h", "55 days left"), ("1w 2h=", "55 days left"), ("1d 2h", "54 days left"),
  ] {
    rise(tab)
    expect tab.is_visible("Every case is on trial, or has reached trial.")
    tab.click(css(".call button"))
    type_more(tab, typed)
    tab.press("enter")
    expect shown(tab, ".call small") == [left]
  }
}
