import test_tabs { BrowserTab, css, open_tab, wait }
import ../fixtures { day, monday_call }
import ../sample
import ./clerk { enter, finish_call, line, on_day, open_with, saved_diary, shown, type_more }

with test_tabs

test "the clerk works down the call with the space bar, and undo puts a case back on it" {
  tab = open_with(monday_call())
  expect shown(tab, ".call li")
    == ["415 Ferreira 9 days left Theft", "412 Hartley 57 days left Theft"]
  expect shown(tab, ".short") == ["9 days left"]
  expect shown(tab, ".example code") == ["415", "3w", "30"]
  type_more(tab, " 1w 15")
  tab.press("enter")
  expect shown(tab, ".call .settled") == ["415 Ferreira 1 day left ✓ Tue Jan 19, 9:30"]
  expect shown(tab, ".progress") == ["1 to go"]
  expect tab.attribute(line, "placeholder") == "Type a case, or press Space for 412 Hartley"

  tab.press("ctrl+z")
  expect shown(tab, ".call small") == ["9 days left", "57 days left"]
  expect shown(tab, ".progress") == ["2 to go"]
}

test "a click on a case starts its line" {
  tab = open_with(monday_call())
  tab.click(css(".call li:nth-child(2) button"))
  expect tab.value(line) == "412 " and tab.is_focused(line)
}

test "today's hearing isn't struck through when its case is offered a next date" {
  tab = open_with(monday_call())
  tab.type(line, "412 2d 30")
  expect on_day(tab, "Mon Jan 11", "li:not(.would-move)")
    == ["9:30 Ferreira 415 30m", "10:00 Hartley 412 30m"]
}

test "the court rises only when the call is done, and an override outlasts its day" {
  tab = open_with(monday_call())
  enter(tab, "415 2w 2h trial ! witness abroad")
  tab.press("f4")
  expect not tab.is_visible("Rise")

  enter(tab, "412 3w 30")
  tab.press("f4")
  tab.press("escape")
  expect shown(tab, ".masthead b") == ["Monday, January 11, 2027"]
  tab.click("Rise until Mon Jan 25")
  tab.click("Rise")
  expect shown(tab, ".masthead b") == ["Monday, January 25, 2027"]
  expect shown(tab, ".call li") == ["415 Ferreira on trial Theft Override: witness abroad"]
  expect tab.is_disabled("Undo") and tab.is_focused(line)

  tab.press("f4")
  tab.click("Rise")
  expect shown(tab, ".call small") == ["42 days left", "42 days left"]
  expect on_day(tab, "Mon Jan 25", ".override") == ["Override: witness abroad"]
  enter(tab, "415 1w 30")
  expect shown(tab, ".refusal")
    == ["Not booked. State v. Ferreira has reached trial, and needs no more dates."]
}

fn is_inside(tab: BrowserTab, selector: Str, top: F64, height: F64) -> Bool {
  box = tab.bounding_box(css(selector))
  top <= box.y.ceil() and (box.y + box.height).floor() <= top + height
}

test "a year's absence makes a long call, which leaves the line, the sentence and the week in view" {
  tab = open_tab("/")
  tab.resize(1280, 800)
  height = tab.bounding_box(css(".book")).height
  enter(tab, "away brandt 1d 366d")
  expect shown(tab, ".outcome") == [
    "That vacates 38 hearings: 144 Rhodes on Tuesday, March 2; 234 Maddox on Thursday, March 4; 317 Zeller on Thursday, March 4; 286 Whitlock on Monday, March 8; 328 Navarro on Monday, March 8; and 33 more.",
  ]
  expect shown(tab, ".progress") == ["44 to go"] and tab.count(css(".call .lost")) == 38
  for part in ["#line", ".sentence", ".book", "aside"] { expect is_inside(tab, part, 0.0, 800.0) }
  expect tab.count(css(".day")) == 5 and tab.bounding_box(css(".book")).height <= height

  tab.type(line, "415 1d 30")
  expect shown(tab, ".date, #prompt") == ["No session in the coming year suits that."]
  for key in ["escape", "ctrl+z"] { tab.press(key) }
  expect saved_diary(tab) == sample.diary_for(day("2027-03-01"))
}

test "a long call scrolls to the case at hand, but never takes the line out of view" {
  set_time_limit(120s)  // Each run lays out a call of 44 cases in Chromium.
  (width, height) = each((1280, 800), (1280, 500), (800, 600))
  tab = open_tab("/")
  tab.resize(width, height)
  enter(tab, "away brandt 1d 366d")
  last = shown(tab, ".call code")[43]
  for (typed, at_hand) in [(last[..], "last"), ("", "first")] {
    tab.type(line, typed)
    wait(1s)
    list = tab.bounding_box(css(".call"))
    if width == 1280 {
      expect is_inside(tab, ".call li:{at_hand}-child b", list.y, list.height)
    }

    expect is_inside(tab, ".masthead", 0.0, F64(height))
  }
}

// Whether the call says that there are more, which has to be just when its last case is cut off.
fn shows_more(tab: BrowserTab) -> Bool {
  wait(1s)
  list = tab.bounding_box(css(".call"))
  is_shown = tab.is_visible("↓ More cases below")
  expect is_shown != is_inside(tab, ".call li:last-child", list.y, list.height + 1.0)
  if is_shown { expect is_inside(tab, ".more", list.y, list.height + 1.0) }
  is_shown
}

test "a call says that there are more cases just while some lie below its edge" {
  set_time_limit(120s)  // It works a whole call in Chromium, at several sizes.
  tab = open_tab("/")
  tab.resize(1280, 800)
  expect not shows_more(tab)
  finish_call(tab)
  expect not shows_more(tab)
  tab.type(line, "away pike mar8 mar12")
  expect tab.is_visible("Note")
  tab.press("enter")
  expect tab.count(css(".call li")) == 9 and shows_more(tab)

  // The band doesn't cover the case at hand, and goes once the last one is in view.
  tab.type(line, "228")
  expect shows_more(tab)
  expect is_inside(tab, "#call-228 .lost", 0.0, tab.bounding_box(css(".more")).y)
  tab.type(line, "238")
  expect not shows_more(tab)
  tab.scroll_by(css(".call"), 0.0, -500.0)
  expect shows_more(tab)

  for (width, height, is_long) in [(1280, 1100, false), (390, 600, true), (1280, 800, true)] {
    tab.resize(width, height)
    expect shows_more(tab) == is_long
  }

  for key in ["escape", "ctrl+z"] { tab.press(key) }
  expect tab.count(css(".call li")) == 6 and not shows_more(tab)
}
