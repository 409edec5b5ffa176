// README.md walks a new clerk through this call, which has to go as it says on any day.
import test_tabs { css }
import ../diary { Draft }
import ../fixtures { day, jan }
import ../offer
import ../sample
import ./clerk { line, open_with, saved_diary, shown, type_more }

test "the first call goes as README.md says, key for key" with test_tabs {
  // These are a Monday, a Saturday, and a day whose next three weeks take in the winter recess.
  began = sample.diary_for(day(each("2027-03-01", "2027-07-03", "2027-12-17")))
  tab = open_with(began)
  type_more(tab, "412 3w 30")
  expect tab.count(css(".note")) > 0
  tab.press("enter")
  expect tab.has_text(css(".sentence"), "Case 412, the State against Nora Hartley, is set for")

  type_more(tab, " 3w 30")
  tab.press("enter")
  expect tab.value(line) == "415 3w 30" and tab.has_text(css(".refusal"), "beyond the allowance")
  type_more(tab, " ! lab report late")
  tab.press("enter")
  expect shown(tab, "#call-415 .override") == ["Override: lab report late"]

  type_more(tab, " 2m 1h motion")
  for key in ["down", "enter"] { tab.press(key) }
  type_more(tab, " 6w 15=")
  tab.press("enter")
  expect shown(tab, "#call-433 small") == ["34 days left"]
  tab.press("ctrl+z")
  expect tab.value(line) == "433 6w 15" and shown(tab, ".progress") == ["3 to go"]
  tab.press("enter")

  for typed in [" 4w 45 plea", " 3d 15"] {
    type_more(tab, typed)
    tab.press("enter")
  }

  expect shown(tab, ".progress") == ["all done"]
  tab.press("f4")
  tab.click("Rise")
  expect saved_diary(tab).today > began.today and shown(tab, ".call li").size > 0
}

test "each of its lines is booked or refused as it says, whatever day the diary is opened" {
  var diary = sample.diary_for(jan(1) + each(0..731))
  first = offer.answer(diary, Draft { line: "412 3w 30" }).offer
  expect first is some(found) and not found.notes.is_empty()
  expect offer.answer(diary, Draft { line: "415 3w 30" }).offer is some(late) and late.days_left < 0
  for draft in [
    Draft { line: "412 3w 30" },
    Draft { line: "415 3w 30 ! lab report late" },
    Draft { line: "420 2m 1h motion", passes: 1 },
    Draft { line: "433 6w 15", is_counted: false },
    Draft { line: "438 4w 45 plea" },
    Draft { line: "441 3d 15" },
  ] {
    answer = offer.answer(diary, draft)
    expect answer.objection is none
    made = answer.offer else panic("a line that has no objection has an offer")
    diary.book(made.number, made.hearing, draft)
  }

  expect diary.rise()
}
