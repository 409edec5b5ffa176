import json
import ./fixtures { book, engage, jan, small_diary, span }

test "two cases can follow each other, but can't share a minute" {
  var diary = small_diary()
  book(edit diary, 412, span(jan(11), 930, 1000))
  expect book(edit diary, 420, span(jan(11), 955, 1030)) fails Refusal.not_free
  book(edit diary, 420, span(jan(11), 1000, 1030))
}

test "nothing is booked today, on a closed day or past the end of a session" {
  var diary = small_diary()
  wanted = each(span(jan(8), 1100, 1130), span(jan(18), 930, 1000), span(jan(11), 1205, 1235))
  expect book(edit diary, 412, wanted) fails Refusal.not_free
}

test "either lawyer's engagement blocks a hearing, but only for their own cases" {
  var diary = small_diary()
  expect engage(edit diary, each(:adeyemi, :pike), span(jan(11), 900, 1100))
  expect book(edit diary, 412, span(jan(11), 1045, 1115)) fails Refusal.not_free
  book(edit diary, 412, span(jan(11), 1100, 1130))
  book(edit diary, 420, span(jan(11), 930, 1000))
}

test "a lawyer who is spoken for can't be engaged elsewhere" {
  var diary = small_diary()
  book(edit diary, 412, span(jan(11), 930, 1000))
  expect not engage(edit diary, :pike, span(jan(11), 900, 1100))
  expect engage(edit diary, :pike, span(jan(11), 1000, 1100))
  expect not engage(edit diary, :pike, span(jan(11), 1030, 1200))
}

test "the last day of the allowance is in time, and the next needs an override" {
  var diary = small_diary()
  book(edit diary, 415, span(jan(20), 930, 1000))
  late = Hearing { span: span(jan(21), 930, 1000) }
  expect diary.book(415, late, Draft {}) fails Refusal.beyond_allowance
  expect diary.refusal(415, Hearing { ..late, is_counted: false }) is none
  diary.book(415, Hearing { ..late, override: "witness abroad" }, Draft {})
  expect diary.cases[415].days_left(diary.today) == -1
}

test "booking a case again moves it, and frees its old time and days" {
  var diary = small_diary()
  book(edit diary, 412, span(jan(29), 930, 1230))
  book(edit diary, 412, span(jan(11), 930, 1000))
  expect diary.cases[412].days_left(diary.today) == 57
  book(edit diary, 420, span(jan(29), 930, 1230))
}

test "an unknown case is refused" {
  var diary = small_diary()
  expect book(edit diary, 999, span(jan(11), 930, 1000)) fails Refusal.no_such_case
}

test "a saved diary reads back, unless it has been edited to break a rule" {
  var diary = small_diary()
  book(edit diary, 412, span(jan(11), 930, 1000))
  book(edit diary, 420, span(jan(11), 1000, 1030))
  saved = json.encode(diary)
  expect json.try_decode<Diary>(saved) == diary
  expect json.try_decode<Diary>(saved.replace(`"start":600`, `"start":595`)) is none
}

test "a saved diary is checked against each of the court's rules" {
  var diary = small_diary()
  expect engage(edit diary, :quill, span(jan(21), 1100, 1200))
  expect engage(edit diary, :quill, span(jan(21), 1300, 1400))
  diary.book(415, Hearing { span: span(jan(21), 930, 1000), override: "agreed" }, Draft {})
  saved = json.encode(diary)
  expect json.try_decode<Diary>(saved) == diary

  (sound, broken) = each(
    (`"start":660`, `"start":595`),  // Ms. Quill is engaged during her hearing.
    (`"start":780`, `"start":715`),  // She has two engagements at once.
    (`"start":570`, `"start":565`),  // The hearing starts before its session.
    (`"agreed"`, "null"),
    (`"agreed"`, `" "`),
    ("\"today\":{jan(8)}", "\"today\":{jan(21)}"),
  )
  expect json.try_decode<Diary>(saved.replace(sound, broken)) is none
}

test "an order that has been edited by hand can't undo a hearing into another's time" {
  var diary = small_diary()
  book(edit diary, 420, span(jan(11), 930, 1000))
  book(edit diary, 412, span(jan(11), 1000, 1030))
  book(edit diary, 412, span(jan(12), 1100, 1130))
  edited = json.encode(diary).replace(`"start":600`, `"start":595`)
  diary = json.try_decode<Diary>(edited) else panic("only the order was changed")
  expect diary.undo() is none
  expect diary.cases[412].next?.span == span(jan(12), 1100, 1130)
}

test "nor can it give a date to a case that's unknown, or has reached trial" {
  var diary = small_diary()
  trial = Hearing { span: span(jan(7), 930, 1130), purpose: :trial }
  expect diary.file(441, Case { ..diary.cases[420], heard: [trial] })
  for day in [jan(11), jan(12)] { book(edit diary, 412, span(day, 930, 1000)) }
  edited = json.encode(diary).replace(`"booking":[412,{`, "\"booking\":[{each(441, 999)},\{")
  diary = json.decode<Diary>(edited)
  expect diary.undo() is none and json.encode(diary) == edited
}

test "undo takes back each order in turn, and puts a moved hearing where it was" {
  var diary = small_diary()
  book(edit diary, 412, span(jan(29), 930, 1230))
  first = copy diary
  book(edit diary, 412, span(jan(11), 930, 1000))
  book(edit diary, 420, span(jan(29), 930, 1230))
  expect diary.undo()?.change is some(:booking(420, _))
  expect diary.undo()?.change is some(:booking(412, _))
  expect diary == first
  expect diary.undo()?.change is some(:booking(412, _))
  expect diary.undo() is none
  expect diary == small_diary()
}

test "a lawyer can't be engaged at a time that an undo would give back" {
  var diary = small_diary()
  book(edit diary, 420, span(jan(11), 930, 1030))
  book(edit diary, 420, span(jan(11), 930, 1000))
  expect not engage(edit diary, :mehta, span(jan(11), 1000, 1100))
  expect engage(edit diary, :pike, span(jan(11), 1000, 1100))
  expect diary.undo()?.change is some(:booking(420, _))
}

test "a lawyer who is engaged elsewhere still is after the court has risen" {
  var diary = small_diary()
  expect engage(edit diary, :pike, span(jan(12), 900, 1100))
  for (number, start) in [(412, 1000), (415, 1100), (420, 1200), (433, 1400)] {
    book(edit diary, number, span(jan(11), start, start + 30))
  }

  expect diary.rise()
  expect book(edit diary, 412, span(jan(12), 930, 1000)) fails Refusal.not_free
  book(edit diary, 412, span(jan(12), 1100, 1130))
}

test "the court rises once every case has a date, and a case that reaches trial is done" {
  var diary = small_diary()
  late = Hearing { span: span(jan(21), 930, 1030), purpose: :trial, override: "witness abroad" }
  diary.book(415, late, Draft {})
  book(edit diary, 412, span(jan(29), 930, 1000))
  book(edit diary, 420, span(jan(21), 1400, 1430))
  expect not diary.rise()

  book(edit diary, 433, span(jan(22), 930, 1000))
  expect diary.rise()
  expect diary.today == jan(21) and diary.undo() is none
  expect diary.cases[420].awaits_date() and not diary.cases[433].awaits_date()
  expect diary.cases[415].heard == [late]

  book(edit diary, 420, span(jan(26), 930, 1000))
  expect diary.rise()
  expect book(edit diary, 415, span(jan(25), 930, 1000)) fails Refusal.reached_trial
}
