// What a change of counsel does to the diary.
import json
import ./cases { Case, Hearing }
import ./diary { Diary, Draft }
import ./fixtures { book, engage, jan, period, small_diary, span }
import ./lawyers { Lawyer }

test "a lawyer replaces the one on the same side, and the case keeps all else" {
  var diary = small_diary()
  diary.book(415, Hearing { span: span(jan(29), 930, 1000), override: "lab late" }, Draft {})
  was = copy diary.cases[415]
  (prosecutor, defender) = (
    each(Lawyer.adeyemi, :castillo, :dunmore),
    each(Lawyer.lindqvist, :mehta, :nakamura, :oyelaran, :pike),
  )
  expect diary.change_counsel(415, prosecutor, Draft {})
  expect diary.cases[415] == Case { ..was, prosecutor }
  expect diary.change_counsel(415, defender, Draft {})
  expect diary.cases[415] == Case { ..was, prosecutor, defender }
}

test "an unknown case, or a lawyer who has the case, is refused" {
  var diary = small_diary()
  (number, lawyer) = each((999, Lawyer.quill), (412, Lawyer.adeyemi), (412, Lawyer.pike))
  expect not diary.change_counsel(number, lawyer, Draft {}) and diary == small_diary()
}

test "a lawyer can't take a case whose hearing shares a minute with an engagement" {
  var diary = small_diary()
  book(edit diary, 412, span(jan(11), 1100, 1200))
  (from, to, is_free) =
    each((900, 1100, true), (900, 1101, false), (1159, 1300, false), (1200, 1300, true))
  lawyer = each(Lawyer.brandt, :quill)
  expect engage(edit diary, lawyer, span(jan(11), from, to), duty: each(:appeal, :absence))
  expect diary.change_counsel(412, lawyer, Draft {}) == is_free
}

test "a lawyer may take a case whose lost hearing they'd have missed, and undo still brings it back" {
  var diary = small_diary()
  expect engage(edit diary, :quill, span(jan(11), 900, 1700))
  book(edit diary, 412, span(jan(11), 930, 1000))
  booked = copy diary
  diary.note_absence(period(:pike, jan(11), jan(11)), Draft {})
  expect diary.change_counsel(412, :quill, Draft {})
  diary = json.decode<Diary>(json.encode(diary))
  for _ in 0..2 { expect diary.undo() is not none }
  expect diary == booked
}

test "a lawyer who was replaced can't be engaged at the hearing that an undo would give back" {
  var diary = small_diary()
  book(edit diary, 412, span(jan(11), 930, 1000))
  expect diary.change_counsel(412, :quill, Draft {})
  expect not engage(edit diary, :pike, span(jan(11), 900, 1100))
}

test "an order that has been edited by hand can't undo a lawyer into two places" {
  var diary = small_diary()
  expect engage(edit diary, :mehta, span(jan(11), 900, 1100))
  book(edit diary, 412, span(jan(11), 930, 1000))
  expect diary.change_counsel(412, :quill, Draft {})
  edited = each(`[412,"quill","mehta"]`, `[999,"quill","pike"]`)
  diary = json.decode<Diary>(json.encode(diary).replace(`[412,"quill","pike"]`, edited))
  expect diary.undo() is none and diary.cases[412].defender == :quill
}
