// What an absence or a freeing does to the diary.
import json
import ./cases { CaseNumber, Hearing }
import ./diary { Diary, Draft, Refusal }
import ./fixtures { book, case, engage, jan, period, small_diary, span }
import ./lawyers { Lawyer }
import ./periods { Hours }

fn vacated_in(diary: Diary) -> List<CaseNumber> {
  diary.cases.keys().filter(number => diary.cases[number].vacated() is not none)
}

test "an absence vacates either lawyer's hearing on its days and in its hours, and no other" {
  var diary = small_diary()
  book(edit diary, 412, span(jan(12), 1200, 1230))
  book(edit diary, 420, span(jan(12), 930, 1000))
  (first, last, hours, is_hit) = each(
    (12, 12, Hours.whole_day, true),
    (11, 12, Hours.am, true),
    (12, 13, Hours.whole_day, true),
    (11, 13, Hours.pm, false),
    (9, 11, Hours.whole_day, false),
    (13, 15, Hours.whole_day, false),
  )
  diary.note_absence(period(each(:adeyemi, :pike), jan(first), jan(last), hours: hours), Draft {})
  expect vacated_in(diary) == if is_hit { [412] } else { [] }
}

test "a vacated hearing gives back its time, its days and its override" {
  var diary = small_diary()
  late = Hearing { span: span(jan(29), 930, 1230), override: "lab late" }
  diary.book(415, late, Draft {})
  diary.note_absence(period(:quill, jan(29), jan(29)), Draft {})
  expect diary.cases[415].days_left(diary.today) == 12
  expect diary.cases[415].latest_override() is none
  expect diary.book(415, late, Draft {}) fails Refusal.not_free
  expect book(edit diary, 415, span(jan(28), 930, 1000)) fails Refusal.beyond_allowance
  book(edit diary, 420, late.span)
}

test "an absence may overlap other engagements, and noting it twice adds nothing" {
  var diary = small_diary()
  expect engage(edit diary, :pike, span(jan(11), 1100, 1500))
  for hours in [Hours.whole_day, :whole_day, :am] {
    diary.note_absence(period(:pike, jan(11), jan(11), hours: hours), Draft {})
  }

  expect diary.engagements.map(engagement => (engagement.span, engagement.duty))
    == [(span(jan(11), 1100, 1500), :leave), (span(jan(11), 900, 1700), :absence)]
  expect json.try_decode<Diary>(json.encode(diary)) == diary
}

test "a trial that was put off, today or earlier, needs a date once that's vacated" {
  var diary = Diary(jan(8))
  expect diary.file(412, case("Hartley", :adeyemi, :pike))
  expect diary.file(420, case("Harlow", :castillo, :mehta))
  diary.book(412, Hearing { span: span(jan(11), 930, 1130), purpose: :trial }, Draft {})
  book(edit diary, 420, span(jan(12), 930, 1000))
  expect diary.rise()
  book(edit diary, 412, span(jan(25), 930, 1000))
  if each(false, true) { expect diary.rise() }
  book(edit diary, 420, span(jan(13), 930, 1000))

  diary.note_absence(period(:pike, jan(25), jan(25)), Draft {})
  expect not diary.cases[412].is_on_trial(diary.today) and not diary.rise()
  book(edit diary, 412, span(jan(26), 930, 1000))
  expect diary.rise() and diary.cases[412].lost.is_empty()
}

test "undo takes back absences among bookings, even of a case that was vacated twice" {
  var diary = small_diary(), earlier = List<Diary>()
  for day in [jan(28), jan(29)] {
    earlier.push(diary)
    diary.book(415, Hearing { span: span(day, 930, 1000), override: "until {day}" }, Draft {})
    for lawyer in [Lawyer.quill, :brandt] {
      earlier.push(diary)
      diary.note_absence(period(lawyer, jan(28), day), Draft {})
    }
  }

  for was in reverse earlier { expect diary.undo() is not none and diary == was }
}

test "an absence that has been edited by hand can't be undone into a broken diary" {
  var diary = small_diary()
  book(edit diary, 412, span(jan(11), 930, 1000))
  diary.note_absence(period(:pike, jan(11), jan(11)), Draft {})
  edited = json.encode(diary).replace("[412],0]", each("[412],1]", "[412],2]"))
  diary = json.try_decode<Diary>(edited) else panic("only the order was changed")
  expect diary.undo() is none and vacated_in(diary) == [412]
}

test "a freeing takes just its times out of an engagement, and undo puts that back in its place" {
  (hours, from, to, rest) = each<(Hours, Int, Int, List<(Int, Int)>)>(
    (:am, 1100, 1500, [(1300, 1500)]),
    (:pm, 1100, 1500, [(1100, 1300)]),
    (:am, 900, 1300, []),
    (:whole_day, 900, 1700, []),
    (:whole_day, 800, 1800, [(800, 900), (1700, 1800)]),
  )
  var diary = small_diary()
  for day in 11..=14 { expect engage(edit diary, :pike, span(jan(day), from, to)) }
  expect engage(edit diary, :quill, span(jan(12), from, to))
  was = copy diary

  expect diary.free(period(:pike, jan(12), jan(13), hours: hours), Draft {})
  left = [12, 13].flat_map(day => rest.map(part => span(jan(day), part.0, part.1)))
  expect diary.engagements.map(engagement => engagement.span)
    == [span(jan(11), from, to)] + left + [span(jan(14), from, to), span(jan(12), from, to)]
  diary = json.decode<Diary>(json.encode(diary))
  expect diary.undo() is not none and diary == was
}

test "a freeing clears an absence and what lies under it, but brings no hearing back" {
  var diary = small_diary()
  expect engage(edit diary, :pike, span(jan(11), 900, 1100))
  book(edit diary, 412, span(jan(11), 1100, 1130))
  diary.note_absence(period(:pike, jan(11), jan(11)), Draft {})
  expect diary.free(period(:pike, jan(11), jan(11), hours: :am), Draft {})
  expect vacated_in(diary) == [412]
  expect book(edit diary, 412, span(jan(11), 1400, 1430)) fails Refusal.not_free
  book(edit diary, 412, span(jan(11), 930, 1230))
}

test "a freeing is refused if the lawyer has no engagement at any of its times" {
  var diary = small_diary()
  expect engage(edit diary, :pike, span(jan(11), 900, 1300))
  was = copy diary
  idle = each(
    period(:pike, jan(11), jan(11), hours: :pm),
    period(:pike, jan(12), jan(20)),
    period(:quill, jan(11), jan(11)),
  )
  expect not diary.free(idle, Draft {}) and diary == was
}

test "a freeing that has been edited by hand can't be undone into a broken diary" {
  var diary = small_diary()
  expect engage(edit diary, :pike, span(jan(11), 900, 1100))
  book(edit diary, 412, span(jan(11), 1100, 1130))
  expect diary.free(period(:pike, jan(11), jan(11)), Draft {})
  (sound, broken) = each((`"at":0`, `"at":1`), (`"end":660`, `"end":665`))
  diary = json.decode<Diary>(json.encode(diary).replace(sound, broken))
  expect diary.undo() is none and diary.engagements.is_empty()
}

test "no engagement is made up behind an absence's back, since its undo would take that too" {
  var diary = small_diary()
  diary.note_absence(period(:pike, jan(11), jan(11)), Draft {})
  expect not engage(edit diary, :quill, span(jan(12), 900, 1100))
}
