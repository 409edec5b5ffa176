import ./diary { Draft }
import ./fixtures { book, engage, jan, period, small_diary, span }
import ./lawyers { Duty }
import ./periods { Hours }

const half_hour = Wish { number: 412, length: 30 }

fn written(found: [Note]) -> List<Text> {
  found.map(
    note => "{note.day - jan(1) + 1} {note.session?.name else "all day"}: {note.remark.text()}"
  )
}

test "closed days are named, and so is a free session that the clerk passed over" {
  found = skipped(small_diary(), half_hour, jan(15), span(jan(19), 930, 1000))
  expect written(found) == [
    "15 morning: Passed over",
    "15 afternoon: Judge in chambers",
    "16 all day: Weekend",
    "17 all day: Weekend",
    "18 all day: Martin Luther King Day",
  ]
  expect runs(found).map(run => (run.note.day, run.last))
    == [(jan(15), jan(15)), (jan(15), jan(15)), (jan(16), jan(17)), (jan(18), jan(18))]
}

test "a full session is told apart from one whose gaps are too short" {
  var diary = small_diary()
  book(edit diary, 420, span(jan(11), 930, 1230))
  book(edit diary, 433, span(jan(11), 1415, 1610))
  expect written(skipped(diary, half_hour, jan(11), span(jan(12), 930, 1000)))
    == ["11 morning: Session full", "11 afternoon: Longest gap is 20m"]
}

test "a gap that's just long enough isn't blamed, when a lawyer is engaged for it" {
  var diary = small_diary()
  book(edit diary, 420, span(jan(11), 930, 1200))
  expect engage(edit diary, :pike, span(jan(11), 900, 1300))
  expect written(skipped(diary, half_hour, jan(11), span(jan(11), 1400, 1430)))
    == ["11 morning: Mr. Pike on leave"]
}

test "only the engagements that spoil a gap are blamed" {
  var diary = small_diary()
  book(edit diary, 420, span(jan(11), 945, 1100))
  expect engage(edit diary, :pike, span(jan(11), 900, 1030), duty: :traffic_court)
  expect engage(edit diary, :quill, span(jan(11), 900, 1700))
  expect engage(edit diary, :adeyemi, span(jan(11), 900, 1145), duty: :grand_jury)
  expect engage(edit diary, :pike, span(jan(11), 1200, 1300), duty: :jail_visits)
  expect written(skipped(diary, half_hour, jan(11), span(jan(11), 1400, 1430))) == [
    "11 morning: Ms. Adeyemi with the grand jury 9:00–11:45; Mr. Pike at the county jail 12:00–1:00",
  ]
}

test "a whole day's engagement is one note" {
  var diary = small_diary()
  expect engage(edit diary, :pike, span(jan(11), 900, 1700))
  expect written(skipped(diary, half_hour, jan(11), span(jan(12), 930, 1000)))
    == ["11 all day: Mr. Pike on leave"]
}

test "hours that reach into both sessions are given once, whoever else is in the way" {
  var diary = small_diary()
  expect engage(edit diary, :pike, span(jan(11), 1100, 1500), duty: :appeal)
  expect engage(edit diary, :adeyemi, span(jan(11), 900, 1100), duty: :traffic_court)
  expect written(
    skipped(diary, Wish { number: 412, length: 120 }, jan(11), span(jan(12), 930, 1130))
  )
    == [
      "11 all day: Mr. Pike arguing an appeal 11:00–3:00",
      "11 morning: Ms. Adeyemi in Traffic Court 9:00–11:00",
    ]
}

test "sessions that the judge didn't want say so" {
  wish = Wish { ..half_hour, only_weekday: :tuesday, only_session: :afternoon }
  expect written(skipped(small_diary(), wish, jan(11), span(jan(12), 1400, 1430)))
    == ["11 all day: Not the day asked for", "12 morning: Not the session asked for"]
}

expect skipped(small_diary(), half_hour, jan(11), span(jan(11), 930, 1000)).is_empty()

// The kinds of engagement that a new diary makes up, and the hours of each.
table MadeUp | duty: Duty      | from: Int | to: Int {
  all_day    | :leave          | 900       | 1700
  early      | :traffic_court  | 900       | 1100
  morning    | :juvenile_court | 900       | 1300
  midday     | :appeal         | 1100      | 1500
  afternoon  | :jail_visits    | 1300      | 1700
}

type Counsel = adeyemi | pike

fn Counsel.lawyer(self) -> Lawyer {
  if self == :pike { :pike } else { :adeyemi }
}

type Entered = engage(Counsel, MadeUp) | away(Counsel, Hours) | free(Counsel, Hours)
type Few = List<Entered> where it.size <= 6

// Whether a phrase of the margin says that a lawyer is at this duty then. Its hours say when, or
// else its note's session does, or else it's about the whole day.
fn says(phrase: Str, session: Session?, lawyer: Lawyer, duty: Duty, moment: Span) -> Bool {
  hours = phrase.strip_prefix("{lawyer.title} {duty.whereabouts}") else return false
  if hours.is_empty() {
    return session is none or session is some(only) and moment.is_within(only)
  }

  [900, 1100, 1300].any(from => [1100, 1300, 1500, 1700].any(to => {
    if from >= to { return false }
    told = span(moment.day, from, to)
    hours == " {wording.time_range(told.start, told.end)}" and told.overlaps(moment)
  }))
}

// The margin, read as she would read it, has each engagement once at each time that the court sits.
fn expect_whole_truth(diary: Diary, day: Day, searched: [Note]) {
  lawyers: List<Lawyer> = [:adeyemi, :pike]
  phrases = (searched + asides(diary, lawyers, day, searched)).flat_map(
    note => note.remark.text().split_text("; ").map(it => (note.session, "{it}"))
  )
  for time in [930, 1100, 1400, 1500] {
    moment = span(day, time, time + 5)
    if not moment.is_in_session() { continue }
    for lawyer in lawyers {
      for duty in Duty.all {
        is_there = diary.engagements.any(
          engagement => engagement.lawyer == lawyer
            and engagement.duty == duty
            and engagement.span.overlaps(moment)
        )
        told = phrases.count(((session, phrase)) => says(phrase, session, lawyer, duty, moment))
        expect told == if is_there { 1 } else { 0 }
      }
    }
  }
}

test "whatever was entered and asked for, the margin says where each lawyer is, and says it once" (
  entered: Few,
  is_friday: Bool,
  crowded: Session?,
) {
  day = if is_friday { jan(15) } else { jan(12) }
  var diary = small_diary()
  for one in entered {
    if one is :engage(who, kind) {
      _ = engage(edit diary, who.lawyer(), span(day, kind.from, kind.to), duty: kind.duty)
    }
  }

  for one in entered {
    match one {
      :engage(_, _) => {}
      :away(who, hours) => diary.note_absence(period(who.lawyer(), day, day, hours), Draft {})
      :free(who, hours) => _ = diary.free(period(who.lawyer(), day, day, hours), Draft {})
    }
  }

  if crowded is some(session) and closure(day, session) is none {
    book(edit diary, 420, Span { day, start: session.opens + 45, end: session.closes })
  }

  expect_whole_truth(diary, day, [])
  for length in [30, 120, 180] {
    for only_session in [none, some(Session.morning), some(Session.afternoon)] {
      for offered in [span(day, 1400, 1430), span(day + 1, 930, 1000)] {
        wish = Wish { number: 412, length, only_session }
        expect_whole_truth(diary, day, skipped(diary, wish, day, offered))
      }
    }
  }
}
