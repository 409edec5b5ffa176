// The harms that must never happen, worded apart from the code that prevents them. Each is proved
// for every diary that can exist.
import ./calendar { Session }
import ./cases { Case, CaseNumber, Hearing }
import ./diary { Diary, Draft }
import ./lawyers { Engagement, Lawyer }

pub spec fn is_being_heard(case: Case, day: Int, minute: Int) -> Bool {
  case.next is some(hearing) and hearing.span.covers(day, minute)
}

spec fn appears_in(lawyer: Lawyer, case: Case, day: Int, minute: Int) -> Bool {
  (case.prosecutor == lawyer or case.defender == lawyer) and is_being_heard(case, day, minute)
}

pub spec fn attends(lawyer: Lawyer, engagement: Engagement, day: Int, minute: Int) -> Bool {
  engagement.lawyer == lawyer and engagement.span.covers(day, minute)
}

pub proof fn no_lawyer_is_in_two_places(diary: Diary, lawyer: Lawyer, day: Int, minute: Int) {
  claim every a, one in diary.cases {
    every b, other in diary.cases {
      if appears_in(lawyer, one, day, minute) and appears_in(lawyer, other, day, minute) { a == b }
    }
  }

  claim every _, case in diary.cases {
    every engagement in diary.engagements {
      not (appears_in(lawyer, case, day, minute) and attends(lawyer, engagement, day, minute))
    }
  }

  // An absence says only that they're not here, so it may overlap their other engagements.
  claim every a, one in diary.engagements {
    every b, other in diary.engagements {
      if attends(lawyer, one, day, minute) and attends(lawyer, other, day, minute) {
        a == b or one.duty == :absence or other.duty == :absence
      }
    }
  }
}

// How long the case's hearing is, if it lies between these two times.
spec fn minutes_between(case: Case, day: Int, from: Int, to: Int) -> Int {
  hearing = case.next else return 0
  span = hearing.span
  if span.day == day and from <= span.start and span.end <= to { span.end - span.start } else { 0 }
}

pub proof fn no_session_is_overfilled(diary: Diary, day: Int, session: Session) {
  claim diary.cases.values().sum(case => minutes_between(case, day, session.opens, session.closes))
    <= session.closes - session.opens

  hearings_fit(diary.cases.values(), day, session.opens, session.closes)
}

// Take away the last case, and each of the others lies either before it or after it.
proof fn hearings_fit(cases: [Case], day: Int, from: Int, to: Int) {
  require from <= to
  require every a, one in cases {
    every b, other in cases {
      if a != b and one.next is some(first) and other.next is some(second) {
        not first.span.overlaps(second.span)
      }
    }
  }

  claim cases.sum(case => minutes_between(case, day, from, to)) <= to - from

  if cases.is_empty() { return }
  (others, last) = (cases[..cases.size - 1], cases[cases.size - 1])
  if last.next is some(hearing) and minutes_between(last, day, from, to) > 0 {
    hearings_fit(others, day, from, hearing.span.start)
    hearings_fit(others, day, hearing.span.end, to)
    sum_splits(
      others,
      case => minutes_between(case, day, from, to),
      case => minutes_between(case, day, from, hearing.span.start),
      case => minutes_between(case, day, hearing.span.end, to),
    )
  } else {
    hearings_fit(others, day, from, to)
  }
}

proof fn sum_splits(
  cases: [Case],
  whole: fn(Case) -> Int,
  early: fn(Case) -> Int,
  late: fn(Case) -> Int,
) {
  require every case in cases { whole(case) == early(case) + late(case) }
  claim cases.sum(whole) == cases.sum(early) + cases.sum(late)

  if not cases.is_empty() { sum_splits(cases[..cases.size - 1], whole, early, late) }
}

// This is never called. It's here for its claim, which covers the court's time and the case's days.
pub fn book_and_undo(edit diary: Diary, number: CaseNumber, hearing: Hearing, draft: Draft) {
  claim identical(diary, old diary)

  diary.book(number, hearing, draft)
  _ = diary.undo()
}

// A trial that was put off is still on the record, but doesn't excuse its case from having a date.
pub proof fn no_untried_case_is_left_without_a_date(diary: Diary) {
  claim every _, case in diary.cases {
    if diary.can_rise() and case.next is none {
      case.heard.last()?.purpose == :trial and case.lost.is_empty()
    }
  }
}

// This is never called either. No booking, even one that puts off a trial, gives back a day that
// was counted or takes a hearing off the record, and nor does the rise that follows it.
pub fn book_and_rise(edit diary: Diary, number: CaseNumber, hearing: Hearing, draft: Draft) {
  require diary.cases.has(number)

  spec was = old diary.cases[number]
  spec delay = if hearing.is_counted { hearing.span.day - old diary.today } else { 0 }
  claim diary.cases[number].used >= was.used
  claim diary.cases[number].heard.starts_with(was.heard)
  claim if succeeds {
    diary.cases[number].days_left(diary.today) == was.allowance - was.used - delay
  }

  diary.book(number, hearing, draft)
  _ = diary.rise()
}
