// What an absence and a freeing do, minute by minute, worded apart from the code that does it.
// These functions are never called, and are only here for their claims.
import ./cases { Case, CaseNumber }
import ./diary { Diary, Draft }
import ./lawyers { Engagement, Lawyer }
import ./periods { Period }
import ./promises { attends }
import ./vacating { is_reinstated }

// The hours are written out again, so that a slip in their table can't hide here too.
spec fn is_within(period: Period, lawyer: Lawyer, day: Int, minute: Int) -> Bool {
  lawyer == period.lawyer
    and period.first <= day <= period.last
    and 9 * 60 <= minute < 17 * 60
    and period.hours != if minute < 13 * 60 { :pm } else { :am }
}

spec fn is_engaged(engagements: [Engagement], lawyer: Lawyer, day: Int, minute: Int) -> Bool {
  any engagement in engagements { attends(lawyer, engagement, day, minute) }
}

spec fn has_hearing_within(period: Period, case: Case) -> Bool {
  span = case.next?.span else return false
  (case.prosecutor == period.lawyer or case.defender == period.lawyer)
    and is_within(period, period.lawyer, span.day, span.start)
    and is_within(period, period.lawyer, span.day, span.end - 1)
}

pub fn vacate_just_those_hearings(edit diary: Diary, period: Period, draft: Draft) {
  claim every number, was in old diary.cases {
    if has_hearing_within(period, was) {
      diary.cases.get(number) is some(case)
        and case == Case { ..was, next: none, lost: case.lost }
        and case.vacated() == was.next
    } else {
      diary.cases.get(number) == was
    }
  }

  diary.note_absence(period, draft)
}

// Whatever is on its record, even a trial that was put off.
pub proof fn a_vacated_case_keeps_the_court_sitting(diary: Diary) {
  claim every _, case in diary.cases {
    if case.vacated() is not none {
      not diary.can_rise()
        and not case.is_on_trial(diary.today)
        and not case.has_reached_trial(diary.today)
        and case.days_left(diary.today) == case.allowance - case.used
        and case.latest_override() is none
    }
  }
}

pub fn add_just_those_times(
  edit diary: Diary,
  period: Period,
  draft: Draft,
  lawyer: Lawyer,
  day: Int,
  minute: Int,
) {
  spec was_engaged = is_engaged(old diary.engagements, lawyer, day, minute)
  claim is_engaged(diary.engagements, lawyer, day, minute)
    == (was_engaged or is_within(period, lawyer, day, minute))

  diary.note_absence(period, draft)
}

pub fn free_just_those_times(
  edit diary: Diary,
  period: Period,
  draft: Draft,
  lawyer: Lawyer,
  day: Int,
  minute: Int,
) {
  spec was_engaged = is_engaged(old diary.engagements, lawyer, day, minute)
  claim is_engaged(diary.engagements, lawyer, day, minute)
    == (was_engaged and not is_within(period, lawyer, day, minute))

  _ = diary.free(period, draft)
}

pub fn note_absence_and_undo(edit diary: Diary, period: Period, draft: Draft) {
  claim identical(diary, old diary)

  proof maps_go_by_entries()
  spec vacated = diary.cases.keys().filter(number => period.hits(diary.cases[number]))
  diary.note_absence(period, draft)

  // Reinstating those cases gives the old ones, which keep the rules that the undo checks.
  prove every cases: Map<CaseNumber, Case> {
    if is_reinstated(diary.cases, vacated, cases) { identical(cases, old diary.cases) }
  } by {
    prove every number, was in old diary.cases { vacated.has(number) == period.hits(was) }
    prove every number, was in old diary.cases { cases.get(number) == was }
    same_cases(cases, old diary.cases)
  }

  _ = diary.undo()
}

pub fn free_and_undo(edit diary: Diary, period: Period, draft: Draft) {
  claim identical(diary, old diary)

  if diary.free(period, draft) { _ = diary.undo() }
}

// Two Maps with the same entries in the same order differ in nothing that code can see.
proof fn same_cases(a: Map<CaseNumber, Case>, b: Map<CaseNumber, Case>) {
  require a.keys() == b.keys() and every number, case in b { a.get(number) == case }
  claim identical(a, b)

  maps_go_by_entries()
}
