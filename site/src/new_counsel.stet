// What a change of counsel does, worded apart from the code that does it. These functions are never
// called, and are only here for their claims.
import ./cases { Case, CaseNumber }
import ./diary { Diary, Draft }
import ./lawyers { Lawyer }
import ./promises { attends }

// The sides are written out again, so that a slip in `Lawyer.side` can't hide here too.
spec fn is_taken_over(was: Case, now: Case, lawyer: Lawyer) -> Bool {
  if lawyer is :adeyemi | :brandt | :castillo | :dunmore {
    now == Case { ..was, prosecutor: lawyer }
  } else {
    now == Case { ..was, defender: lawyer }
  }
}

pub fn change_just_that_lawyer(
  edit diary: Diary,
  number: CaseNumber,
  lawyer: Lawyer,
  draft: Draft,
) -> Bool {
  claim if result {
    is_taken_over(old diary.cases[number], diary.cases[number], lawyer)
  } else {
    identical(diary, old diary)
  }

  claim diary.cases.keys() == (old diary.cases).keys()
  claim every other, case in old diary.cases { other == number or diary.cases.get(other) == case }
  claim diary.engagements == old diary.engagements and diary.today == old diary.today

  diary.change_counsel(number, lawyer, draft)
}

spec fn would_be_in_two_places(diary: Diary, case: Case, lawyer: Lawyer) -> Bool {
  span = case.next?.span else return false
  any engagement in diary.engagements {
    any minute in span.start..span.end { attends(lawyer, engagement, span.day, minute) }
  }
}

spec fn has_cause_to_refuse(diary: Diary, number: CaseNumber, lawyer: Lawyer) -> Bool {
  case = diary.cases.get(number) else return true
  was_tried = case.next is none
    and case.lost.is_empty()
    and case.heard.last() is some(latest)
    and latest.purpose == :trial
    and latest.span.day < diary.today
  was_tried
    or lawyer == case.prosecutor
    or lawyer == case.defender
    or would_be_in_two_places(diary, case, lawyer)
}

// A diary that refused every change would do no harm, so this says just when it refuses one.
pub fn refuse_only_with_cause(
  edit diary: Diary,
  number: CaseNumber,
  lawyer: Lawyer,
  draft: Draft,
) -> Bool {
  claim result == not has_cause_to_refuse(old diary, number, lawyer)

  // An engagement that overlaps the hearing shares a minute with it, when the later of them starts.
  proof if diary.cases.get(number) is some(case)
      and case.next?.span is some(span)
      and diary.counsel_refusal(case, lawyer) is some(:engaged(engagement)) {
    prove attends(lawyer, engagement, span.day, max(span.start, engagement.span.start))
  }

  diary.change_counsel(number, lawyer, draft)
}

pub fn change_counsel_and_undo(
  edit diary: Diary,
  number: CaseNumber,
  lawyer: Lawyer,
  draft: Draft,
) {
  claim identical(diary, old diary)

  if diary.change_counsel(number, lawyer, draft) { _ = diary.undo() }
}
