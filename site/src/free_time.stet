// A diary that refused everything would keep all of its promises. So this says, minute by minute,
// when a time is really free, and proves that the diary accepts just those times.
import ./calendar { Day, Session, Span, closure }
import ./cases { CaseNumber, Hearing }
import ./diary { Diary }
import ./promises { attends, is_being_heard }

// The hours are written out again, so that a slip in the table of sessions can't hide here too.
spec fn is_sitting(day: Day, minute: Int) -> Bool {
  (9 * 60 + 30 <= minute < 12 * 60 + 30 and closure(day, :morning) is none)
    or (14 * 60 <= minute < 16 * 60 + 30 and closure(day, :afternoon) is none)
}

// Whether the court is sitting and idle in this minute, with neither lawyer engaged.
spec fn is_minute_free(diary: Diary, number: CaseNumber, day: Day, minute: Int) -> Bool {
  case = diary.cases.get(number) else return false
  is_idle = every other_number, other in diary.cases {
    other_number == number or not is_being_heard(other, day, minute)
  }

  is_lawyer_engaged = any engagement in diary.engagements {
    attends(case.prosecutor, engagement, day, minute)
      or attends(case.defender, engagement, day, minute)
  }

  day > diary.today and is_sitting(day, minute) and is_idle and not is_lawyer_engaged
}

spec fn is_free(diary: Diary, number: CaseNumber, span: Span) -> Bool {
  every minute in span.start..span.end { is_minute_free(diary, number, span.day, minute) }
}

// The search's claims speak of workable times. This says what those are.
pub proof fn workable_means_free(diary: Diary, number: CaseNumber, span: Span) {
  claim diary.is_workable(number, span) == is_free(diary, number, span)

  if is_free(diary, number, span) { free_time_is_workable(diary, number, span) }
}

// `Diary.book` claims to fail only on a refusal. This says when there is one.
pub proof fn nothing_is_refused_without_cause(diary: Diary, number: CaseNumber, hearing: Hearing) {
  require diary.cases.has(number)

  spec case = diary.cases[number]
  spec delay = if hearing.is_counted { hearing.span.day - diary.today } else { 0 }
  spec is_allowed = case.used + delay <= case.allowance or hearing.override is not none
  spec was_tried = case.next is none
    and case.lost.is_empty()
    and case.heard.last() is some(latest)
    and latest.purpose == :trial
    and latest.span.day < diary.today
  claim (diary.refusal(number, hearing) is none)
    == (not was_tried and is_allowed and is_free(diary, number, hearing.span))

  workable_means_free(diary, number, hearing.span)
}

// Each step names the minute in which an obstacle would show.
proof fn free_time_is_workable(diary: Diary, number: CaseNumber, span: Span) {
  require is_free(diary, number, span)
  claim diary.is_workable(number, span)

  // It starts in a session that the court holds.
  prove is_minute_free(diary, number, span.day, span.start)

  // It doesn't run into the lunch break.
  prove not span.covers(span.day, Session.morning.closes) by {
    free_at(diary, number, span, Session.morning.closes)
  }

  // Nor does it run into the evening.
  prove not span.covers(span.day, Session.afternoon.closes) by {
    free_at(diary, number, span, Session.afternoon.closes)
  }

  prove every other_number, other in diary.cases {
    if other_number != number and other.next is some(hearing) { not hearing.span.overlaps(span) }
  } by {
    if other.next is some(taken) {
      free_at(diary, number, span, max(span.start, taken.span.start))
    }
  }

  prove every engagement in diary.engagements {
    not (engagement.span.overlaps(span) and diary.cases[number].needs(engagement.lawyer))
  } by {
    free_at(diary, number, span, max(span.start, engagement.span.start))
  }
}

proof fn free_at(diary: Diary, number: CaseNumber, span: Span, minute: Int) {
  require is_free(diary, number, span)
  claim if span.start <= minute < span.end { is_minute_free(diary, number, span.day, minute) }
}
