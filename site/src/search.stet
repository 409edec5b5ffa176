// Finds the first time that suits the court, both lawyers and the judge's wishes.
import ./calendar { Day, Length, Session, Span, Weekday, step, weekday_of }
import ./cases { CaseNumber }
import ./diary { Diary }

pub data Wish {
  number: CaseNumber,
  length: Length,
  only_session: Session? = none,
  only_weekday: Weekday? = none,
}

pub fn Wish.allows(self, day: Day, session: Session) -> Bool {
  spec is_wrong_session = @only_session is some(wanted) and wanted != session
  spec is_wrong_day = @only_weekday is some(wanted) and wanted != weekday_of(day)
  claim result == not (is_wrong_session or is_wrong_day)

  (@only_session is none or @only_session == session)
    and (@only_weekday is none or @only_weekday == weekday_of(day))
}

// For what makes a time workable, see free_time.stet.
pub spec fn suits(diary: Diary, wish: Wish, span: Span, session: Session) -> Bool {
  span.end - span.start == wish.length
    and span.start % step == 0
    and span.is_within(session)
    and wish.allows(span.day, session)
    and diary.is_workable(wish.number, span)
}

// The earliest time that suits in one session.
pub fn first_in_session(diary: Diary, wish: Wish, day: Day, session: Session) -> Span? {
  claim if result is some(found) { found.day == day and suits(diary, wish, found, session) }
  claim every span: Span {
    if span.day == day and suits(diary, wish, span, session) {
      result is some(found) and found.start <= span.start
    }
  }

  if not wish.allows(day, session) { return none }
  for start in session.opens..=session.closes - wish.length by step {
    span = Span { day, start, end: start + wish.length }
    if diary.is_workable(wish.number, span) { return span }
  }

  none
}

// The earliest time that suits from the day `first` to the day `last`.
pub fn first_between(diary: Diary, wish: Wish, first: Day, last: Day) -> Span? {
  claim if result is some(found) {
    first <= found.day <= last and any session: Session { suits(diary, wish, found, session) }
  }

  claim every span: Span {
    every session: Session {
      if first <= span.day <= last and suits(diary, wish, span, session) {
        result is some(found) and (found.day, found.start) <= (span.day, span.start)
      }
    }
  }

  for day in first..=last {
    if first_in_session(diary, wish, day, :morning) is some(found) { return found }
    if first_in_session(diary, wish, day, :afternoon) is some(found) { return found }
  }

  none
}

spec fn is_later_session(day: Day, session: Session, offered: Span) -> Bool {
  day > offered.day or (day == offered.day and session.opens >= offered.end)
}

// The earliest time that suits in any session after the one that holds `offered`.
pub fn first_after(diary: Diary, wish: Wish, offered: Span, last: Day) -> Span? {
  proved require offered.is_in_session() and offered.day <= last
  claim if result is some(found) {
    found.day <= last and any session: Session {
      is_later_session(found.day, session, offered) and suits(diary, wish, found, session)
    }
  }

  claim every span: Span {
    every session: Session {
      if span.day <= last
          and is_later_session(span.day, session, offered)
          and suits(diary, wish, span, session) {
        result is some(found) and (found.day, found.start) <= (span.day, span.start)
      }
    }
  }

  if offered.is_within(:morning)
      and first_in_session(diary, wish, offered.day, :afternoon) is some(found) {
    return found
  }

  first_between(diary, wish, offered.day + 1, last)
}

// The latest day up to `last` on which some time suits.
pub fn latest_day(diary: Diary, wish: Wish, last: Int) -> Day? {
  claim if result is some(day) {
    day <= last and any span: Span {
      span.day == day and any session: Session { suits(diary, wish, span, session) }
    }
  }

  claim every span: Span {
    every session: Session {
      if span.day <= last and suits(diary, wish, span, session) {
        result is some(day) and span.day <= day
      }
    }
  }

  for day in reverse diary.today + 1..=last {
    if first_between(diary, wish, day, day) is not none { return day }
  }

  none
}
