// The times at which the clerk says that a lawyer is away, or free.
import json { Json }
import ./calendar { Day, Minute, Span }
import ./cases { Case }
import ./lawyers { Engagement, Lawyer }

pub table Hours | start: Minute | end: Minute {
  whole_day     | 9 * 60        | 17 * 60
  am            | 9 * 60        | 13 * 60
  pm            | 13 * 60       | 17 * 60
}

pub Hours is Json

// One lawyer's time, in the same hours of each day from `first` through `last`.
pub data Period { lawyer: Lawyer, first: Day, last: Day, hours: Hours } where first <= last
pub Period is Json

fn Period.span_on(self, day: Day) -> Span { Span { day, start: @hours.start, end: @hours.end } }

fn Period.overlaps(self, span: Span) -> Bool {
  @first <= span.day <= @last and @span_on(span.day).overlaps(span)
}

// Whether the lawyer is due at the case's next hearing then.
pub fn Period.hits(self, case: Case) -> Bool {
  case.needs(@lawyer) and case.next is some(hearing) and @overlaps(hearing.span)
}

// An absence for each day, unless one that's noted has those hours already.
pub fn Period.new_absences(self, noted: [Engagement]) -> List<Engagement> {
  var found = List<Engagement>()
  for day in @first..=@last {
    away = Engagement { lawyer: @lawyer, span: @span_on(day), duty: :absence }
    if not noted.any(other => other.includes(away)) { found.push(away) }
  }

  found
}
