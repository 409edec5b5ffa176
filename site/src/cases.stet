// A case, its hearings, and how this court counts its days.
import json { Json }
import ./calendar { Day, Span }
import ./lawyers { Lawyer, Side }

pub type CaseNumber = Int where 100 <= it <= 999

pub table Purpose | label: Str | spoken: Str {
  status          | "Status"   | "a status conference"
  plea            | "Plea"     | "a plea hearing"
  bail            | "Bail"     | "a bail review"
  motion          | "Motion"   | "a motion hearing"
  trial           | "Trial"    | "trial"
}

pub Purpose is Json

// Why the judge allowed a date beyond the allowance.
pub type Reason = Text where not it.is_blank()

pub data Hearing {
  span: Span,
  purpose: Purpose = :status,
  // Whether the wait for this hearing counts against the case's allowance.
  is_counted: Bool = true,
  override: Reason? = none,
}

pub Hearing is Json

pub data Case {
  first_name: Text,
  surname: Text,
  charge: Text,
  prosecutor: Lawyer,
  defender: Lawyer,
  // The most days that may be counted before the case reaches trial.
  allowance: u16,
  // The days that have been counted, up to and including today.
  used: u32,
  // Its hearings up to and including today's, from the earliest.
  heard: List<Hearing> = [],
  next: Hearing? = none,
  // Its hearings that were vacated today, in the order that it lost them.
  lost: List<Hearing> = [],
}

pub Case is Json

pub fn Case.title(self) -> Text { "State v. {@surname}" }

pub fn Case.defendant(self) -> Text { "{@first_name} {@surname}" }

pub fn Case.needs(self, lawyer: Lawyer) -> Bool { lawyer == @prosecutor or lawyer == @defender }

pub fn Case.lawyer_for(self, side: Side) -> Lawyer {
  if side == :prosecution { @prosecutor } else { @defender }
}

pub fn Case.assign(edit self, side: Side, lawyer: Lawyer) {
  if side == :prosecution { @prosecutor = lawyer } else { @defender = lawyer }
}

pub fn Case.hearings(self) -> List<Hearing> {
  claim every hearing: Hearing {
    result.has(hearing) == (@heard.has(hearing) or @next == hearing)
  }

  if @next is some(hearing) { @heard + [hearing] } else { @heard }
}

// The hearing that the case has lost, until it's given another.
pub fn Case.vacated(self) -> Hearing? {
  if @next is none { @lost.last() } else { none }
}

// A vacated hearing's override goes with it, and no older one takes its place.
pub fn Case.latest_override(self) -> Reason? {
  spec on_record = if @lost.is_empty() { @heard.last()?.override } else { none }
  claim result == if @next is some(hearing) { hearing.override } else { on_record }

  if @vacated() is none { @hearings().last()?.override } else { none }
}

// Whether the only change to the case is that it has lost its next hearing.
pub spec fn has_lost_next(was: Case, now: Case) -> Bool {
  hearing = was.next else return false
  now.lost == was.lost + [hearing] and now == Case { ..was, next: none, lost: now.lost }
}

pub fn Case.vacate(edit self) {
  if @next.take() is some(hearing) { @lost.push(hearing) }
}

pub fn Case.reinstate(edit self) {
  if @next is none { @next = @lost.pop() }
}

// The day on which the case came for trial, unless that trial was put off.
fn Case.trial_day(self) -> Day? {
  latest = try @heard.last()
  was_put_off = @next is not none or not @lost.is_empty()
  if latest.purpose == :trial and not was_put_off { latest.span.day } else { none }
}

// Until the court rises, a case that's on trial can still be given a date, though it needs none.
pub fn Case.is_on_trial(self, today: Day) -> Bool { @trial_day() == today }

pub fn Case.has_reached_trial(self, today: Day) -> Bool {
  @trial_day() is some(day) and day < today
}

pub fn Case.awaits_date(self) -> Bool { @next is none and @trial_day() is none }

// What would be left of the allowance on the day of a hearing. It's negative if that's too late.
pub fn Case.days_left_on(self, day: Day, today: Day, is_counted: Bool) -> Int {
  claim if is_counted { result + (day - today) + @used == @allowance }
  claim if not is_counted { result + @used == @allowance }

  in_hand = Int(@allowance) - Int(@used)
  if is_counted { in_hand - (day - today) } else { in_hand }
}

// What's left of the allowance, after the wait for the next hearing if it has one.
pub fn Case.days_left(self, today: Day) -> Int {
  hearing = @next else return @days_left_on(today, today, false)
  @days_left_on(hearing.span.day, today, hearing.is_counted)
}

pub spec fn has_same_particulars(one: Case, other: Case) -> Bool {
  one.first_name == other.first_name
    and one.surname == other.surname
    and one.charge == other.charge
    and one.prosecutor == other.prosecutor
    and one.defender == other.defender
    and one.allowance == other.allowance
}

// Lets the days up to `until` go by. They were paid for at booking, so they cost nothing more.
pub fn Case.after_waiting(self, today: Day, until: Day) -> Case {
  require today < until
  claim result.days_left(until) == @days_left(today)
  claim has_same_particulars(result, self)
  claim if @next is not none { result.lost.is_empty() } else { result.lost == @lost }

  // A hearing whose day has come goes on the record as it was booked, with any override.
  claim if @next is some(due) and due.span.day == until {
    result.next is none and result.heard == @heard + [due]
  } else {
    identical(result.next, @next) and result.heard == @heard
  }

  hearing = @next else return self
  used = if hearing.is_counted { u32(Int(@used) + until - today) } else { @used }
  if hearing.span.day != until { return Case { ..self, used, lost: [] } }
  Case { ..self, used, heard: @heard + [hearing], next: none, lost: [] }
}
