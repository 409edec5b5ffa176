// When the court sits, and the stretches of time that can be booked.
import json { Json }
import time

// Days are numbered from January 1, 1970, so that a delay is a subtraction.
pub type Day = time.DayNumber

// A time of day, in minutes after midnight.
pub type Minute = Int where 0 <= it <= 24 * 60

// Hearings begin and end on multiples of this many minutes.
pub const step = 5

// A hearing has to fit in one session, and the morning is the longer one.
pub const longest_hearing = 180

pub type Length = Int where step <= it <= longest_hearing and it % step == 0

pub table Session | label: Str  | opens: Minute | closes: Minute {
  morning         | "Morning"   | 9 * 60 + 30   | 12 * 60 + 30
  afternoon       | "Afternoon" | 14 * 60       | 16 * 60 + 30
}

pub fn Session.minutes(self) -> Int { @closes - @opens }

pub type Weekday = monday | tuesday | wednesday | thursday | friday | saturday | sunday

pub table Closure  | label: Str {
  weekend          | "Weekend"
  chambers         | "Judge in chambers"
  new_year         | "New Year’s Day"
  king_day         | "Martin Luther King Day"
  presidents_day   | "Presidents’ Day"
  memorial_day     | "Memorial Day"
  juneteenth       | "Juneteenth"
  independence_day | "Independence Day"
  labor_day        | "Labor Day"
  veterans_day     | "Veterans Day"
  thanksgiving     | "Thanksgiving"
  winter_recess    | "Winter recess"
}

// A stretch of one day. It includes its start but not its end, so another may begin as it ends.
pub data Span { day: Day, start: Minute, end: Minute } where start < end
pub Span is Json

pub fn Span.minutes(self) -> Int { @end - @start }

pub fn Span.covers(self, day: Int, minute: Int) -> Bool { @day == day and @start <= minute < @end }

pub fn Span.overlaps(self, other: Span) -> Bool {
  @day == other.day and @start < other.end and other.start < @end
}

pub fn Span.is_within(self, session: Session) -> Bool {
  session.opens <= @start and @end <= session.closes
}

// Whether the whole span falls in a single session that the court holds.
pub fn Span.is_in_session(self) -> Bool {
  Session.all.any(session => @is_within(session) and closure(@day, session) is none)
}

pub fn date_of(day: Day) -> time.Date { time.Date.from_day_number(day) }

pub fn weekday_of(day: Day) -> Weekday { Weekday.all[date_of(day).weekday() - 1] }

pub fn monday_of(day: Day) -> Day { day - Int(weekday_of(day)) }

table day_off(month: Int, day_of_month: Int, weekday: Weekday) -> Closure? {
  _  | _       | :saturday or :sunday => :weekend
  1  | 1       | _                    => :new_year
  1  | 15..=21 | :monday              => :king_day
  2  | 15..=21 | :monday              => :presidents_day
  5  | 25..=31 | :monday              => :memorial_day
  6  | 19      | _                    => :juneteenth
  7  | 4       | _                    => :independence_day
  9  | 1..=7   | :monday              => :labor_day
  11 | 11      | _                    => :veterans_day
  11 | 22..=28 | :thursday            => :thanksgiving
  12 | 24..=31 | _                    => :winter_recess
  _  | _       | _                    => none
}

// Why the court is shut for the whole day, if it is.
pub fn day_closure(day: Day) -> Closure? {
  date = date_of(day)
  day_off(date.month, date.day, weekday_of(day))
}

// Why the court doesn't hold this session, or none if it does.
pub fn closure(day: Day, session: Session) -> Closure? {
  if day_closure(day) is some(reason) { return reason }
  if session == :afternoon and weekday_of(day) == :friday { :chambers } else { none }
}

pub fn first_court_day(from: Day) -> Day {
  var day = from
  while day_closure(day) is not none { day += 1 }
  day
}
