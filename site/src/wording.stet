// How dates, times and orders are written and spoken. The court speaks English, whatever the
// device.
import zone
import ./calendar { Day, Minute, date_of }
import ./cases { Case, CaseNumber, Hearing }
import ./diary { Change, Diary }
import ./listings { Listing }
import ./periods { Period }

const most_named = 5

fn format(pattern: Str, day: Day) -> Text { zone.format(pattern, date_of(day).start_of_day()) }

pub fn short_weekday(day: Day) -> Text { format("%a", day) }

pub fn short_month(day: Day) -> Text { format("%b", day) }

pub fn short_date(day: Day) -> Text { format("%a %b %-d", day) }

pub fn month_and_year(day: Day) -> Text { format("%B %Y", day) }

pub fn full_date(day: Day) -> Text { format("%A, %B %-d, %Y", day) }

// The year is only given if it isn't this one.
pub fn long_date(day: Day, today: Day) -> Text {
  if date_of(day).year == date_of(today).year { format("%A, %B %-d", day) } else { full_date(day) }
}

pub fn clock(minute: Minute) -> Text { "{(minute / 60 + 11) % 12 + 1}:{(minute % 60).zero_pad(2)}" }

pub fn time_range(start: Minute, end: Minute) -> Text { "{clock(start)}–{clock(end)}" }

pub fn spoken_time(minute: Minute) -> Text {
  "{clock(minute)} in the {if minute < 12 * 60 { "morning" } else { "afternoon" }}"
}

pub fn short_length(minutes: Int) -> Text {
  match (minutes / 60, minutes % 60) {
    (0, rest) => "{rest}m"
    (hours, 0) => "{hours}h"
    (hours, rest) => "{hours}h{rest.zero_pad(2)}"
  }
}

pub fn spoken_length(minutes: Int) -> Text {
  match (minutes / 60, minutes % 60) {
    (0, 30) => "half an hour"
    (0, rest) => "{rest} minutes"
    (1, 0) => "an hour"
    (1, 30) => "an hour and a half"
    (hours, 0) => "{hours} hours"
    (hours, rest) => "{hours.with_noun("hour", "hours")} and {rest} minutes"
  }
}

pub fn days(count: Int) -> Text { count.with_noun("day", "days") }

pub fn balance(days_left: Int) -> Text {
  if days_left < 0 { "{days(-days_left)} over" } else { "{days(days_left)} left" }
}

// What the clerk reads to the room. It's in parts so that the date can stand out.
pub data Announcement { opening: Text, date: Text, closing: Text, allowance: Text }

pub fn announce(number: CaseNumber, case: Case, hearing: Hearing, today: Day) -> Announcement {
  Announcement {
    opening: "Case {number}, the State against {case.defendant()}, is set for {hearing.purpose.spoken} on ",
    date: "{long_date(hearing.span.day, today)}, at {spoken_time(hearing.span.start)}",
    closing: ", for {spoken_length(hearing.span.minutes())}.",
    allowance: announce_allowance(case, hearing, today),
  }
}

fn announce_allowance(case: Case, hearing: Hearing, today: Day) -> Text {
  effect = if hearing.is_counted { "counts against" } else { "is excluded from" }
  ruling = "The delay of {days(hearing.span.day - today)} {effect} the allowance"
  days_left = case.days_left_on(hearing.span.day, today, hearing.is_counted)
  if days_left < 0 and hearing.override is some(reason) {
    return "{ruling}. The case is {balance(days_left)}, which the court allows: {reason.strip_suffix(".") else reason}."
  }

  "{ruling}, leaving {days(days_left)}."
}

pub fn days_of(period: Period, today: Day) -> Text {
  first = long_date(period.first, today)
  (dates, plural) = if period.first == period.last {
    (first, "")
  } else {
    ("{first}, through {long_date(period.last, today)}", "s")
  }

  match period.hours {
    :whole_day => dates
    :am => "{dates}, in the morning{plural}"
    :pm => "{dates}, in the afternoon{plural}"
  }
}

// What an absence vacates, as in "2 hearings: 131 Vance on Monday, March 8; and 228 Farrow on …".
pub fn hearings(listed: [Listing], today: Day) -> Text {
  if listed.is_empty() { return "no hearings" }
  var parts = listed[..min(listed.size, most_named)].map(
    one => "{one.number} {one.case.surname} on {long_date(one.hearing.span.day, today)}"
  )
  if listed.size > most_named { parts.push("{listed.size - most_named} more") }
  if parts.size > 1 { parts[parts.size - 1] = "and {parts[parts.size - 1]}" }
  "{listed.size.with_noun("hearing", "hearings")}: {parts.join("; ")}"
}

// What undoing a change did. The diary is the one that the undo left.
pub fn undone(change: Change, diary: Diary) -> Text {
  outcome: Text = match change {
    :booking(number, _) => booking_undone(diary.cases[number], diary.today)
    :absence(period, vacated, _) => absence_undone(period, vacated.size)
    :freeing(period, _) => "{period.lawyer.title}’s engagements are as they were"
    :counsel(number, _, outgoing) => "{outgoing.title} has {diary.cases[number].title()} again"
  }

  "Undone. {outcome}."
}

fn booking_undone(case: Case, today: Day) -> Text {
  standing = if case.next is some(hearing) {
    "is back on {short_date(hearing.span.day)}, with"
  } else {
    "has no date, and"
  }

  "{case.title()} {standing} {balance(case.days_left(today))}"
}

fn absence_undone(period: Period, count: Int) -> Text {
  opening = "{period.lawyer.title}’s absence is taken back"
  if count == 0 { return opening }
  "{opening}, and {count.with_noun("hearing stands", "hearings stand")} again"
}
