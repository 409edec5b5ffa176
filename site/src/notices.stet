// Reads a line that's about a lawyer and not a date, and says what's in the way of noting it.
//
//     away pike mar8 mar12
//     free pike mar10 pm
//     counsel 412 quill
import ./calendar { Day, date_of }
import ./cases { Case, CaseNumber }
import ./diary { CounselRefusal, Diary }
import ./lawyers { Lawyer }
import ./offer
import ./periods { Hours, Period }
import ./shorthand { When }
import ./wording

pub type Kind = away | free | counsel

// It fills in as the line grows, so that the diary can follow each word.
pub data Notice {
  kind: Kind,
  // The case that's changing counsel.
  number: CaseNumber? = none,
  lawyer: Lawyer? = none,
  // The first day of the period, or the day of the case's next hearing.
  first: Day? = none,
  period: Period? = none,
  // Why Enter wouldn't note anything.
  objection: Text? = none,
}

// It's none if the line is of any other kind.
pub fn read(diary: Diary, line: Str) -> Notice? {
  // Today is on the record, so no absence or freeing takes it in.
  claim if result?.period is some(period) { period.first > diary.today }

  lowered = line.lower_ascii()
  words = lowered.words().list()
  var notice = Notice { kind: try Kind.from_name(try words.first()) }
  notice.objection = match notice.kind {
    :away | :free => notice.fill_in_period(diary, words[1..])
    :counsel => notice.fill_in_counsel(diary, words[1..])
  }

  notice
}

fn lawyer_named(name: Str?) -> Lawyer? {
  start = try name
  Lawyer.all.first_where(lawyer => lawyer.name.starts_with(start))
}

fn no_lawyer(name: Str?) -> Text {
  typed = name else return "Which lawyer? Add a surname, or its first letters."
  "There is no lawyer “{typed}”."
}

// A hearing can't be booked for today, but a lawyer's time away can begin with it.
fn day_for(when: When, today: Day) -> Day? {
  now = date_of(today)
  if when == :on(now.month, now.day) { today } else { when.day(today) }
}

// Why there's no day left from `first` through `last`.
fn no_days(first: Day, last: Day, today: Day) -> Text {
  var causes = List<Text>()
  if last < first {
    causes.push(
      "The last day, {wording.full_date(last)}, is before the first, {wording.full_date(first)}."
    )
  }

  if last == today {
    causes.push("Today is already on the record, so the last day has to be later.")
  }

  causes.join(" ")
}

fn Notice.fill_in_period(edit self, diary: Diary, words: [Str]) -> Text? {
  lawyer = lawyer_named(words.first()) else return no_lawyer(words.first())
  @lawyer = lawyer

  var days = List<Day>(), hours = Hours.whole_day
  for word in words[1..] {
    if hours != :whole_day {
      return "“{word}” can’t follow {hours.name}, which ends the line."
    }

    if word is "am" | "pm" {
      hours = if word == "am" { :am } else { :pm }
      continue
    }

    if days.size == 2 {
      return "“{word}” can’t follow the last day. Only am or pm can."
    }

    when = shorthand.read_when(word) else return "“{word}” isn’t a day. Try 10d, 3w, 2m or feb12."
    day = day_for(when, diary.today) else return "There is no such date in the coming year."
    if day > offer.last_open_day(diary) { return "The diary only runs a year ahead." }
    days.push(day)
    @first = days[0]
  }

  first = days.first() else return "Which day? Add one: 10d, 3w, 2m or feb12."
  last = days[days.size - 1]
  if last < first or last <= diary.today { return no_days(first, last, diary.today) }
  period = Period { lawyer, first: max(first, diary.today + 1), last, hours }
  @first = period.first
  @period = period
  if @kind == :away or diary.engagements.any(away => period.touches(away)) { return none }
  "{lawyer.title} has no engagement at any of those times."
}

fn Notice.fill_in_counsel(edit self, diary: Diary, words: [Str]) -> Text? {
  word = words.first() else return "Which case? Add its number."
  typed = word.parse_digits(10) else return "“{word}” isn’t a case number, which comes first."
  number = CaseNumber.of(typed) else return "A case number has three digits."
  case = diary.cases.get(number) else return "There is no case {number}."
  @number = number
  @first = case.next?.span.day

  lawyer = lawyer_named(words.get(1)) else return no_lawyer(words.get(1))
  @lawyer = lawyer
  if words.get(2) is some(extra) {
    return "“{extra}” can’t follow the lawyer, who ends the line."
  }

  explain(try diary.counsel_refusal(case, lawyer), case, lawyer)
}

fn explain(refusal: CounselRefusal, case: Case, lawyer: Lawyer) -> Text {
  match refusal {
    :reached_trial => "{case.title()} has reached trial, and can’t change counsel."
    :has_the_case => "{lawyer.title} already has this case."
    :engaged(away) => {
      when = "{wording.hours_of(away.span)} on {wording.short_date(away.span.day)}"
      "{lawyer.title} is {away.duty.whereabouts} {when}, during this case’s hearing. Move the hearing, or free that time, first."
    }
  }
}
