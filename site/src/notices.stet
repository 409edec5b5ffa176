// Reads a line that's about a lawyer and not a date, and says what's in the way of noting it.
//
//     away pike mar8 mar12
//     free pike mar10 pm
//     counsel 412 quill
import ./calendar { Day, date_of }
import ./cases { Case, CaseNumber }
import ./diary { CounselRefusal, Diary, Draft }
import ./lawyers { Lawyer }
import ./objections { Objection }
import ./periods { Hours, Period }
import ./shorthand { When }
import ./wording

// As much as could be read of an `away` or a `free`. It has a first day before it has a period.
pub data Times { lawyer: Lawyer? = none, first: Day? = none, period: Period? = none }

// As much as could be read of a `counsel`.
pub data Handover { number: CaseNumber? = none, incoming: Lawyer? = none }

// It fills in as the line grows, so that the slip and the book can follow each word.
pub type Subject = away(Times) | free(Times) | counsel(Handover)

// What a whole line asks of the diary.
pub type Request = away(Period) | free(Period) | counsel(number: CaseNumber, incoming: Lawyer)

// What Enter would note, or why it wouldn't note anything.
pub type Verdict = ready(Request) | objection(Text)

pub data Notice { subject: Subject, verdict: Verdict }

// It's none if the line is of any other kind.
pub fn read(diary: Diary, line: Str) -> Notice? {
  // Today is on the record, so no absence or freeing takes it in, as it's shown or as it's noted.
  claim if result?.subject is some(:away(times) | :free(times)) and times.period is some(period) {
    period.first > diary.today
  }

  claim if result?.verdict is some(:ready(:away(period) | :free(period))) {
    period.first > diary.today
  }

  lowered = line.lower_ascii()
  words = lowered.words().list()
  var subject: Subject = match try words.first() {
    "away" => :away(Times {})
    "free" => :free(Times {})
    "counsel" => :counsel(Handover {})
    else => return none
  }

  request = subject.fill_in(diary, words[1..]) catch objection {
    return Notice { subject, verdict: :objection(objection.text) }
  }

  Notice { subject, verdict: :ready(request) }
}

pub fn Notice.objection(self) -> Text? {
  if @verdict is :objection(text) { text } else { none }
}

pub fn Notice.lawyer(self) -> Lawyer? {
  match @subject {
    :away(times) | :free(times) => times.lawyer
    :counsel(handover) => handover.incoming
  }
}

// The day that the notice is about. For a change of counsel, that's the case's next hearing.
pub fn Notice.day(self, diary: Diary) -> Day? {
  match @subject {
    :away(times) | :free(times) => times.first
    :counsel(handover) => diary.cases.get(try handover.number)?.next?.span.day
  }
}

// Returns false if the diary refuses it.
pub fn Request.carry_out(self, edit diary: Diary, draft: Draft) -> Bool {
  match self {
    :away(period) => {
      diary.note_absence(period, draft)
      true
    }
    :free(period) => diary.free(period, draft)
    :counsel(number, incoming) => diary.change_counsel(number, incoming, draft)
  }
}

// Goes as far as the words do, and fails if they can't be noted.
fn Subject.fill_in(edit self, diary: Diary, words: [Str]) -> Request {
  match edit self {
    :away(times) => :away(times.fill_in(diary, words))
    :free(times) => freeing(diary, times.fill_in(diary, words))
    :counsel(handover) => handover.fill_in(diary, words)
  }
}

fn lawyer_named(word: Str?) -> Lawyer {
  start = word else fail Objection("Which lawyer? Add a surname, or its first letters.")
  Lawyer.all.first_where(lawyer => lawyer.name.starts_with(start))
    else fail Objection("There is no lawyer “{start}”.")
}

// A hearing can't be booked for today, but a lawyer's time away can begin with it.
fn day_for(when: When, today: Day) -> Day? {
  now = date_of(today)
  if when == :on(now.month, now.day) { today } else { when.day(today) }
}

// Why there's no day left from `first` through `last`.
fn no_days(first: Day, last: Day, today: Day) -> Text {
  var causes = List<Text>()
  if last < first {
    causes.push(
      "The last day, {wording.full_date(last)}, is before the first, {wording.full_date(first)}."
    )
  }

  if last == today {
    causes.push("Today is already on the record, so the last day has to be later.")
  }

  causes.join(" ")
}

fn Times.fill_in(edit self, diary: Diary, words: [Str]) -> Period {
  lawyer = lawyer_named(words.first())
  @lawyer = lawyer

  var days = List<Day>(), hours = Hours.whole_day
  for word in words[1..] {
    if hours != :whole_day {
      fail Objection("“{word}” can’t follow {hours.name}, which ends the line.")
    }

    if word is "am" | "pm" {
      hours = if word == "am" { :am } else { :pm }
      continue
    }

    if days.size == 2 {
      fail Objection("“{word}” can’t follow the last day. Only am or pm can.")
    }

    when = shorthand.read_when(word)
      else fail Objection("“{word}” isn’t a day. Try 10d, 3w, 2m or feb12.")
    days.push(objections.open_day(diary, day_for(when, diary.today)))
    @first = days[0]
  }

  first = days.first() else fail Objection("Which day? Add one: 10d, 3w, 2m or feb12.")
  last = days[days.size - 1]
  if last < first or last <= diary.today { fail Objection(no_days(first, last, diary.today)) }
  period = Period { lawyer, first: max(first, diary.today + 1), last, hours }
  @first = period.first
  @period = period
  period
}

fn freeing(diary: Diary, period: Period) -> Request {
  if diary.engagements.any(engagement => period.touches(engagement)) { return :free(period) }
  fail Objection("{period.lawyer.title} has no engagement at any of those times.")
}

fn Handover.fill_in(edit self, diary: Diary, words: [Str]) -> Request {
  word = words.first() else fail Objection("Which case? Add its number.")
  typed =
    word.parse_digits(10) else fail Objection("“{word}” isn’t a case number, which comes first.")
  number = objections.known_case(diary, typed)
  @number = number

  incoming = lawyer_named(words.get(1))
  @incoming = incoming
  if words.get(2) is some(extra) {
    fail Objection("“{extra}” can’t follow the lawyer, who ends the line.")
  }

  case = diary.cases[number]
  if diary.counsel_refusal(case, incoming) is some(refusal) {
    fail Objection(explain(refusal, case, incoming))
  }

  :counsel(number, incoming)
}

fn explain(refusal: CounselRefusal, case: Case, lawyer: Lawyer) -> Text {
  match refusal {
    :reached_trial => "{case.title()} has reached trial, and can’t change counsel."
    :has_the_case => "{lawyer.title} already has this case."
    :engaged(engagement) => {
      span = engagement.span
      when = "{wording.time_range(span.start, span.end)} on {wording.short_date(span.day)}"
      "{lawyer.title} is {engagement.duty.whereabouts} {when}, during this case’s hearing. Move the hearing, or free that time, first."
    }
  }
}
