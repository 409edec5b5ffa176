// Turns what the clerk has typed into a hearing that she can book, or says what's in the way.
import ./calendar { Day, Session, Span }
import ./cases { Case, CaseNumber, Hearing, Purpose }
import ./diary { Diary, Draft }
import ./margin { Note }
import ./objections { Objection }
import ./search { Wish, suits }
import ./shorthand { Entry, Mistake }
import ./wording

pub data Offer {
  number: CaseNumber,
  hearing: Hearing,
  // What would be left of the allowance. It's negative if the date is beyond it.
  days_left: Int,
  notes: List<Note>,
  // If the date is beyond the allowance, this is the last workable day that isn't.
  last_day_in_time: Day?,
}

// It fills in as the line grows, so that the diary can follow each word.
pub data Answer {
  number: CaseNumber? = none,
  asked_for: Day? = none,
  offer: Offer? = none,
  // Why Enter wouldn't book anything.
  objection: Text? = none,
}

// The time that a line asks for. The search starts on the day that was typed.
spec fn span_wanted(diary: Diary, entry: Entry, passes: Size) -> Span? {
  wish = try wish_in(entry)
  if (try diary.cases.get(wish.number)).has_reached_trial(diary.today) { return none }
  find(diary, wish, try (try entry.when).day(diary.today), passes)
}

// Whether an offer is for the case and purpose typed, and tells the truth about the allowance.
spec fn is_faithful(diary: Diary, entry: Entry, draft: Draft, made: Offer) -> Bool {
  case = diary.cases.get(made.number) else return false
  wish = wish_in(entry) else return false
  in_hand = case.allowance - case.used
  delay = if draft.is_counted { made.hearing.span.day - diary.today } else { 0 }
  is_late = delay > in_hand
  sooner = if is_late { search.latest_day(diary, wish, diary.today + in_hand) } else { none }
  usual: Purpose = if case.is_on_trial(diary.today) { :trial } else { :status }
  replaced = case.next else case.lost.last()
  entry.number == made.number
    and made.hearing.purpose == (entry.purpose else replaced?.purpose else usual)
    and made.hearing.is_counted == draft.is_counted
    and made.days_left == in_hand - delay
    and made.hearing.override == if is_late { entry.override } else { none }
    and made.last_day_in_time == sooner
}

pub fn answer(diary: Diary, draft: Draft) -> Answer {
  spec typed = shorthand.read(draft.line)
  claim result.offer?.hearing.span == span_wanted(diary, typed, draft.passes)
  claim if result.offer is some(made) { is_faithful(diary, typed, draft, made) }

  // The only objections are to a line that's unfinished or can't be read, and the diary's own.
  claim (result.objection is none)
    == (typed.mistake is none
      and result.offer is some(made)
      and diary.refusal(made.number, made.hearing) is none)

  var found = Answer {}
  entry = shorthand.read(draft.line)

  // A fault in an earlier word matters more than a later word that can't be read.
  found.fill_in(diary, entry, draft) catch fault {
    return Answer { ..found, objection: fault.text }
  }

  found.objection = entry.mistake.map(explain) else still_needed(entry, found.offer)
  found
}

// Goes as far as the entry does, and fails if the diary can't go along with it.
fn Answer.fill_in(edit self, diary: Diary, entry: Entry, draft: Draft) {
  number = objections.known_case(diary, entry.number else return)
  @number = number
  case = diary.cases[number]
  if case.has_reached_trial(diary.today) {
    fail Objection("{case.title()} has reached trial, and needs no more dates.")
  }

  when = entry.when else return
  day = objections.open_day(diary, when.day(diary.today))
  @asked_for = day

  wish = wish_in(entry) else return
  span = find(diary, wish, day, draft.passes)
    else fail Objection("No session in the coming year suits that.")
  @offer = make_offer(diary, wish, day, hearing_for(diary, case, entry, span, draft.is_counted))
}

fn wish_in(entry: Entry) -> Wish? {
  claim (result is not none) == (entry.number is some(100..=999) and entry.length is not none)
  claim if result is some(wish) {
    entry.number == wish.number
      and entry.length == wish.length
      and entry.only_session == wish.only_session
      and entry.only_weekday == wish.only_weekday
  }

  Wish {
    number: try CaseNumber.of(try entry.number),
    length: try entry.length,
    only_session: entry.only_session,
    only_weekday: entry.only_weekday,
  }
}

// Whether two lines search the same sessions, as they do if only the purpose or a reason differs.
pub fn is_same_search(line: Str, other_line: Str) -> Bool {
  (entry, other) = (shorthand.read(line), shorthand.read(other_line))
  entry.when == other.when and wish_in(entry) == wish_in(other)
}

fn find(diary: Diary, wish: Wish, first: Day, passes: Size) -> Span? {
  claim if passes == 0 {
    result == search.first_between(diary, wish, first, diary.today + 366)
  }

  claim if result is some(found) {
    first <= found.day <= diary.today + 366
      and any session: Session { suits(diary, wish, found, session) }
  }

  var span = try search.first_between(diary, wish, first, diary.last_open_day())
  for _ in 0..passes {
    span = try search.first_after(diary, wish, span, diary.last_open_day())
  }

  span
}

fn hearing_for(diary: Diary, case: Case, entry: Entry, span: Span, is_counted: Bool) -> Hearing {
  // The only override is one that the clerk typed, and it's only noted if it was needed.
  claim result.override
    == if case.days_left_on(span.day, diary.today, is_counted) < 0 { entry.override } else { none }

  // A trial that's moved, put off or vacated mustn't quietly stop being one.
  usual: Purpose = if case.is_on_trial(diary.today) { :trial } else { :status }
  purpose = entry.purpose else case.next?.purpose else case.vacated()?.purpose else usual
  var hearing = Hearing { span, purpose, is_counted }
  if case.days_left_on(span.day, diary.today, is_counted) < 0 { hearing.override = entry.override }
  hearing
}

fn make_offer(diary: Diary, wish: Wish, asked_for: Day, hearing: Hearing) -> Offer {
  span = hearing.span
  days_left = diary.cases[wish.number].days_left_on(span.day, diary.today, hearing.is_counted)
  would_sooner_help = days_left < 0 and hearing.is_counted
  Offer {
    number: wish.number,
    hearing,
    days_left,
    notes: margin.skipped(diary, wish, asked_for, span),
    last_day_in_time: if would_sooner_help {
      search.latest_day(diary, wish, span.day + days_left)
    } else {
      none
    },
  }
}

fn explain(mistake: Mistake) -> Text {
  match mistake {
    :case(_) => "Start with a case number, or type a name and pick its case."
    :when(word) => "“{word}” isn’t an interval. Try 10d, 3w, 2m or feb12."
    :length(word) => "“{word}” isn’t a length. Try 15, 45 or 1h30, in fives up to 3h."
    :wish(word) => "“{word}” isn’t in the shorthand. Try plea, bail, motion, trial, am, pm or tue."
    :repeated(word) => "“{word}” clashes with an earlier word on the line."
  }
}

fn still_needed(entry: Entry, offer: Offer?) -> Text? {
  if entry.number is none { return "Type a case number first." }
  if entry.when is none { return "Back when? Add an interval: 10d, 3w, 2m or feb12." }
  made = offer else return "For how long? Add a length: 15, 30, 1h or 1h30."
  if made.days_left >= 0 or made.hearing.override is not none { return none }
  "That is {wording.days(-made.days_left)} beyond the allowance. To override, add ! and the judge’s reason."
}
