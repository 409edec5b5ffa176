// The notes in the diary's margin, which say why the search didn't stop sooner, and where the
// lawyers are.
//
// One rule shapes them. A day's margin tells of each engagement of the lawyers that it shows, for
// every session that the court holds and the engagement reaches, and it says nothing twice. So
// `skipped` blames the engagements that stopped the search, and `asides` adds what that leaves out.
import ./calendar { Closure, Day, Minute, Session, Span, closure, day_closure, step, weekday_of }
import ./diary { Diary }
import ./lawyers { Duty, Engagement, Lawyer }
import ./search { Wish, first_in_session }
import ./wording

// What a note says of an engagement. Without hours, it lasts for all of the note's session or day.
pub data Mention { lawyer: Lawyer, duty: Duty, hours: (Minute, Minute)? }

pub type Remark =
  | closed(Closure)
  | wrong_day
  | wrong_session
  | passed_over
  | full
  | too_short(longest_gap: Int)
  | engaged(List<Mention>)

// A note with no session is about the whole day.
pub data Note { day: Day, session: Session?, remark: Remark }

// One note, which stands for each day from its own to `last`.
pub data Run { note: Note, last: Day }

pub fn Remark.text(self) -> Text {
  match self {
    :closed(reason) => reason.label
    :wrong_day => "Not the day asked for"
    :wrong_session => "Not the session asked for"
    :passed_over => "Passed over"
    :full => "Session full"
    :too_short(longest_gap) => "Longest gap is {wording.short_length(longest_gap)}"
    :engaged(mentions) => mentions.map(one => one.text()).join("; ")
  }
}

pub fn Mention.text(self) -> Text {
  whereabouts = "{@lawyer.title} {@duty.whereabouts}"
  (start, end) = @hours else return whereabouts
  "{whereabouts} {wording.time_range(start, end)}"
}

// The hours are only given if the lawyer is free for part of the session, or of the day if there's
// no session.
pub fn mention(engagement: Engagement, session: Session?) -> Mention {
  is_throughout = engagement.span.start <= (session else :morning).opens
    and (session else :afternoon).closes <= engagement.span.end
  if is_throughout {
    Mention { ..with_hours(engagement), hours: none }
  } else {
    with_hours(engagement)
  }
}

fn with_hours(engagement: Engagement) -> Mention {
  span = engagement.span
  Mention { lawyer: engagement.lawyer, duty: engagement.duty, hours: (span.start, span.end) }
}

// Explains every session from the day `first` up to the one that was offered.
pub fn skipped(diary: Diary, wish: Wish, first: Day, offered: Span) -> List<Note> {
  var found = List<Note>()
  for day in first..offered.day {
    morning = why_skipped(diary, wish, day, :morning)
    afternoon = why_skipped(diary, wish, day, :afternoon)
    found += notes_for(day, morning, afternoon)
  }

  if offered.is_within(:afternoon) {
    remark = why_skipped(diary, wish, offered.day, :morning)
    found.push(Note { day: offered.day, session: :morning, remark })
  }

  found
}

fn why_skipped(diary: Diary, wish: Wish, day: Day, session: Session) -> Remark {
  if day_closure(day) is some(reason) { return :closed(reason) }
  if wish.only_weekday is some(weekday) and weekday != weekday_of(day) { return :wrong_day }
  if closure(day, session) is some(reason) { return :closed(reason) }
  if not wish.allows(day, session) { return :wrong_session }
  if first_in_session(diary, wish, day, session) is not none { return :passed_over }

  gaps = gaps_in(diary, wish, day, session)
  longest = gaps.map(gap => gap.minutes()).max() else return :full
  if longest < wish.length { return :too_short(longest) }

  // Only the engagements that spoil a long enough gap are to blame.
  (case, usable) = (diary.cases[wish.number], gaps.filter(gap => gap.minutes() >= wish.length))
  blamed = engagements_on(diary, day, [case.prosecutor, case.defender])
    .filter(one => usable.any(gap => gap.overlaps(one.span)))
  :engaged(without_repeats(blamed).map(one => mention(one, session)))
}

// The stretches of a session in which the court is free.
fn gaps_in(diary: Diary, wish: Wish, day: Day, session: Session) -> List<Span> {
  var gaps = List<Span>()
  for start in session.opens..session.closes by step {
    piece = Span { day, start, end: start + step }
    if not diary.has_room(wish.number, piece) { continue }
    if gaps.last()?.end == start { gaps[gaps.size - 1].end = piece.end } else { gaps.push(piece) }
  }

  gaps
}

// What both sessions would say is said once, for the whole day. That's all of a remark, or else the
// hours of an engagement that reaches from one into the other.
fn notes_for(day: Day, morning: Remark, afternoon: Remark) -> List<Note> {
  if morning == afternoon { return [Note { day, session: none, remark: morning }] }
  (:engaged(early), :engaged(late)) = (morning, afternoon) else return [
    Note { day, session: :morning, remark: morning },
    Note { day, session: :afternoon, remark: afternoon },
  ]

  both = early.filter(one => one.hours is not none and late.has(one))
  note_on(both, day, none)
    + note_on(early.filter(one => not both.has(one)), day, :morning)
    + note_on(late.filter(one => not both.has(one)), day, :afternoon)
}

// There's no note if there's nothing to mention.
fn note_on(mentions: [Mention], day: Day, session: Session?) -> List<Note> {
  if mentions.is_empty() { [] } else { [Note { day, session, remark: :engaged(mentions) }] }
}

// A note for each engagement of these lawyers that the day's other notes leave untold. It's about
// the whole day, unless they have told of one of its sessions.
pub fn asides(diary: Diary, lawyers: [Lawyer], day: Day, written: [Note]) -> List<Note> {
  without_repeats(engagements_on(diary, day, lawyers)).filter_map(engagement => {
    reached = sessions_reached(engagement.span)
    untold = reached.filter(session => not written.any(note => note.tells_of(engagement, session)))
    if untold.is_empty() { return none }
    session = if untold == reached { none } else { untold.first() }
    Note { day, session, remark: :engaged([mention(engagement, session)]) }
  })
}

// The sessions that the court holds, and that have some of this span.
fn sessions_reached(span: Span) -> List<Session> {
  Session.all.filter(session => {
    sitting = Span { day: span.day, start: session.opens, end: session.closes }
    sitting.is_in_session() and sitting.overlaps(span)
  })
}

// Hours speak for both sessions. Without them, a note only speaks for the time that it's about.
fn Note.tells_of(self, engagement: Engagement, session: Session) -> Bool {
  :engaged(mentions) = @remark else return false
  is_about_session = @session is none or @session == session
  mentions.has(with_hours(engagement))
    or (is_about_session and mentions.has(mention(engagement, session)))
}

fn engagements_on(diary: Diary, day: Day, lawyers: [Lawyer]) -> List<Engagement> {
  diary.engagements.filter(one => one.span.day == day and lawyers.has(one.lawyer))
}

// A morning's absence needn't be told once the whole day's has been noted too, and a freeing can
// leave two that are just alike.
fn without_repeats(engagements: [Engagement]) -> List<Engagement> {
  var kept = List<Engagement>()
  for one in engagements {
    if not kept.has(one) and not engagements.any(other => other != one and other.includes(one)) {
      kept.push(one)
    }
  }

  kept
}

// Joins days in a row that have the same note, such as a weekend or a week of leave.
pub fn runs(all: [Note]) -> List<Run> {
  var found = List<Run>()
  for note in all {
    if note.session is none
        and found.last() is some(run)
        and run.note.session is none
        and run.note.remark == note.remark {
      found[found.size - 1].last = note.day
    } else {
      found.push(Run { note, last: note.day })
    }
  }

  found
}
