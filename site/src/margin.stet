// The notes in the diary's margin, which say why the search didn't stop sooner, and where the
// lawyers are.
import ./calendar { Day, Minute, Session, Span, closure, day_closure, step, weekday_of }
import ./diary { Diary }
import ./lawyers { Engagement, Lawyer }
import ./search { Wish, first_in_session }
import ./wording

pub type Obstacle = closed | not_wanted | no_room | lawyer | passed_over

// A note with no session is about the whole day.
pub data Note { day: Day, session: Session?, obstacle: Obstacle, text: Text }

// One note, which stands for each day from its own to `last`.
pub data Run { note: Note, last: Day }

// Explains every session from the day `first` up to the one that was offered.
pub fn notes(diary: Diary, wish: Wish, first: Day, offered: Span) -> List<Note> {
  var found = List<Note>()
  for day in first..offered.day {
    morning = explain(diary, wish, day, :morning)
    afternoon = explain(diary, wish, day, :afternoon)
    if morning.text == afternoon.text {
      found.push(Note { ..morning, session: none })
    } else {
      found.extend([morning, afternoon])
    }
  }

  if offered.is_within(:afternoon) { found.push(explain(diary, wish, offered.day, :morning)) }
  found
}

// Joins days in a row that have the same note, such as a weekend or a week of leave.
pub fn runs(all: [Note]) -> List<Run> {
  var found = List<Run>()
  for note in all {
    if note.session is none
        and found.last() is some(run)
        and run.note.session is none
        and run.note.text == note.text {
      found[found.size - 1].last = note.day
    } else {
      found.push(Run { note, last: note.day })
    }
  }

  found
}

fn explain(diary: Diary, wish: Wish, day: Day, session: Session) -> Note {
  (obstacle, text) = obstacle_in(diary, wish, day, session)
  Note { day, session, obstacle, text }
}

fn obstacle_in(diary: Diary, wish: Wish, day: Day, session: Session) -> (Obstacle, Text) {
  if day_closure(day) is some(reason) { return (:closed, reason.label) }
  if wish.only_weekday is some(weekday) and weekday != weekday_of(day) {
    return (:not_wanted, "Not the day asked for")
  }

  if closure(day, session) is some(reason) { return (:closed, reason.label) }
  if not wish.allows(day, session) { return (:not_wanted, "Not the session asked for") }
  if first_in_session(diary, wish, day, session) is not none {
    return (:passed_over, "Passed over")
  }

  gaps = gaps_in(diary, wish, day, session)
  longest = gaps.map(gap => gap.minutes()).max() else return (:no_room, "Session full")
  if longest < wish.length {
    return (:no_room, "Longest gap is {wording.short_length(longest)}")
  }

  (:lawyer, absences(diary, wish, gaps.filter(gap => gap.minutes() >= wish.length), session))
}

// The stretches of a session in which the court is free.
fn gaps_in(diary: Diary, wish: Wish, day: Day, session: Session) -> List<Span> {
  var gaps = List<Span>()
  for start in session.opens..session.closes by step {
    piece = Span { day, start, end: start + step }
    if not diary.has_room(wish.number, piece) { continue }
    if gaps.last()?.end == start { gaps[gaps.size - 1].end = piece.end } else { gaps.push(piece) }
  }

  gaps
}

// Names the engagements that keep the case's lawyers out of these gaps.
fn absences(diary: Diary, wish: Wish, gaps: [Span], session: Session) -> Text {
  case = diary.cases[wish.number]
  blamed = diary.engagements.filter(
    away => case.needs(away.lawyer) and gaps.any(gap => gap.overlaps(away.span))
  )
  without_repeats(blamed).map(away => absence(away, session)).join("; ")
}

// A morning's absence needn't be told once the whole day's has been noted too.
fn without_repeats(engagements: [Engagement]) -> List<Engagement> {
  engagements.filter(away => not engagements.any(other => other != away and other.includes(away)))
}

// The hours are only given if the lawyer is free for part of the session.
pub fn absence(away: Engagement, session: Session) -> Text {
  absence_between(away, session.opens, session.closes)
}

fn absence_between(away: Engagement, opens: Minute, closes: Minute) -> Text {
  whereabouts = "{away.lawyer.title} {away.duty.whereabouts}"
  if away.span.start <= opens and closes <= away.span.end { return whereabouts }
  "{whereabouts} {wording.hours_of(away.span)}"
}

// Where else these lawyers are on a day, apart from what that day's notes already say.
pub fn other_absences(diary: Diary, lawyers: [Lawyer], day: Day, written: [Note]) -> List<Text> {
  without_repeats(
    diary.engagements.filter(away => away.span.day == day and lawyers.has(away.lawyer))
  )
    .filter(away => is_untold(away, written))
    .map(away => absence_between(away, Session.morning.opens, Session.afternoon.closes))
}

fn is_untold(away: Engagement, written: [Note]) -> Bool {
  Session.all.any(session => {
    sitting = Span { day: away.span.day, start: session.opens, end: session.closes }
    sitting.is_in_session()
      and sitting.overlaps(away.span)
      and not written.any(note => note.text.contains(absence(away, session)))
  })
}
