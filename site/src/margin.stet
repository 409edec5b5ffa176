// The notes in the diary's margin, which say why the search didn't stop sooner, and where the
// lawyers are.
import ./calendar { Day, Minute, Session, Span, closure, day_closure, step, weekday_of }
import ./diary { Diary }
import ./lawyers { Engagement, Lawyer }
import ./search { Wish, first_in_session }
import ./wording

pub type Obstacle = closed | not_wanted | no_room | lawyer | passed_over

// A note with no session is about the whole day. `named` has the engagements that its text names.
pub data Note {
  day: Day,
  session: Session?,
  obstacle: Obstacle,
  text: Text,
  named: List<Engagement> = [],
}

// One note, which stands for each day from its own to `last`.
pub data Run { note: Note, last: Day }

// Explains every session from the day `first` up to the one that was offered.
pub fn notes(diary: Diary, wish: Wish, first: Day, offered: Span) -> List<Note> {
  var found = List<Note>()
  for day in first..offered.day {
    found += joined(explain(diary, wish, day, :morning), explain(diary, wish, day, :afternoon))
  }

  if offered.is_within(:afternoon) { found.push(explain(diary, wish, offered.day, :morning)) }
  found
}

// A day's notes, in which what both sessions would say is said once, for the whole day.
fn joined(morning: Note, afternoon: Note) -> List<Note> {
  if morning.text == afternoon.text {
    return [Note { ..morning, session: none, named: morning.named + afternoon.named }]
  }

  shared = morning.named.filter(away => morning.gives_hours(away) and afternoon.gives_hours(away))
  if shared.is_empty() { return [morning, afternoon] }
  var found: List<Note> = [naming(shared, morning.day, none)]
  for note in [morning, afternoon] {
    rest = note.named.filter(away => not shared.has(away))
    if not rest.is_empty() { found.push(naming(rest, note.day, note.session)) }
  }

  found
}

// Joins days in a row that have the same note, such as a weekend or a week of leave.
pub fn runs(all: [Note]) -> List<Run> {
  var found = List<Run>()
  for note in all {
    if note.session is none
        and found.last() is some(run)
        and run.note.session is none
        and run.note.text == note.text {
      found[found.size - 1].last = note.day
    } else {
      found.push(Run { note, last: note.day })
    }
  }

  found
}

fn explain(diary: Diary, wish: Wish, day: Day, session: Session) -> Note {
  if obstacle_in(diary, wish, day, session) is some((obstacle, text)) {
    return Note { day, session, obstacle, text }
  }

  gaps = gaps_in(diary, wish, day, session)
  longest = gaps.map(gap => gap.minutes()).max()
    else return Note { day, session, obstacle: :no_room, text: "Session full" }
  if longest < wish.length {
    return Note {
      day,
      session,
      obstacle: :no_room,
      text: "Longest gap is {wording.short_length(longest)}",
    }
  }

  naming(absences(diary, wish, gaps.filter(gap => gap.minutes() >= wish.length)), day, session)
}

// Why a session was skipped, unless it's for want of room or of a lawyer.
fn obstacle_in(diary: Diary, wish: Wish, day: Day, session: Session) -> (Obstacle, Text)? {
  if day_closure(day) is some(reason) { return (:closed, reason.label) }
  if wish.only_weekday is some(weekday) and weekday != weekday_of(day) {
    return (:not_wanted, "Not the day asked for")
  }

  if closure(day, session) is some(reason) { return (:closed, reason.label) }
  if not wish.allows(day, session) { return (:not_wanted, "Not the session asked for") }
  if first_in_session(diary, wish, day, session) is not none {
    return (:passed_over, "Passed over")
  }

  none
}

// The stretches of a session in which the court is free.
fn gaps_in(diary: Diary, wish: Wish, day: Day, session: Session) -> List<Span> {
  var gaps = List<Span>()
  for start in session.opens..session.closes by step {
    piece = Span { day, start, end: start + step }
    if not diary.has_room(wish.number, piece) { continue }
    if gaps.last()?.end == start { gaps[gaps.size - 1].end = piece.end } else { gaps.push(piece) }
  }

  gaps
}

// The engagements that keep the case's lawyers out of these gaps.
fn absences(diary: Diary, wish: Wish, gaps: [Span]) -> List<Engagement> {
  case = diary.cases[wish.number]
  without_repeats(
    diary.engagements.filter(
      away => case.needs(away.lawyer) and gaps.any(gap => gap.overlaps(away.span))
    )
  )
}

// A morning's absence needn't be told once the whole day's has been noted too, and a freeing can
// leave two that are just alike.
fn without_repeats(engagements: [Engagement]) -> List<Engagement> {
  var kept = List<Engagement>()
  for away in engagements {
    if not kept.has(away) and not engagements.any(other => other != away and other.includes(away)) {
      kept.push(away)
    }
  }

  kept
}

fn naming(named: [Engagement], day: Day, session: Session?) -> Note {
  text = named.map(away => absence(away, session)).join("; ")
  Note { day, session, obstacle: :lawyer, text, named }
}

// The hours are only given if the lawyer is free for part of the session, or of the day if there's
// no session.
pub fn absence(away: Engagement, session: Session?) -> Text {
  whereabouts = "{away.lawyer.title} {away.duty.whereabouts}"
  if fills(away, session) { whereabouts } else { "{whereabouts} {wording.hours_of(away.span)}" }
}

fn fills(away: Engagement, session: Session?) -> Bool {
  away.span.start <= (session else :morning).opens
    and (session else :afternoon).closes <= away.span.end
}

fn Note.gives_hours(self, away: Engagement) -> Bool {
  @named.has(away) and not fills(away, @session)
}

// Without its hours, an engagement that's named for one session says nothing of the other.
fn Note.tells(self, away: Engagement, session: Session) -> Bool {
  @gives_hours(away) or (@named.has(away) and (@session is none or @session == session))
}

// Where else these lawyers are on a day, apart from what that day's notes already say.
pub fn other_absences(diary: Diary, lawyers: [Lawyer], day: Day, written: [Note]) -> List<Note> {
  engagements = diary.engagements.filter(away => away.span.day == day and lawyers.has(away.lawyer))
  without_repeats(engagements).filter_map(away => {
    sittings = Session.all.filter(session => {
      sitting = Span { day, start: session.opens, end: session.closes }
      sitting.is_in_session() and sitting.overlaps(away.span)
    })

    untold = sittings.filter(session => not written.any(note => note.tells(away, session)))
    first = try untold.first()
    naming([away], day, if untold == sittings { none } else { first })
  })
}
