// The notes in red ink, which explain the days that were skipped, and fainter ones on the lawyers.
import ./calendar { Day }
import ./desk
import ./drafting
import ./margin { Note, Run }
import ./open_week
import ./wording

live skipped_notes = drafting.answer.offer?.notes else []

pub view DayNotes(day: Day) {
  live written = @skipped_notes.filter(note => note.day == day)

  for index, note in @written key index {
    <p class="note" class.routine={is_routine(note)}><Words note={note}/></p>
  }
  for index, note in margin.asides(desk.diary, open_week.lawyers, day, @written) key index {
    <p class="note aside"><Words note={note}/></p>
  }
}

// These are in faint ink too, since she expects such a session to be skipped.
fn is_routine(note: Note) -> Bool { note.remark is :closed(_) | :wrong_day | :wrong_session }

view Words(note: Note) {
  if note.session is some(session) { <b>"{session.label}: "</b> }
  {note.remark.text()}
}

// The notes for days before the week that's open, so that the clerk needn't turn back for them.
pub view EarlierNotes() {
  live runs = margin.runs(@skipped_notes.filter(note => note.day < open_week.monday))

  if @runs.first() is some(first) and drafting.answer.offer is some(offer) {
    skipped = min(offer.hearing.span.day, open_week.monday) - first.note.day
    <p class="summary">
      <span class="caption">
        if skipped == 0 { "Skipped earlier" } else { "{wording.days(skipped)} skipped earlier" }
      </span>
      <small class="wide-only">" Page Up turns back"</small>
    </p>
    <ul class="earlier" aria-label="Skipped before this week">
      for index, run in @runs key index {
        <li class="note" class.routine={is_routine(run.note)}>
          <b>"{dates_of(run)}: "</b>{run.note.remark.text()}
        </li>
      }
    </ul>
  }
}

fn dates_of(run: Run) -> Text {
  first = wording.short_date(run.note.day)
  if run.note.session is some(session) { return "{first}, {session.name}" }
  if run.last == run.note.day { first } else { "{first} to {wording.short_date(run.last)}" }
}
