// The week at which the book lies open, and the lawyers whose engagements it shows.
import ./calendar { Day, monday_of }
import ./cast
import ./desk
import ./drafting
import ./lawyers { Lawyer }
import ./listings

// The week that the clerk has turned to by hand, until she next changes the line.
var turned_to: Day? = none

// An offer comes before the day that was asked for, which the search may have left far behind. A
// notice has neither.
live day_on_line = drafting.answer.offer?.hearing.span.day
  else drafting.answer.asked_for
  else drafting.notice?.day(desk.diary)

live day_of_last_entry = listings.day_of_last_order(desk.diary)

// The book follows her hand first, then the line, and then the last entry, where it stays until the
// next line has a day.
pub live monday =
  @turned_to else monday_of(@day_on_line else @day_of_last_entry else desk.diary.today)

pub fn turn_to(day: Day) {
  if day <= desk.diary.last_open_day() { @turned_to = monday_of(day) }
}

pub fn follow_line() { @turned_to = none }

// These are the lawyers whom the slip is about.
pub live lawyers: List<Lawyer> = if drafting.case is some(case) {
  [case.prosecutor, case.defender]
} else {
  is_blank = drafting.draft.line.is_blank()
  named = if is_blank { desk.last_change?.lawyer() } else { drafting.notice?.lawyer() }
  if named is some(lawyer) { [lawyer] } else { [] }
}

pub live prosecutor = @lawyers.first_where(lawyer => cast.prosecutors.has(lawyer))
pub live defender = @lawyers.first_where(lawyer => cast.defenders.has(lawyer))
