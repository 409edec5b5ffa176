// Why Enter wouldn't take a line, and the checks that every kind of line makes of a case and a day.
import ./calendar { Day }
import ./cases { CaseNumber }
import ./diary { Diary }

// A sentence for the slip.
pub data Objection { text: Text }

pub fn Objection.new(text: Str) -> Objection { Objection { text } }

// The number that was typed, if the diary has such a case.
pub fn known_case(diary: Diary, typed: Int) -> CaseNumber {
  number = CaseNumber.of(typed) else fail Objection("A case number has three digits.")
  if not diary.cases.has(number) { fail Objection("There is no case {number}.") }
  number
}

// The day that a word meant, if it meant one and the diary reaches that far.
pub fn open_day(diary: Diary, meant: Day?) -> Day {
  day = meant else fail Objection("There is no such date in the coming year.")
  if day > diary.last_open_day() { fail Objection("The diary only runs a year ahead.") }
  day
}
