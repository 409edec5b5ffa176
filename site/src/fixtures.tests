// What the tests share. They all take place in 2027, whose January 8 is a Friday.
import time
import ./calendar { Day, Span }
import ./cases { Case, CaseNumber, Hearing }
import ./diary { Diary, Draft }
import ./lawyers { Duty, Engagement, Lawyer }
import ./periods { Hours, Period }

pub fn day(text: Str) -> Day {
  (time.Date.parse(text) else panic("not a date")).day_number()
}

pub fn jan(n: Int) -> Day { day("2027-01-01") + n - 1 }

pub fn feb(n: Int) -> Day { jan(31 + n) }

// The times are written as on a 24-hour clock, so 930 is half past nine.
pub fn span(on: Day, from: Int, to: Int) -> Span {
  Span { day: on, start: from / 100 * 60 + from % 100, end: to / 100 * 60 + to % 100 }
}

// A case with 60 of its 90 days left.
pub fn case(surname: Str, prosecutor: Lawyer, defender: Lawyer) -> Case {
  Case {
    first_name: "Nora",
    surname,
    charge: "Theft",
    prosecutor,
    defender,
    allowance: 90,
    used: 30,
  }
}

pub fn small_diary() -> Diary { diary_on(jan(8)) }

// Four cases that await a date. Ferreira has only 12 days left.
pub fn diary_on(today: Day) -> Diary {
  var diary = Diary(today)
  _ = diary.file(412, case("Hartley", :adeyemi, :pike))
  _ = diary.file(415, Case { ..case("Ferreira", :brandt, :quill), used: 78 })
  _ = diary.file(420, case("Harlow", :castillo, :mehta))
  _ = diary.file(433, case("Voss", :dunmore, :nakamura))
  diary
}

// The small diary, and Szabo, who has already used 92 of the 90 days.
pub fn overdue_diary() -> Diary {
  var diary = small_diary()
  _ = diary.file(441, Case { ..case("Szabo", :castillo, :oyelaran), used: 92 })
  diary
}

// The small diary on Monday, January 11, with Ferreira and Hartley on the call. Each case has used
// three more days.
pub fn monday_call() -> Diary {
  var diary = small_diary()
  book(edit diary, 412, span(jan(11), 1000, 1030))
  book(edit diary, 415, span(jan(11), 930, 1000))
  book(edit diary, 420, span(jan(26), 930, 1000))
  book(edit diary, 433, span(jan(26), 1000, 1030))
  _ = diary.rise()
  diary
}

pub fn book(edit diary: Diary, number: CaseNumber, span: Span, is_counted: Bool = true) {
  diary.book(number, Hearing { span, is_counted }, Draft {})
}

pub fn engage(edit diary: Diary, lawyer: Lawyer, span: Span, duty: Duty = :leave) -> Bool {
  diary.engage(Engagement { lawyer, span, duty })
}

pub fn period(lawyer: Lawyer, first: Day, last: Day, hours: Hours = :whole_day) -> Period {
  Period { lawyer, first, last, hours }
}
