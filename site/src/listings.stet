// What's written on the diary's pages.
import ./calendar { Day }
import ./cases { Case, CaseNumber, Hearing }
import ./diary { Diary }

pub data Listing { key number: CaseNumber, case: Case, hearing: Hearing }

// A day's hearings in order, whether they've been heard or are still to come.
pub fn on_day(diary: Diary, day: Day) -> List<Listing> {
  var found = List<Listing>()
  for number, case in diary.cases {
    for hearing in case.hearings() {
      if hearing.span.day == day { found.push(Listing { number, case, hearing }) }
    }
  }

  found.sort_by(listing => listing.hearing.span.start)
  found
}

// The hearing that was booked most recently today.
pub fn last_ordered(diary: Diary) -> Listing? {
  number = (try diary.orders.last()).number
  case = try diary.cases.get(number)
  Listing { number, case, hearing: try case.next }
}
