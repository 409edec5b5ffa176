// Looks up hearings and cases in the diary.
import ./calendar { Day, Session, closure }
import ./cases { Case, CaseNumber, Hearing }
import ./diary { Diary }
import ./periods { Period }

const most_matches = 6

pub data Listing { key number: CaseNumber, case: Case, hearing: Hearing }

spec fn is_in_diary(diary: Diary, day: Day, listing: Listing) -> Bool {
  diary.cases.get(listing.number) == listing.case
    and listing.case.hearings().has(listing.hearing)
    and listing.hearing.span.day == day
}

// A day's hearings in order, whether they've been heard or are still to come.
pub fn on_day(diary: Diary, day: Day) -> List<Listing> {
  // Each hearing of the day is listed just as it was booked, with any override.
  claim every number, case in diary.cases {
    every hearing in case.hearings() {
      if hearing.span.day == day { result.has(Listing { number, case, hearing }) }
    }
  }

  claim every listing in result { is_in_diary(diary, day, listing) }
  claim every i in 1..result.size {
    result[i - 1].hearing.span.start <= result[i].hearing.span.start
  }

  var found = List<Listing>()
  for number, case in diary.cases {
    invariant every listing in found { is_in_diary(diary, day, listing) }

    for hearing in case.hearings() {
      if hearing.span.day == day { found.push(Listing { number, case, hearing }) }
    }
  }

  found.sort_by(listing => listing.hearing.span.start)
  found
}

// Today's hearings, and then the other cases that were vacated today. Each of those is listed by
// the first hearing that it lost, so that it keeps its place if it loses another.
pub fn call(diary: Diary) -> List<Listing> {
  claim result.starts_with(on_day(diary, diary.today))
  claim every number, case in diary.cases {
    case.lost.is_empty() or any listing in result { listing.number == number }
  }

  heard = on_day(diary, diary.today)
  var joined = List<Listing>()
  for number, case in diary.cases {
    if case.lost.first() is some(hearing) and not heard.any(listing => listing.number == number) {
      joined.push(Listing { number, case, hearing })
    }
  }

  heard + earliest_first(joined)
}

pub fn percent_booked(diary: Diary, day: Day) -> Int {
  held = Session.all.filter(session => closure(day, session) is none)
  if held.is_empty() { return 0 }
  booked = on_day(diary, day).sum(listing => listing.hearing.span.minutes())
  100 * booked / held.sum(session => session.minutes())
}

// The hearing that the latest order booked, if it was a booking.
pub fn last_booked(diary: Diary) -> Listing? {
  :booking(number, _) = (try diary.orders.last()).change else return none
  case = try diary.cases.get(number)
  Listing { number, case, hearing: try case.next }
}

// The day that the latest order is about. For a change of counsel, that's the case's next hearing.
pub fn day_of_last_order(diary: Diary) -> Day? {
  match (try diary.orders.last()).change {
    :booking(number, _) | :counsel(number, _, _) => diary.cases.get(number)?.next?.span.day
    :absence(period, _, _) | :freeing(period, _) => period.first
  }
}

fn earliest_first(listed: [Listing]) -> List<Listing> {
  listed.sorted_by(listing => (listing.hearing.span.day, listing.hearing.span.start))
}

spec fn is_hit(diary: Diary, period: Period, listing: Listing) -> Bool {
  diary.cases.get(listing.number) == listing.case
    and listing.case.next == listing.hearing
    and period.hits(listing.case)
}

// The hearings that an absence would vacate.
pub fn hit_by(diary: Diary, period: Period) -> List<Listing> {
  claim every number, case in diary.cases {
    if period.hits(case) and case.next is some(hearing) {
      result.has(Listing { number, case, hearing })
    }
  }

  claim every listing in result { is_hit(diary, period, listing) }

  var found = List<Listing>()
  for number, case in diary.cases {
    if period.hits(case) and case.next is some(hearing) {
      found.push(Listing { number, case, hearing })
    }
  }

  earliest_first(found)
}

// The hearings that these cases have just lost.
pub fn vacated(diary: Diary, numbers: [CaseNumber]) -> List<Listing> {
  earliest_first(numbers.filter_map(number => {
    case = try diary.cases.get(number)
    Listing { number, case, hearing: try case.vacated() }
  }))
}

pub data Match { number: CaseNumber, name: Text }

// The cases whose surname begins with what's typed. Those that await a date come first.
pub fn named(diary: Diary, typed: Str) -> List<Match> {
  if typed.is_empty() { return [] }
  start = typed.lower_ascii()
  var found = diary.cases.keys()
    .filter(number => diary.cases[number].surname.lower_ascii().starts_with(start))
  found.sort_by(number => (not diary.cases[number].awaits_date(), diary.cases[number].surname[..]))
  found.truncate(most_matches)
  found.map(number => Match { number, name: diary.cases[number].defendant() })
}
