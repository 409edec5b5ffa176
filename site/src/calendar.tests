import ./fixtures { day, feb, jan, span }

test "the court sits on weekdays, apart from Friday afternoons" {
  expect closure(jan(7), :afternoon) is none
  expect closure(jan(8), :morning) is none
  expect closure(jan(8), :afternoon) == :chambers
  expect closure(jan(9), :morning) == :weekend
  expect closure(jan(10), :afternoon) == :weekend
}

test "these are the weekdays on which the court is shut in 2027" {
  var shut = List<Text>()
  for each_day in jan(1)..=day("2027-12-31") {
    if day_closure(each_day) is some(reason) and reason != :weekend {
      shut.push("{date_of(each_day)}"[5..])
    }
  }

  expect shut.join(" ")
    == "01-01 01-18 02-15 05-31 09-06 11-11 11-25 12-24 12-27 12-28 12-29 12-30 12-31"
}

// The holidays as a statute would word them, by counting the month's Mondays or Thursdays.
fn is_holiday(on: Day) -> Bool {
  date = date_of(on)
  nth = [0, 1, 2, 3, 4].count(weeks => date_of(on - 7 * weeks).month == date.month)
  is_last = date_of(on + 7).month != date.month
  (date.month, date.day) is (1, 1) | (6, 19) | (7, 4) | (11, 11) | (12, 24..=31)
    or (date.weekday() == 1 and (date.month, nth) is (1, 3) | (2, 3) | (9, 1))
    or (date.weekday() == 1 and date.month == 5 and is_last)
    or (date.weekday() == 4 and date.month == 11 and nth == 4)
}

// The proofs take `closure` as given. In 28 years, every date falls on every day of the week.
test "for 28 years, the court holds just the sessions that its rules name" {
  for on in jan(1)..day("2055-01-01") {
    days_since_monday = (on - jan(4)).floor_mod(7)
    expect (closure(on, :morning) is none) == (days_since_monday <= 4 and not is_holiday(on))
    expect (closure(on, :afternoon) is none) == (days_since_monday <= 3 and not is_holiday(on))
  }
}

expect day_closure(day("2028-06-19")) == :juneteenth
expect day_closure(day("2028-07-04")) == :independence_day
expect first_court_day(jan(16)) == jan(19)
expect first_court_day(jan(15)) == jan(15)
expect monday_of(jan(31)) == jan(25) and monday_of(feb(1)) == feb(1)

test "a span is in session only if one session holds all of it" {
  expect span(jan(11), 930, 1230).is_in_session()
  expect span(jan(11), 1400, 1630).is_in_session()
  expect not span(jan(11), 925, 1000).is_in_session()
  expect not span(jan(11), 1200, 1430).is_in_session()
  expect not span(jan(11), 1600, 1635).is_in_session()
  expect not span(jan(18), 930, 1000).is_in_session()
}

test "spans that only touch don't overlap" {
  expect not span(jan(11), 930, 1000).overlaps(span(jan(11), 1000, 1030))
  expect span(jan(11), 930, 1005).overlaps(span(jan(11), 1000, 1030))
  expect not span(jan(11), 930, 1000).overlaps(span(jan(12), 930, 1000))
}
