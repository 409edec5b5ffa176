import ./cases { Purpose }
import ./fixtures { case, day, jan, span }

fn spoken(for_case: Case, hearing: Hearing) -> Text {
  parts = announce(412, for_case, hearing, jan(8))
  "{parts.opening}{parts.date}{parts.closing} {parts.allowance}"
}

expect [570, 720, 725, 840].map(minute => spoken_time(minute)) == [
  "9:30 in the morning",
  "12:00 in the afternoon",
  "12:05 in the afternoon",
  "2:00 in the afternoon",
]

expect [5, 60, 65, 150].map(short_length) == ["5m", "1h", "1h05", "2h30"]

expect [15, 60, 75, 90, 120].map(spoken_length)
  == ["15 minutes", "an hour", "1 hour and 15 minutes", "an hour and a half", "2 hours"]

expect [1, 0, -1].map(balance) == ["1 day left", "0 days left", "1 day over"]
expect long_date(day("2028-01-04"), jan(8)) == "Tuesday, January 4, 2028"

test "the announcement gives the case, the date, the length and the days that are left" {
  expect spoken(case("Hartley", :adeyemi, :pike), Hearing { span: span(jan(29), 1030, 1100) })
    == "Case 412, the State against Nora Hartley, is set for a status conference on Friday, "
      + "January 29, at 10:30 in the morning, for half an hour. "
      + "The delay of 21 days counts against the allowance, leaving 39 days."
}

test "the announcement says what the hearing is for" {
  (purpose, words) = each(
    (Purpose.plea, "a plea hearing"),
    (Purpose.bail, "a bail review"),
    (Purpose.motion, "a motion hearing"),
    (Purpose.trial, "trial"),
  )
  hearing = Hearing { span: span(jan(29), 1030, 1100), purpose }
  expect spoken(case("Hartley", :adeyemi, :pike), hearing).contains("is set for {words} on Friday")
}

test "an excluded delay is announced as one" {
  hearing = Hearing { span: span(jan(29), 1030, 1100), is_counted: false }
  expect spoken(case("Hartley", :adeyemi, :pike), hearing)
    .ends_with("The delay of 21 days is excluded from the allowance, leaving 60 days.")
}

test "an override is announced with its reason" {
  hearing = Hearing { span: span(jan(29), 1030, 1100), override: "witness abroad." }
  expect spoken(Case { ..case("Hartley", :adeyemi, :pike), used: 78 }, hearing)
    .ends_with("The case is 9 days over, which the court allows: witness abroad.")
}
