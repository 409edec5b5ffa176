import ./fixtures { day, diary_on, engage, feb, jan, period, small_diary, span }

test "a notice has a lawyer, one or two days that count from the diary's date, and its hours" {
  (line, meant) = each(
    ("away pike jan11", period(:pike, jan(11), jan(11))),
    ("away pike jan11 jan11", period(:pike, jan(11), jan(11))),
    ("  Away  LIND 11jan Feb2 ", period(:lindqvist, jan(11), feb(2))),
    ("away p 1w 2w pm", period(:pike, jan(15), jan(22), hours: :pm)),
    ("away a 1m am", period(:adeyemi, feb(8), feb(8), hours: :am)),
    ("away brandt 1d 366d", period(:brandt, jan(9), jan(8) + 366)),
  )
  times = Times { lawyer: meant.lawyer, first: meant.first, period: meant }
  expect read(small_diary(), line)
    == Notice { subject: :away(times), verdict: :ready(:away(meant)) }
}

test "one letter is enough for each lawyer" {
  for lawyer in Lawyer.all {
    expect read(small_diary(), "away {lawyer.name[..1]}")?.lawyer() == lawyer
  }
}

test "no other line is a notice" {
  expect read(small_diary(), each("", "412 3w 30", "awa", "freeman 3w", "412 away")) is none
}

test "each notice that can't be noted says why" {
  (rest, objection) = each(
    ("", "Which lawyer?"),
    ("smith jan11", "There is no lawyer “smith”."),
    ("pikes jan11", "There is no lawyer “pikes”."),
    ("pike", "Which day?"),
    ("pike am", "Which day?"),
    ("pike 0d", "“0d” isn’t a day."),
    ("pike feb30", "There is no such date"),
    (
      "pike jan12 jan11",
      "The last day, Monday, January 11, 2027, is before the first, Tuesday, January 12, 2027.",
    ),
    ("pike 367d", "The diary only runs a year ahead."),
    ("pike 1d 367d", "The diary only runs a year ahead."),
    ("pike 65535m", "The diary only runs a year ahead."),
    ("pike jan11 trial", "“trial” isn’t a day."),
    ("pike jan11 ! ill", "“!” isn’t a day."),
    ("pike jan11 jan12 jan13", "“jan13” can’t follow the last day."),
    ("pike jan11 am pm", "“pm” can’t follow am"),
    ("pike jan11 pm jan12", "“jan12” can’t follow pm"),
  )
  notice = read(small_diary(), "{each("away", "free")} {rest}")
  expect notice?.objection() is some(text) and text.starts_with(objection)
}

test "a freeing needs an engagement to take its times out of" {
  var diary = small_diary()
  expect engage(edit diary, :pike, span(jan(11), 900, 1300))
  expect read(diary, "free pike 1d 1w")
    is some(Notice { subject: :free(_), verdict: :ready(:free(_)) })
  expect read(diary, "free pike 1d 1w pm")?.objection()
    == "Mr. Pike has no engagement at any of those times."
}

test "a change of counsel has a case and a lawyer" {
  line = each("counsel 412 quill", "  Counsel  412 Q ", "counsel 412 qui")
  expect read(small_diary(), line) == Notice {
    subject: :counsel(Handover { number: 412, incoming: :quill }),
    verdict: :ready(:counsel(412, :quill)),
  }
}

test "each change of counsel that can't be noted says why" {
  (rest, objection) = each(
    ("", "Which case?"),
    ("quill 412", "“quill” isn’t a case number"),
    ("-412 quill", "“-412” isn’t a case number"),
    ("41 quill", "A case number has three digits."),
    ("{"9".repeat(30)} quill", "“999"),
    ("412 quills", "There is no lawyer “quills”."),
    ("412 a", "Ms. Adeyemi already has this case."),
    ("412 quill brandt", "“brandt” can’t follow the lawyer"),
    ("412 quill ! agreed", "“!” can’t follow the lawyer"),
  )
  notice = read(small_diary(), "counsel {rest}")
  expect notice?.objection() is some(text) and text.starts_with(objection)
}

// The day that a date means, found by leafing through a calendar from today to the diary's end.
fn day_meant(written: Day, today: Day) -> Day? {
  for candidate in today..=today + 366 {
    if shorthand.date_word(candidate) == shorthand.date_word(written) { return candidate }
  }

  none
}

test "any two dates near today are noted for the days that are left, or refused with the true cause" {
  today =
    day(each("2027-01-01", "2027-03-01", "2027-12-31", "2028-02-28", "2028-02-29", "2028-03-01"))
  (from, to) = (today + each(-2..3), today + each(-2..3))
  (kind, hours) = each(("away", ""), ("free", " pm"))
  line = "{kind} pike {shorthand.date_word(from)} {shorthand.date_word(to)}{hours}"
  notice = read(diary_on(today), line) else panic("not a notice")
  cause = notice.objection() else ""
  (:away(times) | :free(times)) = notice.subject else panic("not a period")

  (some(first), some(last)) = (day_meant(from, today), day_meant(to, today)) else {
    expect times.period is none and cause == "There is no such date in the coming year."
    return
  }

  if today < last and first <= last {
    left = List.filled_by(last + 1 - first, it => first + it).filter(it => it != today)
    expect times.period?.first == left.first() and times.period?.last == left.last()
    expect times.first == left.first()
  } else {
    expect times.period is none
    expect cause.contains("already on the record") == (last == today)
    expect cause.contains("before the first") == (last < first)
    expect first <= last or [first, last].all(it => cause.contains(wording.full_date(it)))
  }
}
