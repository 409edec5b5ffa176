import ./fixtures { book, engage, jan, small_diary, span }

const half_hour = Wish { number: 412, length: 30 }

fn written(found: [Note]) -> List<Text> {
  found.map(note => "{note.day - jan(1) + 1} {note.session?.name else "all day"}: {note.text}")
}

test "closed days are named, and so is a free session that the clerk passed over" {
  found = notes(small_diary(), half_hour, jan(15), span(jan(19), 930, 1000))
  expect written(found) == [
    "15 morning: Passed over",
    "15 afternoon: Judge in chambers",
    "16 all day: Weekend",
    "17 all day: Weekend",
    "18 all day: Martin Luther King Day",
  ]
  expect runs(found).map(run => (run.note.day, run.last))
    == [(jan(15), jan(15)), (jan(15), jan(15)), (jan(16), jan(17)), (jan(18), jan(18))]
}

test "a full session is told apart from one whose gaps are too short" {
  var diary = small_diary()
  book(edit diary, 420, span(jan(11), 930, 1230))
  book(edit diary, 433, span(jan(11), 1415, 1610))
  expect written(notes(diary, half_hour, jan(11), span(jan(12), 930, 1000)))
    == ["11 morning: Session full", "11 afternoon: Longest gap is 20m"]
}

test "a gap that's just long enough isn't blamed, when a lawyer is away for it" {
  var diary = small_diary()
  book(edit diary, 420, span(jan(11), 930, 1200))
  expect engage(edit diary, :pike, span(jan(11), 900, 1300))
  expect written(notes(diary, half_hour, jan(11), span(jan(11), 1400, 1430)))
    == ["11 morning: Mr. Pike on leave"]
}

test "only the engagements that spoil a gap are blamed" {
  var diary = small_diary()
  book(edit diary, 420, span(jan(11), 945, 1100))
  expect engage(edit diary, :pike, span(jan(11), 900, 1030), duty: :traffic_court)
  expect engage(edit diary, :quill, span(jan(11), 900, 1700))
  expect engage(edit diary, :adeyemi, span(jan(11), 900, 1145), duty: :grand_jury)
  expect engage(edit diary, :pike, span(jan(11), 1200, 1300), duty: :jail_visits)
  expect written(notes(diary, half_hour, jan(11), span(jan(11), 1400, 1430))) == [
    "11 morning: Ms. Adeyemi with the grand jury 9:00–11:45; Mr. Pike at the county jail 12:00–1:00",
  ]
}

test "a whole day's absence is one note" {
  var diary = small_diary()
  expect engage(edit diary, :pike, span(jan(11), 900, 1700))
  expect written(notes(diary, half_hour, jan(11), span(jan(12), 930, 1000)))
    == ["11 all day: Mr. Pike on leave"]
}

test "sessions that the judge didn't want say so" {
  wish = Wish { ..half_hour, only_weekday: :tuesday, only_session: :afternoon }
  expect written(notes(small_diary(), wish, jan(11), span(jan(12), 1400, 1430)))
    == ["11 all day: Not the day asked for", "12 morning: Not the session asked for"]
}

expect notes(small_diary(), half_hour, jan(11), span(jan(11), 930, 1000)).is_empty()
