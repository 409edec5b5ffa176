import ./fixtures { book, diary_on, engage, feb, jan, small_diary, span }

const half_hour = Wish { number: 412, length: 30 }

test "the search passes a weekend and a holiday" {
  expect first_between(small_diary(), half_hour, jan(16), feb(28)) == span(jan(19), 930, 1000)
  expect first_between(small_diary(), half_hour, jan(16), jan(18)) is none
}

test "a gap is taken only if it's long enough" {
  var diary = small_diary()
  book(edit diary, 420, span(jan(11), 930, 1000))
  book(edit diary, 433, span(jan(11), 1030, 1215))
  expect first_between(diary, half_hour, jan(11), feb(28)) == span(jan(11), 1000, 1030)
  longer = Wish { ..half_hour, length: 35 }
  expect first_between(diary, longer, jan(11), feb(28)) == span(jan(11), 1400, 1435)
}

test "both lawyers have to be free at the same time" {
  var diary = small_diary()
  expect engage(edit diary, :adeyemi, span(jan(11), 900, 1100))
  expect engage(edit diary, :pike, span(jan(11), 1115, 1200))
  expect first_between(diary, half_hour, jan(11), feb(28)) == span(jan(11), 1200, 1230)
}

test "a wish can name the weekday and the session" {
  wish = Wish { ..half_hour, only_weekday: :thursday, only_session: :afternoon }
  expect first_between(small_diary(), wish, jan(11), feb(28)) == span(jan(14), 1400, 1430)
}

test "passing over a session offers the one after it" {
  diary = small_diary()
  expect first_after(diary, half_hour, span(jan(14), 930, 1000), feb(28))
    == span(jan(14), 1400, 1430)
  expect first_after(diary, half_hour, span(jan(14), 1400, 1430), feb(28))
    == span(jan(15), 930, 1000)
  expect first_after(diary, half_hour, span(jan(15), 930, 1000), feb(28))
    == span(jan(19), 930, 1000)
}

expect latest_day(small_diary(), half_hour, jan(18)) == jan(15)
expect latest_day(small_diary(), half_hour, jan(19)) == jan(19)
expect latest_day(small_diary(), half_hour, jan(10)) is none

test "the latest day may be tomorrow, but is never today" {
  diary = diary_on(jan(11))
  expect latest_day(diary, half_hour, jan(12)) == jan(12)
  expect latest_day(diary, half_hour, jan(11)) is none
}
