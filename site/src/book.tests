import test_tabs { css }
import ./clerk { on_day, open_with, shown }
import ./fixtures { book, jan, small_diary, span }

with test_tabs

test "a day shows its hearings in order, and the room that's left in each session" {
  var diary = small_diary()
  book(edit diary, 412, span(jan(12), 1100, 1145))
  book(edit diary, 420, span(jan(12), 930, 1000))
  book(edit diary, 433, span(jan(12), 1400, 1630))
  tab = open_with(diary)

  // The diary opens at the latest booking, which is in the week after today's.
  tab.click("Previous week")
  expect shown(tab, ".day h3 b") == ["4", "5", "6", "7", "8"]
  expect on_day(tab, "Fri Jan 8", ".margin") == ["Today"]

  tab.click("Next week")
  expect on_day(tab, "Tue Jan 12", ".morning li")
    == ["9:30 Harlow 420 30m", "11:00 Hartley 412 45m"]
  expect on_day(tab, "Tue Jan 12", ".afternoon li") == ["2:00 Voss 433 2h30"]
  expect on_day(tab, "Tue Jan 12", ".room") == ["1h45 free", "full"]
  expect tab.attribute(css(".morning .court i:nth-child(2)"), "style") == "left: 50%; width: 25%;"
}

test "closed sessions and holidays are named" {
  tab = open_with(small_diary())
  tab.click("Next week")
  tab.click("Next week")
  expect tab.has_text(css("[aria-label='Mon Jan 18']"), "Martin Luther King Day")
  expect on_day(tab, "Fri Jan 22", ".afternoon .shut") == ["Judge in chambers"]
  for _ in 0..3 { tab.click("Previous week") }
  expect shown(tab, ".week h2") == ["December 2026"]
}
