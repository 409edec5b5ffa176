import ./fixtures { day, jan }
import ./offer

test "whenever the diary is first opened, six cases await a date and the suggested line skips days" {
  opened =
    each(jan(4), jan(8), jan(9), jan(16), day("2027-12-03"), day("2027-12-25"), day("2028-02-29"))
  diary = diary_for(opened)
  expect diary.today == first_court_day(opened) and diary.orders.is_empty()
  expect diary.cases.count((_, case) => case.awaits_date()) == 6
  expect diary.cases.size > 100
  expect diary.cases.all((_, case) => case.days_left(diary.today) >= 0)

  answer = offer.answer(diary, Draft { line: "412 3w 30" })
  expect answer.objection is none
  expect answer.offer is some(made) and made.notes.size >= 2
}
