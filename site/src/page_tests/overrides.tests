// An override stays noted beside its date, wherever the page shows that date.
import test_tabs { BrowserTab }
import ../fixtures { book, feb, overdue_diary, span }
import ./clerk { enter, line, look_up, on_day, open_with, rise, shown, type_more }

with test_tabs

// Only Szabo, who is 2 days over, awaits a date. The others are due on February 26, excluded.
fn open_for_szabo() -> BrowserTab {
  var diary = overdue_diary()
  for (number, start) in [(412, 1000), (415, 1030), (420, 1100), (433, 1130)] {
    book(edit diary, number, span(feb(26), start, start + 15), is_counted: false)
  }

  open_with(diary)
}

test "an override is asked for, read out and noted, whether the delay is counted or excluded" {
  (is_counted, ruling) = each(
    (true, "counts against the allowance. The case is 6 days over"),
    (false, "is excluded from the allowance. The case is 2 days over"),
  )
  tab = open_for_szabo()
  if not is_counted { tab.press("=") }
  enter(tab, "441 4d 30")
  expect shown(tab, ".refusal b") == ["Not booked."]

  type_more(tab, " ! witness abroad")
  noted = "9:30 Szabo 441 30m Override: witness abroad"
  expect shown(tab, "#prompt") == ["Enter books it beyond the allowance, noting: witness abroad"]
  expect on_day(tab, "Tue Jan 12", "li.pencilled") == [noted]

  tab.press("enter")
  tab.reload()
  expect shown(tab, ".ruling")
    == ["The delay of 4 days {ruling}, which the court allows: witness abroad."]
  expect on_day(tab, "Tue Jan 12", "li") == [noted]
  expect look_up(tab, "override", ".wrap") == ["Status, Tue Jan 12 Override: witness abroad"]
}

test "each override stays beside its own date, on its day and afterward" {
  is_counted = each(true, false)
  tab = open_for_szabo()
  if not is_counted { tab.press("=") }
  enter(tab, "441 jan12 30 ! witness abroad")
  rise(tab)
  expect shown(tab, ".call .override") == ["Override: witness abroad"]
  expect on_day(tab, "Tue Jan 12", ".override") == ["Override: witness abroad"]
  expect look_up(tab, "override", ".wrap") == ["Needs a date Override: witness abroad"]

  if not is_counted { tab.press("=") }
  enter(tab, "441 jan14 2h trial ! counsel ill")
  expect shown(tab, ".call .detail") == ["✓ Thu Jan 14, 9:30", "Override: counsel ill"]
  expect look_up(tab, "override", ".wrap") == ["Trial, Thu Jan 14 Override: counsel ill"]

  rise(tab)
  expect on_day(tab, "Tue Jan 12", ".override") == ["Override: witness abroad"]
  expect on_day(tab, "Thu Jan 14", ".override") == ["Override: counsel ill"]
  expect look_up(tab, "override", ".wrap") == ["On trial, Thu Jan 14 Override: counsel ill"]

  if not is_counted { tab.press("=") }
  enter(tab, "441 1d 2h ! no jury")
  expect on_day(tab, "Thu Jan 14", "li") == ["9:30 Szabo 441 trial 2h Override: counsel ill"]
  expect look_up(tab, "override", ".wrap") == ["Trial, Fri Jan 15 Override: no jury"]
}

test "an override stays while another case is booked, and comes back when a move is undone" {
  tab = open_for_szabo()
  enter(tab, "415 jan21 30 ! witness abroad")
  enter(tab, "412 jan21 30")
  noted: List<Text> = ["9:30 Ferreira 415 30m Override: witness abroad", "10:00 Hartley 412 30m"]
  expect on_day(tab, "Thu Jan 21", "li") == noted

  enter(tab, "415 jan20 30")
  expect shown(tab, ".override").is_empty()
  tab.press("ctrl+z")
  expect on_day(tab, "Thu Jan 21", "li") == noted
}

test "pressing ! twice isn't a reason" {
  tab = open_for_szabo()
  enter(tab, "441 4d 30 !!")
  expect shown(tab, ".refusal b") == ["Not booked."]
  expect tab.value(line) == "441 4d 30 !!"
}
