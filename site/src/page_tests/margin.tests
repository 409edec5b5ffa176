// The notes that the book writes in its margin, and above the week for the days before it.
import test_tabs { css, open_tab }
import ../fixtures { book, engage, feb, jan, small_diary, span }
import ./clerk { enter, line, on_day, open_with, shown }

with test_tabs

test "the diary opens at the offer, with a note for each day that it skipped" {
  var diary = small_diary()
  expect engage(edit diary, :pike, span(jan(15), 900, 1700))
  book(edit diary, 420, span(jan(19), 930, 1215))
  expect engage(edit diary, :adeyemi, span(jan(19), 1300, 1700), duty: :grand_jury)
  tab = open_with(diary)
  tab.type(line, "412 1w 30")
  expect shown(tab, ".summary .caption") == ["3 days skipped earlier"]
  expect shown(tab, ".earlier li") == [
    "Fri Jan 15, morning: Mr. Pike on leave",
    "Fri Jan 15, afternoon: Judge in chambers",
    "Sat Jan 16 to Sun Jan 17: Weekend",
  ]
  expect on_day(tab, "Mon Jan 18", ".note") == ["Martin Luther King Day"]
  expect on_day(tab, "Tue Jan 19", ".note")
    == ["Morning: Longest gap is 15m", "Afternoon: Ms. Adeyemi with the grand jury"]
  expect on_day(tab, "Wed Jan 20", ".note").is_empty()
  expect on_day(tab, "Wed Jan 20", ".morning.offered li") == ["9:30 Hartley 412 30m"]
  expect tab.count(css(".offered")) == 1

  tab.click("Previous week")
  expect on_day(tab, "Fri Jan 15", ".asked") == ["Asked for"]
}

test "turning past the offer doesn't add to the days that were skipped" {
  tab = open_with(small_diary())
  tab.type(line, "412 jan23 30")
  tab.press("pagedown")
  expect shown(tab, ".summary .caption") == ["2 days skipped earlier"]
}

test "in any later week, the days skipped run from the day asked for to the offer or that week" {
  (typed, asked_for, offered) = each(
    ("412 jan14 30 pm", jan(14), jan(14)),
    ("412 jan14 30 fri", jan(14), jan(15)),
    ("412 jan12 30 mon", jan(12), jan(25)),
  )
  tab = open_with(small_diary())
  tab.type(line, typed)
  for (week, monday) in [("Jan 18", jan(18)), ("Jan 25", jan(25)), ("Feb 1", feb(1))] {
    tab.click("Week of Mon {week}")
    caption: Text = match min(offered, monday) - asked_for {
      0 => "Skipped earlier"
      1 => "1 day skipped earlier"
      days => "{days} days skipped earlier"
    }

    expect shown(tab, ".summary .caption") == [caption]
  }
}

test "she can read why an empty morning's offer is at 11:00, without a mouse" {
  var diary = small_diary()
  expect engage(edit diary, :pike, span(jan(11), 900, 1100), duty: :traffic_court)
  tab = open_with(diary)
  tab.type(line, "412 3d 30")
  expect on_day(tab, "Mon Jan 11", "li") == ["11:00 Hartley 412 30m"]
  expect on_day(tab, "Mon Jan 11", ".note") == ["Mr. Pike in Traffic Court 9:00–11:00"]
}

test "what a bar tells the mouse is also in the margin, once, whether or not its day was skipped" {
  (from, to) = each((900, 1100), (900, 1300), (900, 1500), (1100, 1500), (1300, 1700), (900, 1700))
  var diary = small_diary()
  expect engage(edit diary, each(:adeyemi, :pike), span(jan(12), from, to))
  expect engage(edit diary, :quill, span(jan(12), from, to))
  tab = open_with(diary)
  for typed in ["412 jan12", "412 jan11 30", "412 jan12 30", "412 jan12 2h", "412 jan12 30 thu"] {
    tab.type(line, typed)
    written = on_day(tab, "Tue Jan 12", ".note")
    for session in ["morning", "afternoon"] {
      bar = css(".{session} .engaged i")
      if tab.count(bar) == 0 { continue }
      expect tab.attribute(bar, "title") is some(title) and written.any(it => it.contains(title))
    }

    expect 1 <= written.count(it => it.contains("on leave")) <= tab.count(css(".engaged i"))
    expect not written.any(it => it.contains("Quill"))
  }
}

test "an absence is in the margin like any engagement, and once however often it was noted" {
  var diary = small_diary()
  expect engage(edit diary, :pike, span(jan(12), 900, 1700))
  tab = open_with(diary)
  for typed in ["jan11 jan13 am", "jan11 jan12", "jan11"] { enter(tab, "away pike {typed}") }
  tab.type(line, "412 jan11 30")
  expect on_day(tab, "Mon Jan 11", ".note") == ["Mr. Pike away"]
  expect on_day(tab, "Tue Jan 12", ".note") == ["Mr. Pike on leave; Mr. Pike away"]
  expect on_day(tab, "Wed Jan 13", ".note") == ["Morning: Mr. Pike away"]
  expect tab.attribute(css("[aria-label='Wed Jan 13'] .engaged i"), "title") == "Mr. Pike away"
}

test "the margin shows an absence in each session that it covers, whatever else is in the way" {
  (halves, afternoon) = each<(List<Text>, List<Text>)>(
    ([""], ["Afternoon: Mr. Pike away"]),
    (["am", "pm"], ["Mr. Pike away 1:00–5:00"]),
    (["am"], []),
  )
  tab = open_tab("/")
  for half in halves { enter(tab, "away pike mar24 {half}") }
  tab.type(line, "412 3w 1h30")
  expect shown(tab, ".date strong") == ["Thursday, March 25 at 10:15"]
  expect on_day(tab, "Wed Mar 24", ".note")
    == ["Morning: Mr. Pike away", "Afternoon: Longest gap is 1h15"] + afternoon
}

test "the margin gives a morning's absence once, after a freeing has left two of it" {
  tab = open_tab("/")
  for typed in ["away pike mar24 am", "away pike mar24", "free pike mar24 pm"] { enter(tab, typed) }
  expect on_day(tab, "Wed Mar 24", ".note") == ["Mr. Pike away 9:00–1:00"]
  tab.type(line, "412 3w 30")
  expect shown(tab, ".date strong") == ["Wednesday, March 24 at 3:15"]
  expect on_day(tab, "Wed Mar 24", ".note") == ["Morning: Mr. Pike away"]
}
