import test_tabs { BrowserTab, css, open_tab }
import ./clerk { enter, line, on_day, open_with, shown }
import ../fixtures { book, engage, feb, jan, small_diary, span }

with test_tabs

test "a day shows its hearings in order, and the room that's left in each session" {
  var diary = small_diary()
  book(edit diary, 412, span(jan(12), 1100, 1145))
  book(edit diary, 420, span(jan(12), 930, 1000))
  book(edit diary, 433, span(jan(12), 1400, 1630))
  tab = open_with(diary)

  // The diary opens at the latest booking, which is in the week after today's.
  tab.click("Previous week")
  expect shown(tab, ".day h3 b") == ["4", "5", "6", "7", "8"]
  expect on_day(tab, "Fri Jan 8", ".margin") == ["Today"]

  tab.click("Next week")
  expect on_day(tab, "Tue Jan 12", ".morning li")
    == ["9:30 Harlow 420 30m", "11:00 Hartley 412 45m"]
  expect on_day(tab, "Tue Jan 12", ".afternoon li") == ["2:00 Voss 433 2h30"]
  expect on_day(tab, "Tue Jan 12", ".room") == ["1h45 free", "full"]
  expect tab.attribute(css(".morning .court i:nth-child(2)"), "style") == "left: 50%; width: 25%;"
}

test "closed sessions and holidays are named" {
  tab = open_with(small_diary())
  tab.click("Next week")
  tab.click("Next week")
  expect tab.has_text(css("[aria-label='Mon Jan 18']"), "Martin Luther King Day")
  expect on_day(tab, "Fri Jan 22", ".afternoon .shut") == ["Judge in chambers"]
  for _ in 0..3 { tab.click("Previous week") }
  expect shown(tab, ".week h2") == ["December 2026"]
}

test "the diary opens at the offer, with a note for each day that it skipped" {
  var diary = small_diary()
  expect engage(edit diary, :pike, span(jan(15), 900, 1700))
  book(edit diary, 420, span(jan(19), 930, 1215))
  expect engage(edit diary, :adeyemi, span(jan(19), 1300, 1700), duty: :grand_jury)
  tab = open_with(diary)
  tab.type(line, "412 1w 30")
  expect shown(tab, ".summary .caption") == ["3 days skipped earlier"]
  expect shown(tab, ".earlier li") == [
    "Fri Jan 15, morning: Mr. Pike on leave",
    "Fri Jan 15, afternoon: Judge in chambers",
    "Sat Jan 16 to Sun Jan 17: Weekend",
  ]
  expect on_day(tab, "Mon Jan 18", ".note") == ["Martin Luther King Day"]
  expect on_day(tab, "Tue Jan 19", ".note")
    == ["Morning: Longest gap is 15m", "Afternoon: Ms. Adeyemi with the grand jury"]
  expect on_day(tab, "Wed Jan 20", ".note").is_empty()
  expect on_day(tab, "Wed Jan 20", ".morning.offered li") == ["9:30 Hartley 412 30m"]
  expect tab.count(css(".offered")) == 1

  tab.click("Previous week")
  expect on_day(tab, "Fri Jan 15", ".asked") == ["Asked for"]
}

test "turning past the offer doesn't add to the days that were skipped" {
  tab = open_with(small_diary())
  tab.type(line, "412 jan23 30")
  tab.press("pagedown")
  expect shown(tab, ".summary .caption") == ["2 days skipped earlier"]
}

test "in any later week, the days skipped run from the day asked for to the offer or that week" {
  (typed, asked_for, offered) = each(
    ("412 jan14 30 pm", jan(14), jan(14)),
    ("412 jan14 30 fri", jan(14), jan(15)),
    ("412 jan12 30 mon", jan(12), jan(25)),
  )
  tab = open_with(small_diary())
  tab.type(line, typed)
  for (week, monday) in [("Jan 18", jan(18)), ("Jan 25", jan(25)), ("Feb 1", feb(1))] {
    tab.click("Week of Mon {week}")
    caption: Text = match min(offered, monday) - asked_for {
      0 => "Skipped earlier"
      1 => "1 day skipped earlier"
      days => "{days} days skipped earlier"
    }

    expect shown(tab, ".summary .caption") == [caption]
  }
}

test "the offer is pencilled in among the other hearings, over its lawyers' engagements" {
  var diary = small_diary()
  book(edit diary, 420, span(jan(11), 930, 945))
  book(edit diary, 433, span(jan(11), 1200, 1230))
  expect engage(edit diary, :pike, span(jan(11), 900, 1015))
  expect engage(edit diary, :brandt, span(jan(11), 900, 1700))
  tab = open_with(diary)
  tab.type(line, "412 3d 1h30")
  expect shown(tab, ".offered li")
    == ["9:30 Harlow 420 15m", "10:15 Hartley 412 1h30", "12:00 Voss 433 30m"]
  expect tab.attribute(css("i.pencilled"), "style") == "left: 25%; width: 50%;"
  expect tab.attribute(css(".engaged.defense i"), "style") == "left: 0%; width: 25%;"
  expect tab.count(css(".engaged.prosecution i")) == 0
  expect shown(tab, ".legend .prosecution") == ["Ms. Adeyemi away"]
  expect shown(tab, ".legend .defense") == ["Mr. Pike away"]
}

test "she can read why an empty morning's offer is at 11:00, without a mouse" {
  var diary = small_diary()
  expect engage(edit diary, :pike, span(jan(11), 900, 1100), duty: :traffic_court)
  tab = open_with(diary)
  tab.type(line, "412 3d 30")
  expect on_day(tab, "Mon Jan 11", "li") == ["11:00 Hartley 412 30m"]
  expect on_day(tab, "Mon Jan 11", ".note") == ["Mr. Pike in Traffic Court 9:00–11:00"]
}

test "what a bar tells the mouse is also in the margin, once, whether or not its day was skipped" {
  set_time_limit(120s)
  (from, to) = each((900, 1100), (900, 1300), (900, 1500), (1100, 1500), (1300, 1700), (900, 1700))
  var diary = small_diary()
  expect engage(edit diary, each(:adeyemi, :pike), span(jan(12), from, to))
  expect engage(edit diary, :quill, span(jan(12), from, to))
  tab = open_with(diary)
  for typed in ["412 jan12", "412 jan11 30", "412 jan12 30", "412 jan12 2h", "412 jan12 30 thu"] {
    tab.type(line, typed)
    written = on_day(tab, "Tue Jan 12", ".note")
    for session in ["morning", "afternoon"] {
      bar = css(".{session} .engaged i")
      if tab.count(bar) == 0 { continue }
      expect tab.attribute(bar, "title") is some(title) and written.any(it => it.contains(title))
    }

    expect 1 <= written.count(it => it.contains("on leave")) <= tab.count(css(".engaged i"))
    expect not written.any(it => it.contains("Quill"))
  }
}

test "a hearing that would be moved is struck through" {
  tab = open_with(small_diary())
  enter(tab, "412 3w 30")
  tab.type(line, "412 jan26 45")
  expect on_day(tab, "Fri Jan 29", ".would-move") == ["9:30 Hartley 412 30m"]
}

test "an absence is in the margin like any engagement, and once however often it was noted" {
  set_time_limit(120s)
  var diary = small_diary()
  expect engage(edit diary, :pike, span(jan(12), 900, 1700))
  tab = open_with(diary)
  for typed in ["jan11 jan13 am", "jan11 jan12", "jan11"] { enter(tab, "away pike {typed}") }
  tab.type(line, "412 jan11 30")
  expect on_day(tab, "Mon Jan 11", ".note") == ["Mr. Pike away"]
  expect on_day(tab, "Tue Jan 12", ".note") == ["Mr. Pike on leave; Mr. Pike away"]
  expect on_day(tab, "Wed Jan 13", ".note") == ["Morning: Mr. Pike away"]
  expect tab.attribute(css("[aria-label='Wed Jan 13'] .engaged i"), "title") == "Mr. Pike away"
}

test "the book shows a lawyer's engagements while a notice is typed, and once it's noted" {
  set_time_limit(120s)
  tab = open_with(small_diary())
  enter(tab, "away brandt jan25 jan26")
  expect shown(tab, ".note") == ["Mr. Brandt away", "Mr. Brandt away"]
  tab.type(line, "free brandt jan26 pm")
  expect tab.count(css(".engaged.prosecution i")) == 4
  tab.press("enter")
  expect shown(tab, ".note") == ["Mr. Brandt away", "Mr. Brandt away 9:00–1:00"]
  tab.type(line, "412 jan25 30")
  expect shown(tab, ".note").is_empty() and tab.count(css(".engaged i")) == 0
}

test "the margin shows an absence in each session that it covers, whatever else is in the way" {
  set_time_limit(120s)
  (halves, afternoon) = each<(List<Text>, List<Text>)>(
    ([""], ["Afternoon: Mr. Pike away"]),
    (["am", "pm"], ["Mr. Pike away 1:00–5:00"]),
    (["am"], []),
  )
  tab = open_tab("/")
  for half in halves { enter(tab, "away pike mar24 {half}") }
  tab.type(line, "412 3w 1h30")
  expect shown(tab, ".date strong") == ["Thursday, March 25 at 10:15"]
  expect on_day(tab, "Wed Mar 24", ".note")
    == ["Morning: Mr. Pike away", "Afternoon: Longest gap is 1h15"] + afternoon
}

test "the margin gives a morning's absence once, after a freeing has left two of it" {
  set_time_limit(120s)
  tab = open_tab("/")
  for typed in ["away pike mar24 am", "away pike mar24", "free pike mar24 pm"] { enter(tab, typed) }
  expect on_day(tab, "Wed Mar 24", ".note") == ["Mr. Pike away 9:00–1:00"]
  tab.type(line, "412 3w 30")
  expect shown(tab, ".date strong") == ["Wednesday, March 24 at 3:15"]
  expect on_day(tab, "Wed Mar 24", ".note") == ["Morning: Mr. Pike away"]
}

// The Monday at which the book lies open, as in "22 March 2027".
fn open_week(tab: BrowserTab) -> Text { "{shown(tab, ".day h3 b")[0]} {shown(tab, ".week h2")[0]}" }

test "the book follows each entry, and goes back to the one before as each is undone" {
  tab = open_tab("/")
  entries: List<(Text, Text, Text, List<Text>)> = [
    ("412 3w 30", "Nora Hartley, is set for", "22", []),
    ("away pike mar8 mar12", "Mr. Pike is away from", "8", ["Mr. Pike away"]),
    ("free adeyemi mar23", "Ms. Adeyemi is free on", "22", ["Ms. Adeyemi away"]),
    ("counsel 420 quill", "Ms. Quill replaces Mr. Mehta", "1", ["Ms. Quill away"]),
  ]
  for (typed, _, monday, _) in entries {
    enter(tab, typed)
    expect open_week(tab) == "{monday} March 2027"
  }

  for (_, sentence, monday, legend) in reverse entries {
    expect tab.has_text(css(".sentence"), sentence) and open_week(tab) == "{monday} March 2027"
    expect shown(tab, ".legend :is(.prosecution, .defense)") == legend
    for key in ["ctrl+z", "escape"] { tab.press(key) }
  }

  expect tab.is_visible("The judge says") and open_week(tab) == "1 March 2027"
}

test "the pages turn no further than a year ahead, and typing turns them back" {
  tab = open_tab("/")
  for _ in 0..51 { tab.press("pagedown") }
  expect open_week(tab) == "21 February 2028"
  for _ in 0..3 {
    tab.press("pagedown")
    expect open_week(tab) == "28 February 2028"
  }

  tab.press("4")
  expect open_week(tab) == "1 March 2027"
}
