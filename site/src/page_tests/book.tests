import test_tabs { BrowserTab, css, open_tab }
import ../fixtures { book, engage, jan, small_diary, span }
import ./clerk { enter, line, on_day, open_with, shown }

with test_tabs

test "a day shows its hearings in order, and the room that's left in each session" {
  var diary = small_diary()
  book(edit diary, 412, span(jan(12), 1100, 1145))
  book(edit diary, 420, span(jan(12), 930, 1000))
  book(edit diary, 433, span(jan(12), 1400, 1630))
  tab = open_with(diary)

  // The diary opens at the latest booking, which is in the week after today's.
  tab.click("Previous week")
  expect shown(tab, ".day h3 b") == ["4", "5", "6", "7", "8"]
  expect on_day(tab, "Fri Jan 8", ".margin") == ["Today"]

  tab.click("Next week")
  expect on_day(tab, "Tue Jan 12", ".morning li")
    == ["9:30 Harlow 420 30m", "11:00 Hartley 412 45m"]
  expect on_day(tab, "Tue Jan 12", ".afternoon li") == ["2:00 Voss 433 2h30"]
  expect on_day(tab, "Tue Jan 12", ".room") == ["1h45 free", "full"]
  expect tab.attribute(css(".morning .court i:nth-child(2)"), "style") == "left: 50%; width: 25%;"
}

test "closed sessions and holidays are named" {
  tab = open_with(small_diary())
  tab.click("Next week")
  tab.click("Next week")
  expect tab.has_text(css("[aria-label='Mon Jan 18']"), "Martin Luther King Day")
  expect on_day(tab, "Fri Jan 22", ".afternoon .shut") == ["Judge in chambers"]
  for _ in 0..3 { tab.click("Previous week") }
  expect shown(tab, ".week h2") == ["December 2026"]
}

test "the offer is pencilled in among the other hearings, over its lawyers' engagements" {
  var diary = small_diary()
  book(edit diary, 420, span(jan(11), 930, 945))
  book(edit diary, 433, span(jan(11), 1200, 1230))
  expect engage(edit diary, :pike, span(jan(11), 900, 1015))
  expect engage(edit diary, :brandt, span(jan(11), 900, 1700))
  tab = open_with(diary)
  tab.type(line, "412 3d 1h30")
  expect shown(tab, ".offered li")
    == ["9:30 Harlow 420 15m", "10:15 Hartley 412 1h30", "12:00 Voss 433 30m"]
  expect tab.attribute(css("i.pencilled"), "style") == "left: 25%; width: 50%;"
  expect tab.attribute(css(".engaged.defense i"), "style") == "left: 0%; width: 25%;"
  expect tab.count(css(".engaged.prosecution i")) == 0
  expect shown(tab, ".legend .prosecution") == ["Ms. Adeyemi away"]
  expect shown(tab, ".legend .defense") == ["Mr. Pike away"]
}

test "a hearing that would be moved is struck through" {
  tab = open_with(small_diary())
  enter(tab, "412 3w 30")
  tab.type(line, "412 jan26 45")
  expect on_day(tab, "Fri Jan 29", ".would-move") == ["9:30 Hartley 412 30m"]
}

test "the book shows a lawyer's engagements while a notice is typed, and once it's noted" {
  tab = open_with(small_diary())
  enter(tab, "away brandt jan25 jan26")
  expect shown(tab, ".note") == ["Mr. Brandt away", "Mr. Brandt away"]
  tab.type(line, "free brandt jan26 pm")
  expect tab.count(css(".engaged.prosecution i")) == 4
  tab.press("enter")
  expect shown(tab, ".note") == ["Mr. Brandt away", "Mr. Brandt away 9:00–1:00"]
  tab.type(line, "412 jan25 30")
  expect shown(tab, ".note").is_empty() and tab.count(css(".engaged i")) == 0
}

// The Monday at which the book lies open, as in "22 March 2027".
fn open_week(tab: BrowserTab) -> Text { "{shown(tab, ".day h3 b")[0]} {shown(tab, ".week h2")[0]}" }

test "the book follows each entry, and goes back to the one before as each is undone" {
  tab = open_tab("/")
  entries: List<(Text, Text, Text, List<Text>)> = [
    ("412 3w 30", "Nora Hartley, is set for", "22", []),
    ("away pike mar8 mar12", "Mr. Pike is away from", "8", ["Mr. Pike away"]),
    ("free adeyemi mar23", "Ms. Adeyemi is free on", "22", ["Ms. Adeyemi away"]),
    ("counsel 420 quill", "Ms. Quill replaces Mr. Mehta", "1", ["Ms. Quill away"]),
  ]
  for (typed, _, monday, _) in entries {
    enter(tab, typed)
    expect open_week(tab) == "{monday} March 2027"
  }

  for (_, sentence, monday, legend) in reverse entries {
    expect tab.has_text(css(".sentence"), sentence) and open_week(tab) == "{monday} March 2027"
    expect shown(tab, ".legend :is(.prosecution, .defense)") == legend
    for key in ["ctrl+z", "escape"] { tab.press(key) }
  }

  expect tab.is_visible("The judge says") and open_week(tab) == "1 March 2027"
}

test "the pages turn no further than a year ahead, and typing turns them back" {
  tab = open_tab("/")
  for _ in 0..51 { tab.press("pagedown") }
  expect open_week(tab) == "21 February 2028"
  for _ in 0..3 {
    tab.press("pagedown")
    expect open_week(tab) == "28 February 2028"
  }

  tab.press("4")
  expect open_week(tab) == "1 March 2027"
}
