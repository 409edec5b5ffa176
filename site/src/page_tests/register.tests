import test_tabs { BrowserTab, css, open_tab, wait }
import ../cases { Hearing }
import ../diary { Draft }
import ../fixtures { book, jan, overdue_diary, small_diary, span }
import ./clerk { enter, line, open_with, search_register, shown, type_more }

with test_tabs

test "the register lists every case by the days that it has left, with any override" {
  tab = open_with(small_diary())
  enter(tab, "420 2w 30 plea")
  enter(tab, "415 3w 30 ! witness abroad")
  tab.press("f2")
  expect shown(tab, "tbody td:last-child")
    == ["9 days over", "46 days left", "60 days left", "60 days left"]
  expect shown(tab, "tbody .wrap") == [
    "Status, Fri Jan 29 Override: witness abroad",
    "Plea, Fri Jan 22",
    "Needs a date",
    "Needs a date",
  ]
}

test "it opens ready to search, and picking a case starts its line" {
  tab = open_with(small_diary())
  tab.press("f2")
  type_more(tab, "ms. nakamura")
  wait(1s)
  expect tab.count(css("tbody tr")) == 1
  tab.click("Voss, Nora")
  expect tab.value(line) == "433 " and tab.is_focused(line)
}

test "closing it with Escape leaves a half-typed line alone" {
  tab = open_with(small_diary())
  tab.type(line, "412 3w")
  tab.click("All cases")
  tab.press("escape")
  expect tab.value(line) == "412 3w" and tab.is_focused(line)
}

test "a case's row gives its next hearing or its trial, and not one that's over" {
  var diary = small_diary()
  diary.book(415, Hearing { span: span(jan(11), 1400, 1600), purpose: :trial }, Draft {})
  for (number, start) in [(412, 1000), (420, 1100), (433, 1200)] {
    book(edit diary, number, span(jan(11), start, start + 30))
  }

  expect diary.rise()
  tab = open_with(diary)
  enter(tab, "420 2w 30")
  tab.press("f2")
  expect shown(tab, "tbody .wrap")
    == ["On trial, Mon Jan 11", "Status, Mon Jan 25", "Needs a date", "Needs a date"]
}

fn surnames_in(names: [Text]) -> List<Text> { names.map(name => "{name.cut(',').0}") }

// The surnames in the rows that a search finds, in alphabetical order.
fn found_by(tab: BrowserTab, typed: Str) -> List<Text> {
  surnames_in(search_register(tab, typed, ".link")).sorted()
}

test "a month and day find just the rows that show that date" {
  tab = open_tab("/")
  tab.press("f2")
  for typed in ["Mon Mar 8", "mar 8", " MON  MAR 8 "] {
    expect found_by(tab, typed) == ["Navarro", "Sato", "Vance", "Whitlock"]
  }

  expect found_by(tab, "Mar 2") == ["Kaplan", "Rhodes"]
  expect found_by(tab, "Tue Mar 8").is_empty() and tab.has_text(css("dialog"), "No results")
}

test "any other search finds the rows that show its words" {
  tab = open_tab("/")
  enter(tab, "415 3w 30 ! lab late")
  tab.press("f2")
  for typed in ["over", "lab late", "11 Days Over"] { expect found_by(tab, typed) == ["Ferreira"] }
  for typed in ["412", "hartley"] { expect found_by(tab, typed) == ["Hartley"] }
}

// A row of each kind, with dates that begin alike, and a reason that has a date of its own.
fn open_varied_register() -> BrowserTab {
  var diary = overdue_diary()
  diary.book(433, Hearing { span: span(jan(11), 930, 1130), purpose: :trial }, Draft {})
  for (number, start) in [(412, 1400), (415, 1430), (420, 1500), (441, 1530)] {
    diary.book(
      number,
      Hearing { span: span(jan(11), start, start + 15), override: "ill" },
      Draft {},
    )
  }

  expect diary.rise()
  tab = open_with(diary)
  for typed in [
    "412 feb2 30 plea",
    "415 feb22 30 ! René’s due feb 2.",
    "420 feb1 30",
    "away mehta feb1",
  ] {
    enter(tab, typed)
  }

  tab.press("f2")
  tab
}

test "each word that any row shows finds just the rows that show it, as do those that none shows" {
  set_time_limit(120s)  // It searches for every word in the register.
  tab = open_varied_register()
  rows = shown(tab, "tbody tr").map(row => row.lower_ascii())
  surnames = surnames_in(shown(tab, "tbody .link"))
  var searches = Set.of<Text>(["2027", "-33", "feb 412", "feb 2 plea", "left vacated"])
  for word in rows.join(" ").words() { searches.add(word) }
  for typed in searches {
    words = typed.words().list()
    showing = surnames.filter(
      surname => rows.any(
        row => row.starts_with(surname.lower_ascii()) and words.all(it => row.contains(it))
      )
    )
    expect found_by(tab, typed.upper_ascii()) == showing.sorted()
  }
}

test "a date finds no row that only has its pieces" {
  tab = open_varied_register()
  searches: List<(Text, List<Text>)> = [
    ("Jan 11", ["Voss"]),
    ("Mon Jan 11", ["Voss"]),
    ("Jan 1", []),
    ("Feb 1", ["Harlow"]),
    ("Mon Feb 1", ["Harlow"]),
    ("Feb 2", ["Ferreira", "Hartley"]),
    ("Tue Feb 2", ["Hartley"]),
    ("Mon Feb 2", []),
    ("Feb 22", ["Ferreira"]),
    ("Feb 4", []),
  ]
  for (typed, showing) in searches { expect found_by(tab, typed) == showing }
}

test "the hearings sort by their dates, and not by the words that are shown" {
  tab = open_tab("/")
  tab.press("f2")
  for (first, second) in [("Rhodes", "Kaplan"), ("Ramsey", "Doyle")] {
    tab.click("Hearing")
    expect surnames_in(shown(tab, "tbody .link")[..2]) == [first, second]
  }
}

test "the rows that a date finds can be sorted, and all the pages are back once it's cleared" {
  tab = open_tab("/")
  tab.press("f2")
  expect found_by(tab, "mar 8").size == 4
  tab.click("Defendant")
  expect surnames_in(shown(tab, "tbody .link")) == ["Navarro", "Sato", "Vance", "Whitlock"]
  expect found_by(tab, "").size == 25
  tab.click("Next page")
  expect tab.has_text(css("dialog"), "26–50 of 146")
}
