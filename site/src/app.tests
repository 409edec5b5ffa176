// The page as a whole. The tests of each part of it are in page_tests.
import test_tabs { css, open_tab }
import ./fixtures { small_diary }
import ./page_tests/clerk { enter, line, open_with, shown }

with test_tabs

// A test's clock starts on Monday, March 1, 2027.
test "a first visit opens a made-up diary at today's date" {
  tab = open_tab("/")
  expect shown(tab, ".masthead b") == ["Monday, March 1, 2027"]
  expect tab.count(css(".session li")) > 15
}

test "an urgent trial is offered tomorrow, when that's the only day in time" {
  tab = open_tab("/")
  tab.type(line, "415 3w 2h trial")
  tab.click("Last day in time: Tue Mar 2")
  expect tab.value(line) == "415 mar2 2h trial"
  tab.press("enter")
  expect shown(tab, ".ruling")
    == ["The delay of 1 day counts against the allowance, leaving 10 days."]
}

test "a new diary starts from the real date, and not from the old diary's" {
  tab = open_with(small_diary())
  for button in ["Guide", "Start a new diary", "Start afresh"] { tab.click(button) }
  expect shown(tab, ".masthead b") == ["Monday, March 1, 2027"]
}

test "the page fits a phone, and the whole week fits a laptop" {
  tab = open_tab("/")
  tab.resize(1366, 768)
  tab.type(line, "412 3w 30")
  book = tab.bounding_box(css(".book"))
  expect book.y + book.height <= 768.0

  tab.resize(360, 740)
  enter(tab, "415 6w 2h trial ! {"unbroken".repeat(10)}")
  expect not tab.overflows_horizontally(css("html"))
}

test "a clerk can work through several days' calls, with the storage full on the last" {
  tab = open_tab("/")
  for sitting in 1..=3 {
    tab.set_storage_full(sitting == 3)
    for _ in 0..tab.count(css(".call li:not(.settled)")) { enter(tab, " 3w 45 ! agreed") }
    tab.press("f4")
    tab.click("Rise")
  }

  expect shown(tab, ".masthead b") == ["Thursday, March 4, 2027"]
  expect tab.screen().contains("Your changes couldn't be saved on this device.")
}

test "nothing that's clicked or typed at random makes the page panic" {
  set_time_limit(120s)  // It takes sixty steps in Chromium, on a full diary.
  tab = open_tab("/")
  enter(tab, "412 3w 30")
  tab.run_random_steps(60)
}
