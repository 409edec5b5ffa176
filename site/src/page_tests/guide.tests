// The guide says what the page does, and its examples work.
import test_tabs { css, open_tab }
import ../fixtures { small_diary }
import ./clerk { enter, line, open_with, saved_diary, shown }

with test_tabs

test "the guide's example can be booked, and a new diary is only started after asking" {
  tab = open_tab("/")
  tab.press("f1")
  example = shown(tab, ".guide p code")[0]
  tab.press("escape")
  enter(tab, example)
  for (reply, progress) in [("Cancel", "5 to go"), ("Start afresh", "6 to go")] {
    tab.click("Guide")
    tab.click("Start a new diary")
    tab.click(reply)
    expect shown(tab, ".progress") == [progress] and tab.is_focused(line)
  }
}

test "the guide's absence and its freeing can be noted" {
  tab = open_tab("/")
  tab.press("f1")
  examples = shown(tab, ".guide .absences code")
  tab.press("escape")
  for example in examples { enter(tab, example) }
  expect saved_diary(tab).orders.size == 2
}

test "the guide's change of counsel can be noted" {
  tab = open_tab("/")
  tab.press("f1")
  example = shown(tab, ".guide .counsel code")[0]
  tab.press("escape")
  enter(tab, example)
  expect saved_diary(tab).cases[412].defender == :quill
}

test "the guide says what today's date means on these lines" {
  tab = open_with(small_diary())
  tab.press("f1")
  expect tab.has_text(css(".guide .absences"), "a period that starts today runs from tomorrow")
}

test "the guide gives both of the ruling's keys" {
  tab = open_with(small_diary())
  tab.press("f1")
  expect tab.has_text(css(".guide p"), "While the line has a !, an = is plain text.")
  expect ["F8", "="].all(key => shown(tab, ".guide kbd").has(key))
}

test "the guide gives both things that Ctrl+Z does" {
  tab = open_with(small_diary())
  tab.press("f1")
  expect tab.has_text(css(".guide"), "Take back new text, then undo the last entry")
}
