import test_tabs { role }
import ./clerk { enter, line, open_with, shown }
import ./fixtures { small_diary }

with test_tabs

test "a few letters of a name find its case" {
  tab = open_with(small_diary())
  tab.type(line, "Har")
  expect tab.texts(role(:option)) == ["420 Nora Harlow", "412 Nora Hartley"]
  tab.press("down")
  tab.press(each("enter", "tab", "space"))
  expect tab.value(line) == "412 " and tab.is_focused(line)
  expect shown(tab, ".refusal").is_empty()
}

test "a name can be typed straight through, and means a waiting case before one that has its date" {
  tab = open_with(small_diary())
  enter(tab, "420 3w 30")
  tab.type(line, "har 3w 30")
  expect tab.value(line) == "412 3w 30"
}
