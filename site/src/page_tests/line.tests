import test_tabs { BrowserTab, open_tab, role }
import ../fixtures { small_diary }
import ./clerk { enter, line, open_with, shown }

with test_tabs

test "a few letters of a name find its case" {
  tab = open_with(small_diary())
  tab.type(line, "Har")
  expect tab.texts(role(:option)) == ["420 Nora Harlow", "412 Nora Hartley"]
  tab.press("down")
  tab.press(each("enter", "tab", "space"))
  expect tab.value(line) == "412 " and tab.is_focused(line)
  expect shown(tab, ".refusal").is_empty()
}

test "a name can be typed straight through, and means a waiting case before one that has its date" {
  tab = open_with(small_diary())
  enter(tab, "420 3w 30")
  tab.type(line, "har 3w 30")
  expect tab.value(line) == "412 3w 30"
}

fn surnames_for(tab: BrowserTab, typed: Str) -> List<Text> {
  tab.type(line, typed)
  tab.texts(role(:option)).map(option => "{option.words().list()[2]}")
}

test "six names are listed at most, with those that await a date first" {
  tab = open_tab("/")
  expect surnames_for(tab, "s") == ["Szabo", "Salazar", "Sato", "Sayer", "Shaw", "Silva"]
  enter(tab, "441 2w 30")
  expect surnames_for(tab, "s") == ["Salazar", "Sato", "Sayer", "Shaw", "Silva", "Sloan"]
}

test "the main button says Note on a line about a lawyer, and Book on any other" {
  tab = open_with(small_diary())
  for typed in ["away pike 1w", "412 3w 30", "free", "", "counsel 412 quill", "coun"] {
    tab.type(line, typed)
    is_notice = typed is "away pike 1w" | "free" | "counsel 412 quill"
    expect tab.is_visible("Note") == is_notice and tab.is_visible("Book") != is_notice
  }
}
