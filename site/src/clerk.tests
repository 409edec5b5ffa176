// The steps that page tests share.
import json
import test_tabs { BrowserTab, css, open_tab }
import ./diary { Diary }

pub fn open_with(diary: Diary) -> BrowserTab {
  tab = open_tab("/")
  tab.store(:unsent, "diary", json.encode(diary))
  tab
}

pub fn saved_diary(tab: BrowserTab) -> Diary {
  json.decode<Diary>(tab.stored(:unsent, "diary") else panic("no diary is saved"))
}

pub fn shown(tab: BrowserTab, selector: Str) -> List<Text> { tab.texts(css(selector)) }

// What matches the selector within one day of the diary, such as "Mon Jan 11".
pub fn on_day(tab: BrowserTab, day: Str, selector: Str) -> List<Text> {
  shown(tab, "[aria-label='{day}'] {selector}")
}

pub const line = "Case, interval and length"

pub fn enter(tab: BrowserTab, text: Str) {
  tab.type(line, text)
  tab.press("enter")
}

// Adds to the line, where `type` would clear it first.
pub fn type_more(tab: BrowserTab, text: Str) {
  for character in text.chars {
    tab.press(if character == ' ' { "space" } else { "{character}" })
  }
}

// Books each case that's waiting for six months on, with the delay excluded.
pub fn finish_call(tab: BrowserTab) {
  for _ in 0..tab.count(css(".call li:not(.settled)")) {
    type_more(tab, " 6m 15=")
    tab.press("enter")
  }
}

pub fn rise(tab: BrowserTab) {
  tab.press("f4")
  tab.click("Rise")
}

// The date that the slip offers for a line, which is then cleared.
pub fn offered(tab: BrowserTab, text: Str) -> Text {
  tab.type(line, text)
  date = shown(tab, ".date strong").join("")
  tab.press("escape")
  date
}
