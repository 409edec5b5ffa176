// The steps that page tests share.
import json
import test_tabs { BrowserTab, css, open_tab, wait }
import ../diary { Diary }
import ../fixtures { small_diary }

pub fn open_with(diary: Diary) -> BrowserTab {
  tab = open_tab("/")
  tab.store(:unsent, "diary", json.encode(diary))
  tab
}

pub fn saved_diary(tab: BrowserTab) -> Diary {
  json.decode<Diary>(tab.stored(:unsent, "diary") else panic("no diary is saved"))
}

// Another tab saves this diary, and this one hasn't heard of it yet.
pub fn save_unheard(tab: BrowserTab, diary: Diary) {
  tab.store(:unsent, "diary", json.encode(diary), is_heard: false)
}

pub fn shown(tab: BrowserTab, selector: Str) -> List<Text> { tab.texts(css(selector)) }

// What matches the selector within one day of the diary, such as "Mon Jan 11".
pub fn on_day(tab: BrowserTab, day: Str, selector: Str) -> List<Text> {
  shown(tab, "[aria-label='{day}'] {selector}")
}

pub const line = "Case, interval and length"

pub fn enter(tab: BrowserTab, text: Str) {
  tab.type(line, text)
  tab.press("enter")
}

// Adds to the line, where `type` would clear it first.
pub fn type_more(tab: BrowserTab, text: Str) {
  for character in text.chars {
    tab.press(if character == ' ' { "space" } else { "{character}" })
  }
}

// Clicks where there's nothing to click, which takes the focus off the line.
pub fn click_astray(tab: BrowserTab) { tab.click(css(".week h2")) }

// The ways to enter a line that's typed.
pub type Way = enter | button | enter_after_stray_click

// `button` is what the main button should say.
pub fn submit(tab: BrowserTab, way: Way, button: Str) {
  if way == :enter_after_stray_click { click_astray(tab) }
  if way == :button { tab.click(button) } else { tab.press("enter") }
}

// Books each case that's waiting for six months on, with the delay excluded.
pub fn finish_call(tab: BrowserTab) {
  for _ in 0..tab.count(css(".call li:not(.settled)")) {
    type_more(tab, " 6m 15=")
    tab.press("enter")
  }
}

pub fn rise(tab: BrowserTab) {
  tab.press("f4")
  tab.click("Rise")
}

// The date that the slip offers for a line, which is then cleared.
pub fn offered(tab: BrowserTab, text: Str) -> Text {
  tab.type(line, text)
  date = shown(tab, ".date strong").join("")
  tab.press("escape")
  date
}

// What a selector matches once the register, which is open, has been searched.
pub fn search_register(tab: BrowserTab, typed: Str, selector: Str) -> List<Text> {
  tab.type("Search", typed)
  wait(1s)
  shown(tab, "tbody {selector}")
}

// The same, from the desk and back to it.
pub fn look_up(tab: BrowserTab, typed: Str, selector: Str) -> List<Text> {
  tab.press("f2")
  found = search_register(tab, typed, selector)
  tab.click("Close")
  found
}

// Where the clerk is when she presses a key.
pub type Place = on_the_line | astray | scrolling

pub data Outcome { saved: Text?, line: Text, ruling_and_reply: List<Text>, is_on_the_line: Bool }

// What one key leaves behind, when she has typed something into a small diary and gone to a place.
pub fn outcome_of(typed: Str, place: Place, key: Str) -> Outcome {
  tab = open_with(small_diary())
  type_more(tab, typed)
  match place {
    :on_the_line => {}
    :astray => click_astray(tab)
    :scrolling => for step in ["tab", "down", "down", "up"] { tab.press(step) }
  }

  tab.press(key)
  outcome = Outcome {
    saved: tab.stored(:unsent, "diary"),
    line: tab.value(line),
    ruling_and_reply: shown(tab, ".counting, .reply"),
    is_on_the_line: tab.is_focused(line),
  }

  tab.close()
  outcome
}
