import json
import test_tabs { open_blank_tab, open_tab }
import ../fixtures { book, jan, small_diary, span }
import ./clerk { enter, line, on_day, saved_diary, shown }

with test_tabs

// A test can't kill the browser, so this takes away what a crash can: the writes to `:local`.
test "a booking outlasts a crash" {
  tab = open_tab("/")
  enter(tab, "412 3w 30")
  tab.store(:local, "diary", none, is_heard: false)
  tab.reload()
  expect shown(tab, ".progress") == ["5 to go"]
}

test "the browser asks before leaving just while a booking couldn't be saved" {
  (first_fails, second_fails) = (each(true, false), each(true, false))
  tab = open_tab("/")
  for (typed, is_full) in [("412 3w 30", first_fails), ("420 3w 30", second_fails)] {
    tab.set_storage_full(is_full)
    enter(tab, typed)
  }

  tab.reload()
  is_anything_lost = shown(tab, ".progress") != ["4 to go"]
  expect is_anything_lost == second_fails
  expect tab.browser_messages().has("Leave site?") == is_anything_lost
}

test "a diary that an earlier version saved is carried on" {
  var earlier = small_diary()
  book(edit earlier, 420, span(jan(29), 930, 1000))
  tab = open_blank_tab()
  tab.store(:local, "diary", json.encode(earlier))
  tab.visit("/")
  enter(tab, "412 3w 30")
  tab.reload()
  expect on_day(tab, "Fri Jan 29", "li") == ["9:30 Harlow 420 30m", "10:00 Hartley 412 30m"]
}

test "an earlier version's diary that can't be read is reported until there's a new one, and kept" {
  tab = open_blank_tab()
  tab.store(:local, "diary", "torn pages")
  tab.visit("/")
  expect shown(tab, ".alert") == ["The saved diary couldn’t be read, so this is a new one."]
  enter(tab, "412 3w 30")
  expect shown(tab, ".alert").is_empty() and tab.stored(:local, "diary") == "torn pages"
}

test "an earlier version's diary isn't passed off as a new one, if its successor can't be read" {
  tab = open_tab("/")
  tab.store(:local, "diary", json.encode(small_diary()))
  tab.store(:unsent, "diary", "torn pages")
  tab.reload()
  expect shown(tab, ".alert") == ["The saved diary couldn’t be read, so this is an older copy."]
}

// The page wrote this before it had absences. Ferreira was booked late, and then moved.
const saved_before_absences = [
  `{"today":20826,"cases":[[415,{"first_name":"Nora","surname":"Ferreira","charge":"Theft",`,
  `"prosecutor":"brandt","defender":"quill","allowance":90,"used":78,"heard":[],`,
  `"next":{"span":{"day":20837,"start":570,"end":600},"purpose":"status","is_counted":false}}]],`,
  `"engagements":[{"lawyer":"quill","span":{"day":20829,"start":540,"end":660},"duty":"leave"}],`,
  `"orders":[{"number":415,"draft":{"line":"415 3w 30 ! lab late","is_counted":true,"passes":0}},`,
  `{"number":415,"replaced":{"span":{"day":20847,"start":570,"end":600},"purpose":"status",`,
  `"is_counted":true,"override":"lab late"},"draft":{"line":"415 1w 30","is_counted":false,`,
  `"passes":1}}]}`,
].join("")

test "a diary that was saved before there were absences opens, and its bookings can be undone" {
  tab = open_tab("/")
  tab.store(each(:unsent, :local), "diary", saved_before_absences)
  tab.reload()
  expect shown(tab, ".sentence strong") == ["Tuesday, January 19, at 9:30 in the morning"]
  tab.press("ctrl+z")
  expect tab.value(line) == "415 1w 30" and tab.is_visible("Delay excluded")

  tab.reload()
  expect on_day(tab, "Fri Jan 29", "li") == ["9:30 Ferreira 415 30m Override: lab late"]
  tab.press("ctrl+z")
  expect tab.value(line) == "415 3w 30 ! lab late" and tab.is_disabled("Undo")
}

// The page wrote this before it had changes of counsel. It has a booking, an absence and a freeing.
const saved_before_counsel = [
  `{"today":20826,"cases":[[415,{"first_name":"Nora","surname":"Ferreira","charge":"Theft",`,
  `"prosecutor":"brandt","defender":"quill","allowance":90,"used":78,"heard":[],`,
  `"lost":[{"span":{"day":20830,"start":570,"end":600},"purpose":"status","is_counted":true}]}]],`,
  `"engagements":[{"lawyer":"pike","span":{"day":20829,"start":540,"end":780},"duty":"leave"},`,
  `{"lawyer":"quill","span":{"day":20830,"start":540,"end":1020},"duty":"absence"}],`,
  `"orders":[{"stet_version":2,"change":{"booking":[415,null]},`,
  `"draft":{"line":"415 4d 30","is_counted":true,"passes":0}},{"stet_version":2,`,
  `"change":{"absence":[{"lawyer":"quill","first":20830,"last":20830,"hours":"whole_day"},[415],1]},`,
  `"draft":{"line":"away quill jan12","is_counted":true,"passes":0}},{"stet_version":2,`,
  `"change":{"freeing":[{"lawyer":"pike","first":20829,"last":20829,"hours":"pm"},[{"at":0,`,
  `"was":{"lawyer":"pike","span":{"day":20829,"start":540,"end":1020},"duty":"leave"}}]]},`,
  `"draft":{"line":"free pike jan11 pm","is_counted":true,"passes":0}}]}`,
].join("")

test "a diary that was saved before there were changes of counsel opens, and each step can be undone" {
  tab = open_tab("/")
  tab.store(:unsent, "diary", saved_before_counsel)
  tab.reload()
  expect shown(tab, ".call .lost") == ["Vacated, Tue Jan 12"]
  for typed in ["free pike jan11 pm", "away quill jan12", "415 4d 30"] {
    tab.press("ctrl+z")
    expect tab.value(line) == typed
  }

  expect saved_diary(tab).engagements.map(engagement => engagement.span)
    == [span(jan(11), 900, 1700)]
  expect saved_diary(tab).cases[415] == small_diary().cases[415] and tab.is_disabled("Undo")
}

test "a saved diary that can't be read is reported, and a copy of it is kept" {
  tab = open_tab("/")
  tab.store(:unsent, "diary", "torn pages")
  tab.reload()
  expect tab.is_visible("The saved diary couldn’t be read, so this is a new one.")
  enter(tab, "412 3w 30")
  expect tab.stored(:unsent, "diary.unread") == "torn pages"
}
