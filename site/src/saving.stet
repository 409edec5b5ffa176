// The diary that's saved in this browser, which all of its tabs share.
import router
import storage
import ./diary { Diary }
import ./real_date
import ./sample

var opened_on = real_date.read_clock()

// The first versions of the page saved in `:local`, where a crash can lose a minute of bookings. A
// diary that's there stands in until its next change is saved in `:unsent`, which outlasts one.
live inherited = storage.slot("diary", sample.diary_for(@opened_on))
live saved = storage.slot("diary", @inherited.value, area: :unsent)

pub live diary = @saved.value
pub live is_inherited = @saved.found is none and @inherited.found is not none
pub live is_unreadable = @saved.is_unreadable or (@saved.found is none and @inherited.is_unreadable)

task guard_unsaved_bookings {
  run while @saved.has_failed

  await router.ask_before_leaving("The latest bookings couldn’t be saved. Leave, and lose them?")
}

// Saves a change to the diary that the clerk was shown. If another tab has changed that since, this
// takes in the newer diary instead, and returns false.
pub fn save(shown: Diary, changed: Diary) -> Bool {
  is_saved = @saved.change(newest => {
    if newest != shown { return false }
    newest = copy changed
    true
  })

  if not is_saved { @saved.read_again() }
  is_saved
}

pub fn start_afresh() { @saved.set(sample.diary_for(real_date.read_clock())) }
