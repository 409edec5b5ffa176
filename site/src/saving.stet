// The diary that's saved in this browser, which all of its tabs share.
import locale
import storage
import time
import ./calendar { Day }
import ./diary { Diary }
import ./sample

var opened_on = real_today()
live saved = storage.slot("diary", sample.diary_for(@opened_on))
pub live diary = @saved.value
pub live is_unreadable = @saved.is_unreadable

fn real_today() -> Day {
  (locale.local_date(Clock.now()) else time.date(Clock.now())).day_number()
}

// Saves a change to the diary that the clerk was shown. If another tab has changed that since, this
// takes in the newer diary instead, and returns false.
pub fn save(shown: Diary, changed: Diary) -> Bool {
  is_saved = @saved.change(newest => {
    if newest != shown { return false }
    newest = copy changed
    true
  })

  if not is_saved { @saved.read_again() }
  is_saved
}

pub fn start_afresh() { @saved.set(sample.diary_for(real_today())) }
