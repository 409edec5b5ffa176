// The clerk's desk: the diary that's saved in this browser, and the week at which it lies open.
import locale
import storage
import time
import ./calendar { Day, monday_of }
import ./offer
import ./sample

var opened_on = real_today()
live saved = storage.slot("diary", sample.diary_for(@opened_on))
pub live diary = @saved.value

// This is none unless the clerk has turned the pages by hand.
var turned_to: Day? = none
pub live monday = @turned_to else monday_of(@diary.today)

fn real_today() -> Day {
  (locale.local_date(Clock.now()) else time.date(Clock.now())).day_number()
}

pub fn turn(weeks: Int) {
  day = @monday + 7 * weeks
  if day <= offer.last_open_day(@diary) { @turned_to = day }
}
