// The date where the clerk is, which the diary's own date may have fallen behind.
import locale
import time
import ./calendar { Day }

pub var today = read_clock()

// No timer would do by itself, since they stand still while a computer sleeps.
task follow_the_clock {
  loop {
    await race(() => sleep(1h), () => { _ = Window.wait_for_input(false) })
    @today = read_clock()
  }
}

pub fn read_clock() -> Day {
  (locale.local_date(Clock.now()) else time.date(Clock.now())).day_number()
}
