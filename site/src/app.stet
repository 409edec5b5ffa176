import icons { Icon }
import widgets/dialog
import widgets/toasts
import ./book { Book }
import ./call_list { CallList }
import ./desk
import ./diary { Diary }
import ./keys
import ./panels { OpenPanel }
import ./real_date
import ./recording
import ./sample
import ./saving
import ./slip { Slip }
import ./wording

// No handler goes around `recording.submit`, which claims to book the offer and to keep a refused
// entry.
claim never uses recording.book except [recording.submit]
claim never uses recording.note except [recording.submit]
claim never uses Diary.book except [recording.book, sample.diary_for]
claim never uses Diary.note_absence except [recording.note]
claim never uses Diary.free except [recording.note]
claim never uses Diary.change_counsel except [recording.note]

claim never uses saving.save except [
  recording.save_booking,
  recording.note,
  recording.undo,
  recording.rise,
]

// Cases and engagements are only made up for a new diary.
claim never uses Diary.file except [sample.diary_for]
claim never uses Diary.engage except [sample.diary_for]

view Page() {
  <div class="desk light" on.keydown={keys.press(event)}>
    <header class="masthead">
      <h1><Icon name={icons.scale}/>"Next Hearing Diary"</h1>
      <p>"Wrenfield County Court, sitting on " <b>{wording.full_date(desk.diary.today)}</b></p>
      <nav>
        <button class="ghost small" on.click={keys.run(:open_register)}>
          "All cases"<kbd aria-hidden="true">"F2"</kbd>
        </button>
        <button class="ghost small" on.click={keys.run(:open_guide)}>
          "Guide"<kbd aria-hidden="true">"F1"</kbd>
        </button>
      </nav>
      if saving.is_unreadable {
        <p class="alert warning" role="alert">
          "The saved diary couldn’t be read, so this is "
          if saving.is_inherited { "an older copy." } else { "a new one." }
        </p>
      }
      if real_date.today > desk.diary.today { <LeftBehind/> }
    </header>
    <main>
      <Slip/>
      <Book/>
      <CallList/>
    </main>
    <OpenPanel/>
    <dialog.ConfirmDialog/>
    <toasts.ToastList/>
  </div>
}

view LeftBehind() {
  (real, kept) = (real_date.today, desk.diary.today)

  <p class="behind" role="status">
    "Today is {wording.long_date(real, kept)}, but the diary is still at {wording.long_date(kept, real)}. "
    "Intervals count from the diary’s date, and rising moves it on."
  </p>
}
