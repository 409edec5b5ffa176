# Reviews

## 2027-01-08, of eab973b

I found three small bugs. None loses data, books a wrong date or miscounts an allowance. Each input
below starts from a new diary on Monday, March 1, 2027, in Chromium.

### Bugs

1. **An absence that starts today is refused with a false cause.** Counsel is away for this week, so
   she enters `away pike mar1 mar5`.
   - Right: note the days that are left, which vacates Sutton on March 3, or else refuse it because
     the first day must be after today. A refusal has to give its cause, and March 5 isn't before
     March 1. Neither README.md nor the guide says that today's date means next year's.
   - Seen: "Not noted. The last day is before the first." The slip shows neither day, so nothing tells
     her what to change. `free pike mar1 mar5` and `away pike feb26 mar5` say the same.
2. **The margin gives one absence twice.** Enter `away pike mar24 am`, `away pike mar24` and
   `free pike mar24 pm`, and type `412 3w 30`.
   - Right: "Morning: Mr. Pike away" on March 24, as when the absence is noted twice with no freeing.
   - Seen: "Morning: Mr. Pike away; Mr. Pike away". On a clear line, "Mr. Pike away 9:00–1:00" is
     there twice.
3. **The guide opens past its own top.** Press F1 in a window of 1280 by 800.
   - Right: it opens at its title and its Close button, as the register does.
   - Seen: it's scrolled down by 70 pixels, and both are out of view. Esc still closes it.

### For the owner to decide

These look deliberate, and I saw each one.

- **Today's date means next year's.** `away pike mar1 pm` is noted for March 1, 2028, and only the year
  on the slip and in the sentence shows it. An absence for today can't be noted at all.
- **A lawyer who is away can take over today's trial.** Enter `away quill mar2`, finish the call and rise.
  `counsel 144 quill` then gives her Rhodes, who is on trial that day, with no warning.
- **A busy lawyer can't take a case over,** which is README.md's open question. After `412 3w 30`, two
  of the eight other lawyers are refused. The slip says to move the hearing, but that search still goes
  by the old lawyer.
- **Space drops an exclusion, but only for a vacated case.** `=` and then Space gives "Delay excluded"
  for an ordinary case, and "Delay counts" for a vacated one. Resetting a hearing that was excluded
  counts the new delay too, unless she presses `=` afterward.
- **Two tabs can lose a booking without a word.** With Enter pressed in both at once, both lines cleared
  and one booking was gone, in five tries of five. And an open offer follows the other tab's bookings:
  `415 3w 30 ! x` went from 11 days over to 18, and the next Enter booked that.
- **With the storage full, the slip still says "Booked" or "Noted",** and the line clears. Only a toast
  says that it couldn't be saved.
- **An unreadable diary can't be got back from the page.** I cut one short, and also opened one that had
  a change of counsel to undo in the page of c05b14a. Both warn, and start a new diary. The next booking
  ends the warning, and the old text is then only under the storage key `diary.unread`.

### What I tried

- 2,700 random bookings, absences, freeings, changes of counsel, undos, rises and reloads in the served
  page, from three starting dates, across a new year and a leap day. Each offer and each saved diary
  matched a separate model that I wrote for the review.
- Some 40 odd lines, names in place of numbers, markup in a reason, other keyboard layouts, and typing
  faster than the page draws.
- Killing the browser 0 to 20 seconds after an entry, some 30 times, which lost nothing.
- The band for more cases, at nine window sizes and four pixel ratios, where it was always right. I
  didn't try it without scroll-state queries.
- All ten lawyers away for a year, and ↓ through a year of sessions. No search, undo or reload that I
  timed took a second.

## 2027-01-08, of 7858963

A second look at the same code, in places that the first didn't try. I found four more small bugs. None
loses data, books a wrong date or miscounts an allowance. Each input starts from a new diary on Monday,
March 1, 2027, in the release build, in Chromium.

### Bugs

1. **Ctrl+Z does nothing once the page has written on the line.** Book `412 3w 30`, and press Space,
   which gives `415 `. She sees that the booking was wrong, and presses Ctrl+Z.
   - Right: README.md says that it undoes the last booking, or else edits the new text on the line. So
     either Hartley is unbooked, or `415 ` goes and the next press unbooks her.
   - Seen: nothing happens or is said, however often she presses it. After four presses, Ctrl+Shift+Z
     pastes in pieces of the booked line, giving `415 4412 3w 30`. Ctrl+Z is just as dead after Space
     fills in a vacated case, and after ↑ turns `415 3w 30` into `415 mar11 30`. Esc and then Ctrl+Z works.
2. **The register can't find a date as it shows it.** Press F2, and search for `Mon Mar 8`.
   - Right: the four cases whose rows say "Mon Mar 8", such as Vance's.
   - Seen: "No results", as if the day were empty. `Mar 8` gives 34 cases, and it took `2027-03-08`, which
     no row shows, to get just the four. Likewise, after `415 3w 30 ! lab late`, a search for `over` finds
     nothing, though Ferreira's row says "11 days over" and "Override".
3. **The margin leaves out an afternoon's absence.** Enter `away pike mar24 am` and `away pike mar24 pm`,
   and type `412 3w 1h30`.
   - Right: March 24's margin also says that he's away in the afternoon. README.md says that what the bars
     say is also written in the margin.
   - Seen: "Morning: Mr. Pike away" and "Afternoon: Longest gap is 1h15", and no more. That's word for
     word what it says if he's away for just the morning, so a shorter hearing seems to fit after lunch.
     `away pike mar24` gives the same.
4. **In a light high-contrast theme, the case at hand can't be read.** Emulate `forced-colors: active`,
   and type `415`. Then clear the line, and type `h`.
   - Right: the highlighted case is as legible as the others.
   - Seen: "415 Ferreira" on the call is white on pale yellow. So is the name in the list that Space
     would pick.

### For the owner to decide

I saw each of these, and an owner could have wanted any of them.

- **After scrolling by keyboard, Enter changes the ruling and doesn't book.** The guide says to scroll with
  Tab and the arrows, and Tab lands on "Delay counts". So `412 3w 30`, Tab, ↓ and Enter excludes the delay.
  Since nothing was booked she presses Enter again, and Hartley keeps 72 days in place of 49. The button
  and the sentence do say "excluded".
- **An `=` just after Enter goes to the next case.** Book `412 3w 30`, press `=` a moment late, and book
  `420 3w 30`. Hartley's delay counts, and Voss's is excluded.
- **Ctrl+Z after a mistaken Esc unbooks the previous case.** It doesn't bring back the line that she cleared.
- **Cases that have reached trial crowd the top of the register,** since they're still sorted by days left.
  After 225 sittings they were 20 of the first 25 rows, with ten cases still to be heard.
- **A line that can never fit doesn't say why.** `412 3w 3h pm` gets "No session in the coming year suits
  that", and not that an afternoon is only 2h30. `412 3w 30 fri pm` gets the same.

### What I tried

- One diary played to its end, through 235 rises and 639 bookings, until every case had come to trial. At
  each booking I checked what the page drew against the saved diary: the week's hearings and free time, the
  meter, the sentence, and 558 margin notes in all. They all agreed, as did 250 rows of the register.
- Diaries made in the pages of 161787a, 257f283 and c05b14a. Each opened unchanged, and its steps were
  undone and stayed so after a reload.
- A new diary for each day of 2027 and 2028, each of which accepted the welcome's and the guide's booking.
- Six pairs of time zone and language, three of them within half an hour of midnight. Dark mode, a phone,
  reasons of 200 characters, and a day filled with 66 hearings of five minutes.
- Storage that's blocked, or cleared while the page is open, and coming back to the page after another
  tab had booked.
- Sorting and searching the register, picking names by key and by mouse, editing in mid-line, and a
  double click on Rise.
- I didn't try a screen reader, an input method or another browser.

To test an upgrade with a made-up clock, keep it moving forward across reloads. With one that restarted at
each load, the page couldn't save over a diary from 161787a or 257f283, and said so. With a true one it could.
