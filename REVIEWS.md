# Reviews

## 2027-01-08, of eab973b

I found three small bugs. None loses data, books a wrong date or miscounts an allowance. Each input
below starts from a new diary on Monday, March 1, 2027, in Chromium.

### Bugs

1. **An absence that starts today is refused with a false cause.** Counsel is away for this week, so
   she enters `away pike mar1 mar5`.
   - Right: note the days that are left, which vacates Sutton on March 3, or else refuse it because
     the first day must be after today. A refusal has to give its cause, and March 5 isn't before
     March 1. Neither README.md nor the guide says that today's date means next year's.
   - Seen: "Not noted. The last day is before the first." The slip shows neither day, so nothing tells
     her what to change. `free pike mar1 mar5` and `away pike feb26 mar5` say the same.
2. **The margin gives one absence twice.** Enter `away pike mar24 am`, `away pike mar24` and
   `free pike mar24 pm`, and type `412 3w 30`.
   - Right: "Morning: Mr. Pike away" on March 24, as when the absence is noted twice with no freeing.
   - Seen: "Morning: Mr. Pike away; Mr. Pike away". On a clear line, "Mr. Pike away 9:00–1:00" is
     there twice.
3. **The guide opens past its own top.** Press F1 in a window of 1280 by 800.
   - Right: it opens at its title and its Close button, as the register does.
   - Seen: it's scrolled down by 70 pixels, and both are out of view. Esc still closes it.

### For the owner to decide

These look deliberate, and I saw each one.

- **Today's date means next year's.** `away pike mar1 pm` is noted for March 1, 2028, and only the year
  on the slip and in the sentence shows it. An absence for today can't be noted at all.
- **A lawyer who is away can take over today's trial.** Enter `away quill mar2`, finish the call and rise.
  `counsel 144 quill` then gives her Rhodes, who is on trial that day, with no warning.
- **A busy lawyer can't take a case over,** which is README.md's open question. After `412 3w 30`, two
  of the eight other lawyers are refused. The slip says to move the hearing, but that search still goes
  by the old lawyer.
- **Space drops an exclusion, but only for a vacated case.** `=` and then Space gives "Delay excluded"
  for an ordinary case, and "Delay counts" for a vacated one. Resetting a hearing that was excluded
  counts the new delay too, unless she presses `=` afterward.
- **Two tabs can lose a booking without a word.** With Enter pressed in both at once, both lines cleared
  and one booking was gone, in five tries of five. And an open offer follows the other tab's bookings:
  `415 3w 30 ! x` went from 11 days over to 18, and the next Enter booked that.
- **With the storage full, the slip still says "Booked" or "Noted",** and the line clears. Only a toast
  says that it couldn't be saved.
- **An unreadable diary can't be got back from the page.** I cut one short, and also opened one that had
  a change of counsel to undo in the page of c05b14a. Both warn, and start a new diary. The next booking
  ends the warning, and the old text is then only under the storage key `diary.unread`.

### What I tried

- 2,700 random bookings, absences, freeings, changes of counsel, undos, rises and reloads in the served
  page, from three starting dates, across a new year and a leap day. Each offer and each saved diary
  matched a separate model that I wrote for the review.
- Some 40 odd lines, names in place of numbers, markup in a reason, other keyboard layouts, and typing
  faster than the page draws.
- Killing the browser 0 to 20 seconds after an entry, some 30 times, which lost nothing.
- The band for more cases, at nine window sizes and four pixel ratios, where it was always right. I
  didn't try it without scroll-state queries.
- All ten lawyers away for a year, and ↓ through a year of sessions. No search, undo or reload that I
  timed took a second.
