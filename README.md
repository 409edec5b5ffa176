# Next Hearing Diary

This is a diary for a court clerk in a busy calendar call. The judge says, "Back in three weeks, half
an hour," and she has seconds to name a date. She types `412 3w 30`, and the diary opens at the first
session that has room when both lawyers are free. Enter books the hearing, and sets out a sentence to
read to the room. Each case has an allowance of days in which to reach trial, and the diary keeps count.

It's a web page with no server, written in Stet, and it's saved in the browser. The county, its people
and its rules are made up.

## Your first call

Run `stet run --watch` in this folder, and open the address that it prints. A new diary has six cases
on today's call, each of which needs a date. The dates that you're offered depend on the day, but these
steps don't. If you've used the diary before, first press F1 and choose "Start a new diary".

1. Type `412 3w 30`, which asks for half an hour for case 412, in three weeks. The slip at the top
   offers a date, and the book's margin explains the sessions that were skipped. Press Enter to book it.
2. Press Space, which calls the next case, 415. Type `3w 30` and press Enter. That's refused, because
   the date is beyond the case's allowance. Your line is still there, so add the judge's reason,
   ` ! lab report late`, and press Enter again.
3. Press Space for 420, and type `2m 1h motion`. Press ↓ for the next session that suits, and then Enter.
4. Press Space for 433, and type `6w 15`. Press `=` to exclude this delay from the allowance, so that
   the case keeps its 34 days, and press Enter.
5. Press Ctrl+Z, which undoes that booking and gives its line back. Press Enter to book it again.
6. Press Space for 438, type `4w 45 plea`, and press Enter. Do the same for 441, with `3d 15`.
7. The call is now done. Press F4 and choose "Rise". The diary moves on to the next day that has a
   hearing, and shows that day's call.

## What's proved, and what's only tested

`stet prove` proves the claims below, and `stet test` runs the tests, a few of which need Chromium. A
proof holds for every diary that the code can make, and every call that doesn't panic. A "hearing to
come" is one after the diary's date. Today's are on the record, and those rules don't cover them.

**The diary never breaks the court's three main rules.** They're also checked whenever a saved diary is
read, and on whatever an undo puts back.

- No lawyer is due at a hearing to come while at another, engaged elsewhere or away. No two of a
  lawyer's engagements overlap, unless one is an absence.
- Every hearing to come lies inside a session that the court holds, no two overlap, and together they
  never exceed their session.
- A hearing to come that's beyond its case's allowance has an override, whose reason isn't blank.

**Each entry is proved to do just its own job.** One that the diary refuses changes nothing, and one
that's followed by an undo leaves the diary exactly as it was.

- A booking changes no other case and no engagement. A counted delay takes its calendar days from the
  allowance, and an excluded one takes none. No booking gives back a counted day that has passed, and
  nor does the rise after it.
- An absence vacates just that lawyer's hearings within it, and adds just its own minutes to the
  lawyer's engagements. A vacated case has all its unused days and no override, and the court can't rise
  until it has a date.
- A freeing takes just its own minutes out of that lawyer's engagements, and changes no case. The
  period that's read from an `away` or a `free` starts after today.
- A change of counsel replaces the case's lawyer on that side, and changes no other part of any case or
  engagement. The diary refuses it just when the case is unknown or has reached trial, or the lawyer
  has it already or is engaged during its next hearing.
- The court can rise just when no case needs a date and at least one has a date, and it rises to the
  first day on which a case is due. That keeps every engagement, and every case with its days left and
  its record. Each hearing, with its override, joins the record if its day has come, or else stays booked.

**The search is proved to skip no workable time.** A time is workable just when it's after today and, in each of
its minutes, the court is sitting and idle and both lawyers are free. The diary accepts any such time,
unless the case has reached trial or would be over its allowance with no override.

- The first offer is the earliest workable time, in steps of five minutes, that fits the line, from the
  day asked for until 366 days from today. A case that hasn't reached trial gets one if there is one.
- An offer after ↓ is workable and fits the line too, and the search for the next session skips none. The
  last day in time is the latest workable day that fits the line and the allowance, even if that's tomorrow.
- An offer has the right days left and purpose, and carries her ruling. It has an override only if it's
  late and she typed `!` and a reason with a letter or a digit. If all of a line can be read and it has
  an offer, the slip objects just when the diary would refuse that offer.

**Some of the page is proved too.** The first two of these rest on Stet's experimental model of a page,
and stop where the diary is sent to be saved.

- Enter sends the very hearing on offer to be saved, and changes no other case. Nothing is booked if
  the slip objects, and the page has no other way to book an entry.
- A refused entry of any kind keeps her typing, her ruling and the sessions that she stepped past. Enter
  clears the line only once a diary has been sent to be saved.
- There's a change to take back just while the line has new text. Taking one back gives the very line
  that it replaced, unless it only added a character at the end, and enough of them reach a clear line.
- The list behind each day has just that day's hearings, in order and with their overrides. The call's
  list begins with today's, and has every case that was vacated today. An absence's list has just the
  hearings that it would vacate.

**Everything else is only tested.** These are the places where the proofs stop.

- Tests cover a date's weekday, the days on which the court is shut, and whether a case is on trial today.
- They cover how a line is read, which days it means, and when an `away`, a `free` or a `counsel` is
  objected to. It's only tested that what such a line saves is what the slip showed.
- They cover what each key and button does. That includes that ↓ moves on by just one session, that
  typing goes back a word at a time, and that undoing and rising save their result.
- They cover all that the page draws, such as the slip, the sentence, the margin, the order of the call,
  the register and its search, and an override beside its date.
- They cover saving, a second tab, the warnings about the real date, the name that an engagement keeps
  after a freeing, and that a made-up engagement can't block an undo.
- Whole days of generated entries, undos and rises are compared with a plain model. The first call above
  is tested for each day of two years.

Three things have only been tried by hand: outlasting a real crash, the browser's own Undo command, and
the band under a long call in a browser that has no scroll-state queries.

## This court's rules

### Sessions, delays and trials

- The court has one courtroom, and sits 9:30–12:30 and 2:00–4:30 on weekdays, apart from holidays and
  Friday afternoons. A hearing, even a trial, fits in one session, from tomorrow to a year ahead.
- A delay runs from tomorrow through the day of the hearing, in calendar days. It counts unless it's
  excluded. Every line starts out counted, even one that moves an excluded hearing.
- A date that leaves no days is in time. One that leaves the case over needs a reason, even if the case
  was over already. A reason that isn't needed isn't noted.
- A case has one next hearing, and booking it again moves that. A hearing that's moved or vacated gives
  back the court's time and the days that haven't passed.
- Unless she types a purpose, a booking keeps that of the hearing that was moved or last vacated. Failing
  that, it's for trial if the case is on trial, and otherwise for a status conference.
- On its trial day a case is on trial, and may be booked like any other. It's then no longer on trial,
  its count goes on from where it stood, and the day's hearing stays on the record. If the court rises
  without giving it a date, it has reached trial, and takes no more.
- The diary keeps its own date. A new one starts on the first court day from today, and it moves on only
  when the court rises. That needs a date for every case that still awaits trial, including a vacated one.
- While the real local date is later than the diary's, a notice gives both, and the slip says if the day
  on offer has passed. Enter still books it, since she may be catching up the record. The page looks at
  the clock at each key or click, and hourly while it's left alone.

### Booking a hearing

A line has a case, an interval and a length, in that order. The other parts are optional. A date means
the next such day, so the diary's own date, or an earlier one, means next year's.

| Part | Examples |
|-|-|
| Case | `412`, or the first letters of a surname |
| Interval | `10d`, `3w`, `2w3d`, `2m` (months), or a date such as `feb12` |
| Length | `15`, `45m`, `1h`, `1h30`, in fives up to three hours |
| Purpose | `status`, `plea`, `bail`, `motion`, `trial` |
| Only on | `am`, `pm`, `mon` to `fri` |
| Override | `! the judge's reason`, at the end |

### Absences and freeings

`away pike mar8 mar12` notes that Mr. Pike is away, and `free pike mar10 pm` that he's free. Each takes a
surname or its first letters, and a first day. A last day may follow, and then `am` or `pm`. Any other
word is refused, even a `!`.

- Both days count from the diary's date, up to 366 days ahead, and both are included. A whole day is
  9:00–5:00, and `am` and `pm` divide each day at 1:00.
- On these lines the diary's own date means today, which is already on the record. So a period that
  starts today runs from tomorrow, as the slip and the sentence show, and one that ends today is refused
  with that cause. If the last day is before the first, the refusal gives both, with their years.
- An absence vacates exactly that lawyer's hearings within it, and their overrides go with them. The slip
  and the sentence name five, and count the rest. He's never booked while he's away, and the absence may
  overlap his other engagements, which stand.
- A vacated case is on today's call until the court rises, and takes none of today's time. Until it's
  booked, it's marked with the date that it last lost. A trial that was put off and then vacated doesn't
  go back on trial.
- A freeing takes just those times out of that lawyer's engagements, made up or typed. It moves no
  hearing and brings none back, and is refused if he has no engagement at any of those times.

### Changes of counsel

`counsel 412 quill` gives case 412 to Ms. Quill, in place of its lawyer on her side. The first letters of
her surname will do. Adeyemi, Brandt, Castillo and Dunmore prosecute, and the other six defend.

- From then on the slip, the register, searches and absences go by the new lawyer. The case keeps its
  next date or its need of one, its ruling, override and days, and any place on the call. No other case
  changes, and nor does any engagement.
- It's refused for an unknown case or lawyer, a missing or extra word, a lawyer who already has the case,
  or a case that has reached trial. A case that's on trial today may change counsel.
- It's also refused if the new lawyer is away or engaged during any of the case's next hearing, and the
  slip says where. She moves the hearing or frees the time first. A vacated hearing is no obstacle, and
  nor is today's, so a lawyer who takes over today's trial may be away today.

### The keys

| Key | What it does |
|-|-|
| Enter | It books or notes the line. The main button says "Note" on an `away`, a `free` or a `counsel`. |
| = or F8 | It counts this delay, or excludes it. While the line has a `!`, `=` is plain text, and the button shows F8. An `away`, a `free` or a `counsel` takes no ruling, so neither key does anything there. |
| ↓ and ↑ | They step through the workable sessions. From a late date, ↑ goes to the last day in time. |
| Space | On a clear line, it calls the next case. For a vacated one it fills in the whole line, as a click on the call does. Picking a case by name or from the register gives only its number. |
| Ctrl+Z or ⌘Z | It takes back new text, and then undoes entries, as the next section says. |
| Page Up, Page Down | They turn the book's pages. |
| Esc | It clears the line. |
| Tab, then ↓ and ↑ | They scroll a window that's too small for the page. Enter then does just what it does on the line, and never changes the ruling. |
| F1, F2, F4 | They open the guide, open the register of all the cases, and rise for the day. |

### Undo

- While the line has new text, Ctrl+Z takes back its last change, whether she typed it or the page wrote
  it. Typing goes back a word at a time. If the change dropped her ruling or the sessions that she had
  stepped past, as a click on another case does, those come back with it. There's no redo.
- From a clear line, Ctrl+Z undoes the last entry and puts its line back, which still counts as clear.
  Each booking, absence, freeing and change of counsel is one step, and undoing it leaves the diary
  exactly as it was, with every ruling and override.
- All of the day's entries can be undone, latest first and even after a reload, until the court rises.
  The Undo button undoes one too, and leaves any new text on the line.

### The book, the call and the register

- While an `away`, a `free` or a `counsel` is typed, and while its sentence shows, the book shows the
  named lawyer's engagements. It opens at the period's first day, or at the case's next hearing if it
  has one.
- A day's margin tells of every session that the court holds in which a shown lawyer is away or engaged,
  whatever else is in the way, and says nothing twice. The list of days skipped before the open week
  gives only why each was skipped.
- Vacated cases follow the others on the call, earliest lost date first. One that's already on the call
  keeps its place, even if it's booked and then vacated again.
- A long call scrolls by itself, and where it stands beside the book, it follows the case at hand. While
  any case lies below its lower edge, even in part, a band there says that there are more.
- In the register, a month and day such as `Mar 8` or `Mon Mar 8` finds just the rows that show that date,
  as their hearing's or in an override's reason. Any other search finds the rows that show all of its
  words, or words that contain them. Capitals don't matter.

## Limits

- The page has only been tried in Chromium, and Stet's pages are experimental.
- A saved diary outlasts a crash. If it can't be saved, as when the storage is full, the line still
  clears, but the page says so, and asks before it's closed.
- If the saved diary can't be read, or breaks a main rule, the page says so and starts a new one, or goes
  back to one that an earlier version left. It can't be got back from the page. Its text stays in the
  browser's local storage under `stet-account/:unsent/diary`, and the next save moves it to
  `stet-account/:unsent/diary.unread`. A diary from the page's first versions stays under `diary`.
- A diary from an older version of the page opens in this one, but the older page may not read this
  one's. It can't if there's anything to undo that it doesn't know, and one from before there were
  absences can't if there's an absence, or anything at all to undo.
- The diary is meant for one tab. If a second has changed it since she was shown it, booking, noting,
  undoing and rising do nothing but say so and show her the newer one. But of two saves within a few
  milliseconds, one may be lost. And ↓ counts steps, so if the second tab fills a session that she
  stepped past, her offer moves on by one.
- A reload, a rise or picking a case drops an unbooked line.
- The lawyers' made-up engagements cover a new diary's first 16 weeks. After that, a lawyer is only away
  if she has typed it.
- A case keeps no record of its earlier lawyers, once the court has risen.
- In a light high-contrast theme, the case at hand and the highlighted name are white on pale yellow.
- At 1280 by 800, the guide opens scrolled past its title.
- The band under a long call needs CSS's scroll-state queries to be exact. Without them it only shows in
  a wide window, and goes as the last case starts to come into view.

## The code

The code is in site/src. Start with `diary`, which has the court's rules and their claims.

- The other rules, which have no vars or views either, are `calendar`, `lawyers`, `cases`, `periods`,
  `vacating`, `search`, `margin`, `shorthand`, `objections`, `offer`, `notices`, `typing`, `listings`,
  `date_search` and `wording`. `cast` and `sample` make up the county.
- `promises`, `free_time`, `time_away` and `new_counsel` are only there for their claims.
- The state is in `saving`, `real_date` and `desk`. `drafting` edits the line, `open_week` chooses what
  the book shows, `recording` changes the saved diary, and `keys` has the keyboard. The views start at `app`.
- The rules' tests are beside them, and share `fixtures`. The page's are in `app.tests` and page_tests/,
  and share `clerk`. Each run of a test has 30 seconds, and the few that ask for more say why.

The page uses Stet's look, icons, dialog, toasts, combobox and data_table, and the key names, key caps and
help sheet of shortcuts. It leaves out three parts.

- The `Listener` of shortcuts gives plain keys to a text field, which is where the clerk always is.
- extra/undo keeps whole copies in memory. This undo is saved with the diary, and the line's own history
  has to keep a ruling that she made after the change.
- tooltips would only serve the thin bars for lawyers' engagements, which have a plain `title`. What they
  say is also written in the margin, since the clerk works without a mouse.
