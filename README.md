# Next Hearing Diary

A page for a court clerk in a busy calendar call. The judge says, "Back in three weeks, half an
hour." She types `412 3w 30`, and the diary opens at the first session that has room when both
lawyers are free, with margin notes on the days that it skipped. Enter books the hearing, sets out
a sentence to read to the room, and clears the line for the next case.

It's written in Stet, whose pages are experimental, and it has only been tried in Chromium. There's
no server: the diary is saved in the browser, where it outlasts a crash. If it can't be saved, the page
says so, and asks before it's closed. The county, its people and its rules are made up.

    stet run --watch    # serves the page, and prints its address
    stet test           # runs the tests, a few of which need Chromium
    stet prove          # proves the claims

## Using it

Type a case, an interval and a length, in that order. The rest is optional.

| Part | Examples |
|-|-|
| Case | `412`, or the first letters of a surname |
| Interval | `10d`, `3w`, `2w3d`, `2m` (months), or a date such as `feb12` |
| Length | `15`, `45m`, `1h`, `1h30`, in fives up to three hours |
| Purpose | `status` (the usual), `plea`, `bail`, `motion`, `trial` |
| Only on | `am`, `pm`, `mon` to `fri` |
| Override | `! the judge's reason`, at the end |

To say where a lawyer is, type `away` or `free`, a surname or its first letters, and a first day. A
last day may follow, and then `am` or `pm`. To change a case's lawyer, type `counsel`, the case's
number, and the new lawyer's surname or its first letters. On these lines the main button says "Note".

| Line | What it does |
|-|-|
| `away pike mar8 mar12` | Notes his absence, and vacates his hearings within it |
| `free pike mar10 pm` | Takes those times out of his engagements |
| `counsel 412 quill` | Gives the case to her, in place of its lawyer on that side |

| Key | What it does |
|-|-|
| Enter | Books the date on offer, or notes the absence, the freeing or the change of counsel |
| = or F8 | Counts this delay against the allowance, or excludes it. While the line has a `!`, `=` is plain text, and the button shows F8 |
| ↓ and ↑ | Step through the workable sessions. From a late date, ↑ goes to the last day in time |
| Space | On a clear line, calls the next case. For a vacated one it fills in the whole line, as a click on the call does |
| Ctrl+Z or ⌘Z | Takes back the last change to the line, whether she typed it or the page wrote it. From a clear line, it undoes the last booking, absence, freeing or change of counsel, and puts its line back, which still counts as clear |
| Page Up, Page Down, Esc | Turn the pages, and clear the line |
| Tab, then ↓ and ↑ | Scroll the page, in a window that's too small for it. Enter then does just what it does on the line, and never changes the ruling |
| F1, F2, F4 | Open the guide, list all the cases, and rise for the day |

Ctrl+Z takes back typing a word at a time. If the change dropped her ruling or the sessions that she had
stepped past, as a click on another case does, those come back with it. There's no redo.

In the list of all the cases, a month and day such as `Mar 8` or `Mon Mar 8` finds just the rows that show
that date, whether as their hearing's or in an override's reason. Any other search finds the rows that show
all of its words, or words that contain them. Capitals don't matter.

## This court's rules

- It has one courtroom, and sits 9:30–12:30 and 2:00–4:30 on weekdays, apart from holidays and
  Friday afternoons. A hearing, even a trial, fits in one session, from tomorrow to a year ahead.
- A delay runs from tomorrow through the day of the hearing, in calendar days. It counts unless
  it's excluded. Every line starts out counted, even one that moves an excluded hearing.
- A date that leaves no days is in time. One that leaves the case over needs a reason, even if the
  case was over already. A reason that isn't needed isn't noted.
- A case has one next hearing. Booking it again moves that, keeps its purpose unless another is
  typed, and gives back the days that haven't passed.
- On its trial day a case is on trial, and may be booked like any other, for trial unless another
  purpose is typed. It's then no longer on trial, its count goes on from where it stood, and the
  day's hearing stays on the record. If the court rises without giving it a date, it has reached
  trial, and takes no more.
- The diary keeps its own date. A new one starts on the first court day from today, and it moves on
  only when the court rises, which needs every case that still awaits trial to have a date. Until
  then all of the day's bookings, absences, freeings and changes of counsel can be undone, latest
  first, even after a reload.
- While the real local date is later than the diary's, a notice gives both, and the slip says if the
  day on offer has already passed. Enter still books it, since she may be catching up the record. An
  open page looks at the clock at each key or click, and hourly while it's left alone.

### Absences

- Both days of an `away` or a `free` count from the diary's date, up to 366 days ahead, and both are
  included. A whole day is 9:00–5:00, and `am` and `pm` divide each day at 1:00. Any other word is
  refused, even a `!`. The ruling on the delay doesn't apply, so its keys do nothing on such a line.
- On these lines the diary's own date means today, which is already on the record. So a period that
  starts today runs from tomorrow, as the slip and the sentence show, and one that ends today is refused,
  with that cause. An earlier date means next year's, and so does today's on a booking line.
- Whenever the last day is before the first, the refusal gives both as it read them, with their years.
- An absence vacates exactly that lawyer's hearings within it, and he's never booked while he's away.
  It may overlap his other engagements, which stand.
- A vacated hearing gives back the court's time and the days that haven't passed. Its override goes
  with it.
- A vacated case is on today's call until the court rises, and takes none of today's time. Such cases
  follow the others, earliest lost date first. One that's already on the call keeps its place, even if
  it's reset and then vacated again.
- The court never rises while a vacated case has no date. That includes a trial that was put off,
  which doesn't go back on trial.
- Until it's booked, a vacated case is marked with the date that it last lost, and a line with no
  purpose keeps that hearing's. Picking it by name or from the register gives only its number, so
  that she can type on.
- A freeing takes just those times out of that lawyer's engagements, made up or typed. It moves no
  hearing and brings none back, and is refused if he has no engagement at any of those times.
- Undoing an absence or a freeing leaves the diary exactly as it was, with every ruling and override.
- While such a line is typed, and while its sentence shows, the book opens at its first day and shows
  that lawyer's engagements. The slip and the sentence name five hearings, and count the rest.
- A day's margin tells of every session that the court holds in which a shown lawyer is away or engaged,
  whatever else is in the way, and says nothing twice. The list of days skipped before the open week gives
  only why each was skipped.
- A long call scrolls by itself. Where it stands beside the book, it follows the case at hand.
  While any case lies below its lower edge, even in part, a band there says that there are more.

### Changes of counsel

- Adeyemi, Brandt, Castillo and Dunmore prosecute, and the other six defend. The named lawyer replaces
  the case's lawyer on that side. From then on the slip, the register, searches and absences go by the
  new one.
- The case keeps its next date, ruling, override and days, and any place on the call. One that needed a
  date still needs one. No other case changes, and nor does any lawyer's engagement.
- It's refused for an unknown case or lawyer, a missing or extra word, a lawyer who already has the
  case, or a case that has reached trial. A case that's on trial today may change counsel.
- It's also refused if the new lawyer is away or engaged during any of the case's next hearing, and the
  slip says where. She moves the hearing or frees the time first. A hearing that was vacated is no
  obstacle, and nor is today's, which is on the record.
- The ruling on the delay doesn't apply, so its keys do nothing on such a line.
- It's one step of undo, which leaves the diary exactly as it was.
- While such a line is typed, and while its sentence shows, the book shows the new lawyer's engagements,
  and opens at the case's next hearing if it has one.

## Limits

- A reload, a rise or picking a case drops an unbooked line.
- The lawyers' made-up engagements cover a new diary's first 16 weeks. After that, a lawyer is only
  away if she has typed it.
- The diary is meant for one tab. If a second has changed it since she was shown it, booking, noting,
  undoing and rising do nothing but say so and show her the newer one. But of two saves within a few
  milliseconds, one may be lost. And ↓ counts steps, so if the second tab fills a session that she
  stepped past, her offer moves on by one.
- Diaries from before there were absences still open. But that older page can't read one that has an
  absence, or anything to undo, from this one. Those from before changes of counsel open too, and that
  page can't read one with such a change still to undo.
- A case keeps no record of its earlier lawyers, once the court has risen.
- The band for more cases needs CSS's scroll-state queries to be exact. Without them it only shows in a
  wide window, and goes as the last case starts to come into view.

## What's proved

These hold for every diary that the code can make, and for every call that doesn't panic. The claims
are in the named files of site/src. A "hearing to come" is one after the diary's date. Today's are on
the record, and the rules for hearings to come don't cover them. So a lawyer who takes over a case
that's on trial today may be away today.

**The diary** (`diary`, `promises`, `cases`)

- No lawyer is due at a hearing to come while at another, engaged elsewhere or away. No two of a
  lawyer's engagements overlap, unless one is an absence.
- Every hearing to come lies inside a session that the court holds, no two overlap, and together
  they never exceed their session.
- A hearing to come that's beyond its case's allowance has an override, whose reason isn't blank.
- A counted delay takes its calendar days from the allowance, and an excluded one takes none.
- A booking changes no other case and no engagement, and a refused one changes nothing.
- A booking followed by an undo leaves the diary exactly as it was.
- No booking gives back a counted day that has already passed, even if it puts off a trial, and nor
  does the rise after it. The case is left with its unused days, less the new delay if that counts.
- The court can rise just when no case needs a date, and at least one has a date. A case without one
  needs one, unless its last hearing was its trial and it has had nothing vacated today. The court
  rises to the first day on which a case is due.
- Rising keeps every engagement, and every case with its days left. Each hearing, with its override,
  goes on the record if its day has come and otherwise stays booked. Nothing leaves the record.

**Absences and freeings** (`time_away`, `diary`, `notices`)

- The period that's read from an `away` or a `free` starts after today. Which days it means is only tested.
- An absence vacates just that lawyer's hearings within it, and changes nothing else about any case.
  It adds just its own minutes to those in which he's engaged, and keeps every engagement.
- While a vacated case has no date, the court can't rise. The case isn't on trial and hasn't reached
  trial, has all the days that it hasn't used, and has no override to show.
- A freeing takes just its own minutes from those in which that lawyer is engaged, and changes no
  case. A refused one changes nothing.
- An absence or a freeing followed by an undo leaves the diary exactly as it was.

**Changes of counsel** (`new_counsel`)

- A change of counsel replaces the case's lawyer on the new one's side, and changes nothing else about
  the case, no other case and no engagement. A refused one changes nothing.
- The diary refuses one just when the case is unknown or has reached trial, or the lawyer has it already
  or is engaged in some minute of its next hearing.
- A change of counsel followed by an undo leaves the diary exactly as it was.

**Finding a date** (`free_time`, `search`, `offer`, `shorthand`)

- A time is workable just when it's after today and, in each of its minutes, the court is sitting,
  no other case is being heard, and neither lawyer is engaged or away. The diary accepts any such time,
  unless the case has reached trial, or would be over its allowance with no override.
- The first offer is the earliest workable time, in steps of five minutes, that fits the line, from
  the day asked for until 366 days from today. A case that hasn't reached trial gets one if there is one.
- An offer after ↓ is workable too, and fits the line. The search for the next such session skips none.
  It's only tested that each press moves on by just one.
- The last day in time is the latest workable day that fits the line and the allowance, even if that's
  tomorrow. It's found if there is one.
- An offer has the right days left and purpose, and carries her ruling on the delay. It has an
  override only if it's late and she typed `!`, and then its reason has a letter or a digit.
- If all of a line can be read and it has an offer, the slip objects just when the diary would refuse
  that offer.

**The line** (`typing`)

- There's a change to take back just while there's new text on the line. Taking one back always changes
  the line, and enough of them reach a clear line.
- Taking back a change that left new text gives the very line that it replaced, unless it only added a
  character at the end. That those go a word at a time is only tested.

**The page** (`desk`, `app`, `listings`)

The next three rules rest on Stet's model of a page, which is experimental. They stop where the diary
is sent to be saved, and don't prove that the browser keeps it. If the browser's storage is full, the
line still clears, and the page warns her.

- Booking sends the very hearing on offer to be saved: its case, time, length, purpose, ruling and
  override. No other case changes. Nothing is booked if the slip objects, and the page has no other
  way to book an entry.
- A refused entry keeps her typing, her ruling on the delay and how many sessions she stepped past,
  even if it's refused because another tab changed the diary. Booking clears the line only once the
  diary has accepted the hearing.
- An `away`, a `free` or a `counsel` keeps her typing if the slip objects, and clears only once a diary
  has been sent to be saved. It's only tested that what's sent is the change that the slip showed.
- The list that a day is drawn from has all of that day's hearings and no others, in order, each
  with its override. The call's list begins with today's, and has every case that was vacated today.
- The slip's list for an absence has just the hearings that it would vacate.

## What's checked as it runs

A saved diary is checked against the first three rules above each time that it's read. If it breaks
one, the page says so and starts a new one, or goes back to one that an earlier version left. An undo
checks that what it puts back keeps those rules.

## What's only tested

The proofs stop at these, which are tested:

- A date's weekday, and which days and afternoons the court is shut. The sessions are compared with
  the holidays' rules for 28 years.
- How the shorthand is read, including which day an interval means, and the words of a reason.
- Whether a case is on trial today, which is what makes trial its usual purpose.
- That typing a reason never changes the ruling, for each printable ASCII character.
- That Enter does the same after scrolling as on the line, for each kind of line and either ruling.
- That Ctrl+Z takes a change back while there's new text, and otherwise undoes an entry, after any two
  ways of writing on the line. Also which ruling it leaves, and that redo brings nothing in.
- That ↑ rewrites the line for the last day in time.
- That the keys, the buttons and the field are wired to the desk, and that the slip shows the offer.
  After generated runs of keys, a test compares the slip with the booking that's really saved.
- That the page draws what's proved. So it's tests that find an override beside its date in the diary,
  the call, the register and the sentence, for counted and excluded delays, and after its day.
- That undoing or rising on the page saves its result, and that an undo puts the line back, even after
  a reload. What's proved of undoing and rising is the diary's part.
- That a made-up engagement that's added later can't block an undo.
- How an `away`, a `free` or a `counsel` is read, and when it's objected to.
- That a case keeps its place on the call when it changes counsel.
- The order of the vacated cases on the call and in the sentence, and the line that resets one.
- That what's left of an engagement after a freeing keeps its name, such as "arguing an appeal".
- That a day's margin gives each engagement of its lawyers once, after generated absences and freeings.
- The register's search, which is compared with the words that each kind of row draws.
- Whole days of bookings, absences, freeings, changes of counsel, undos and rises, which are compared
  with a plain model and read back from JSON at each step.

So is everything else: the margin notes, the sentence, saving, two tabs at once, asking before the
court rises, the warnings about the real date, the band for more cases, and the figures and bars.
Outlasting a real crash has only been tried by hand, and so have the band without scroll-state queries
and the browser's own Undo command, which takes back a change to the line as Ctrl+Z does.

## The code

In site/src, the rules have no vars or views: `calendar`, `lawyers`, `cases`, `periods`, `diary`,
`search`, `margin`, `shorthand`, `offer`, `notices`, `typing`, `listings`, `date_search` and `wording`.
`promises`, `free_time`, `time_away` and `new_counsel` are only there for their claims. `cast` and `sample`
make up the county, `saving`, `real_date` and `desk` have the state, and `keys` has the keyboard.
The views start at `app`.

It uses Stet's look, icons, dialog, toasts, combobox and data_table, and the key names, key caps
and help sheet of shortcuts. It leaves out three parts:

- The `Listener` of shortcuts gives plain keys to a text field, which is where the clerk always is.
- extra/undo keeps whole copies in memory. This undo is saved with the diary, and is proved. The line's
  own history is proved too, and has to keep a ruling that she made after the change.
- tooltips would only serve the thin bars for lawyers' absences, which have a plain `title`. What
  they say is also written in the margin, since the clerk works without a mouse.
