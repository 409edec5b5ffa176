# Next Hearing Diary

A page for a court clerk in a busy calendar call. The judge says, "Back in three weeks, half an
hour." She types `412 3w 30`, and the diary opens at the first session that has room when both
lawyers are free, with margin notes on the days that it skipped. Enter books the hearing, sets out
a sentence to read to the room, and clears the line for the next case.

It's written in Stet, whose pages are experimental, and it has only been tried in Chromium. There's
no server: the diary is saved in the browser. The county, its people and its rules are made up.

    stet run --watch    # serves the page, and prints its address
    stet test           # runs the tests, a few of which need Chromium
    stet prove          # proves the claims

## Using it

Type a case, an interval and a length, in that order. The rest is optional.

| Part | Examples |
|-|-|
| Case | `412`, or the first letters of a surname |
| Interval | `10d`, `3w`, `2w3d`, `2m` (months), or a date such as `feb12` |
| Length | `15`, `45m`, `1h`, `1h30`, in fives up to three hours |
| Purpose | `status` (the usual), `plea`, `bail`, `motion`, `trial` |
| Only on | `am`, `pm`, `mon` to `fri` |
| Override | `! the judge's reason`, at the end |

| Key | What it does |
|-|-|
| Enter | Books the date on offer |
| = | Counts this delay against the allowance, or excludes it |
| ↓ and ↑ | Step through the workable sessions. From a late date, ↑ goes to the last day in time |
| Space | On a clear line, calls the next case |
| Ctrl+Z or ⌘Z | Undoes the last booking and puts its line back, unless you've typed something new |
| Page Up, Page Down, Esc | Turn the pages, and clear the line |
| F1, F2, F4 | Open the guide, list all the cases, and rise for the day |

## This court's rules

- It has one courtroom, and sits 9:30–12:30 and 2:00–4:30 on weekdays, apart from holidays and
  Friday afternoons. A hearing, even a trial, fits in one session, from tomorrow to a year ahead.
- A delay runs from tomorrow through the day of the hearing, in calendar days. It counts unless
  it's excluded. Every line starts out counted, even one that moves an excluded hearing.
- A date that leaves no days is in time. One that leaves the case over needs a reason, even if the
  case was over already. A reason that isn't needed isn't noted.
- A case has one next hearing. Booking it again moves that, keeps its purpose unless another is
  typed, and gives back the days that haven't passed. Once its trial day comes, it takes no more dates.
- The diary keeps its own date. A new one starts on the first court day from today, and it moves on
  only when the court rises, which needs every case to have a date. Until then all of the day's
  bookings can be undone, latest first, even after a reload.

## What's proved

These hold for every diary that the code can make. A saved one is checked against the first three
as it's read. The claims are in `diary`, `promises`, `cases` and `search`, in site/src.

- No lawyer is in two places in any minute, among the hearings to come and their engagements elsewhere.
- Every hearing to come lies inside a session that the court holds, no two overlap, and together
  they never exceed their session. Which sessions the court holds is only tested.
- A hearing to come that's beyond its case's allowance has an override, whose reason isn't blank.
- A counted delay takes its calendar days from the allowance, an excluded one takes none, and
  rising changes no case's days left.
- A booking changes no other case, and a refused one changes nothing.
- A booking followed by an undo leaves the diary exactly as it was.
- In the days that it's given, the search finds the earliest time, in steps of five minutes, that
  fits the request and that the diary counts as workable, and finds none only if there is none. That
  the diary counts every free time as workable is only tested, against a slow model.

## What's only tested

Everything else: reading the shorthand, which days are searched, stepping between sessions, the
margin notes, the sentence, that a refusal keeps the typing, that an override stays on the page
after its day, the keys, saving, two tabs at once, and the figures and bars that the page draws.
Browsers don't lock their storage, so if two tabs save in the same instant, one booking may be lost.

## The code

In site/src, the rules have no vars or views: `calendar`, `lawyers`, `cases`, `diary`, `search`,
`margin`, `shorthand`, `offer`, `listings` and `wording`. `cast` and `sample` make up the county,
`desk` has the state, and `keys` has the keyboard. The views start at `app`.

It uses Stet's look, icons, dialog, toasts, combobox and data_table, and the key names, key caps
and help sheet of shortcuts. It leaves out three parts:

- The `Listener` of shortcuts gives plain keys to a text field, which is where the clerk always is.
- extra/undo keeps whole copies in memory. This undo is saved with the diary, and is proved.
- tooltips would only serve the thin bars for lawyers' absences, which have a plain `title`. What
  the clerk needs from them is written in the margin, since she works without a mouse.
