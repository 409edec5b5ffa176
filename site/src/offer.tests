import ./calendar { closure }
import ./fixtures { diary_on, engage, jan, small_diary, span }
import ./lawyers { Lawyer }

fn ask(line: Str, is_counted: Bool = true, passes: Size = 0) -> Answer {
  answer(small_diary(), Draft { line, is_counted, passes })
}

test "the answer grows with the line" {
  expect ask("412").number == 412 and ask("412").asked_for is none
  expect ask("412 3w").asked_for == jan(29) and ask("412 3w").offer is none
  expect ask("412 3w 30").offer?.hearing == Hearing { span: span(jan(29), 930, 1000) }
  expect ask("412 3w 30").objection is none
}

test "days are counted to the date that's offered, and not the one that was asked for" {
  expect ask("412 8d 30").offer?.days_left == 49
  expect ask("412 8d 30", passes: 2).offer?.days_left == 48
  expect ask("412 8d 30", is_counted: false).offer?.days_left == 60
}

test "the diary's last day is 366 days ahead" {
  diary = diary_on(jan(4))
  expect answer(diary, Draft { line: "412 366d 30" }).offer?.hearing.span.day == jan(4) + 366
  expect answer(diary, Draft { line: "412 367d 30" }).objection
    == "The diary only runs a year ahead."
}

test "each line that can't be booked says why" {
  (line, objection) = each(
    ("", "Type a case number first."),
    ("41", "A case number has three digits."),
    ("999 soon", "There is no case 999."),
    ("hartley", "Start with a case number"),
    ("412", "Back when?"),
    ("412 3", "“3” isn’t an interval."),
    ("412 feb30 30", "There is no such date"),
    ("412 30m 3w", "The diary only runs a year ahead."),
    ("412 3w", "For how long?"),
    ("412 3w 4h", "“4h” isn’t a length."),
    ("412 3w 30 soon", "“soon” isn’t in the shorthand."),
    ("412 3w 30 am pm", "“pm” clashes"),
    ("412 3w 3h pm", "No session in the coming year"),
    ("412 3w 30 sat", "No session in the coming year"),
    ("415 13d 30", "That is 1 day beyond the allowance."),
    ("415 3w 30 !", "That is 9 days beyond the allowance."),
  )
  expect ask(line).objection is some(text) and text.starts_with(objection)
}

test "a late date comes with the last one that's in time" {
  expect ask("415 3w 30").offer?.last_day_in_time == jan(20)
  expect ask("415 3w 30 mon").offer?.last_day_in_time == jan(11)
  expect ask("415 12d 30").offer?.last_day_in_time is none
}

test "a case that's already over needs an override for any date, even an excluded one" {
  var diary = small_diary()
  expect diary.file(500, Case { ..diary.cases[412], used: 92 })
  reply = answer(diary, Draft { line: "500 3w 30", is_counted: false })
  expect reply.objection is some(text) and text.starts_with("That is 2 days beyond the allowance.")
  expect reply.offer is some(made) and made.last_day_in_time is none
}

test "an override is only noted where it's needed" {
  expect ask("415 3w 30 ! witness abroad").offer?.hearing.override == "witness abroad"
  expect ask("415 12d 30 ! witness abroad").offer?.hearing.override is none
}

test "a trial that's moved is still a trial" {
  var diary = small_diary()
  diary.book(412, Hearing { span: span(jan(11), 930, 1230), purpose: :trial }, Draft {})
  expect answer(diary, Draft { line: "412 3w 3h" }).offer?.hearing.purpose == :trial
  expect answer(diary, Draft { line: "412 3w 15 status" }).offer?.hearing.purpose == :status
}

test is_same_search {
  "412 3w 30", "412 3w 30 plea ! agreed" => true
  "412 3w 30", "420 3w 30"               => false
  "412 3w 30", "412 4w 30"               => false
  "412 3w 30", "412 3w 45"               => false
  "412 3w 30", "412 3w 30 pm"            => false
  "412 3w 30", "412 3w 30 tue"           => false
}

test "each pass moves the offer on by one workable session" {
  offered =
    [0, 1, 2, 3, 4].filter_map(passes => ask("412 jan14 30", passes: passes).offer?.hearing.span)
  expect offered == [
    span(jan(14), 930, 1000),
    span(jan(14), 1400, 1430),
    span(jan(15), 930, 1000),
    span(jan(19), 930, 1000),
    span(jan(19), 1400, 1430),
  ]
}

type Few = Int where 1 <= it <= 6
type Which = Int where 0 <= it <= 3

type Step =
  | adjourn(which: Which, days: Few, half_hours: Few, is_counted: Bool, is_overridden: Bool)
  | engage(lawyer: Lawyer, days: Few, hours: Few)
  | undo
  | rise

const numbers: List<CaseNumber> = [412, 415, 420, 433]

// A slow model of the search, which asks about one minute at a time.
fn is_minute_free(diary: Diary, number: CaseNumber, day: Day, minute: Int) -> Bool {
  is_sitting = (570 <= minute < 750 and closure(day, :morning) is none)
    or (840 <= minute < 990 and closure(day, :afternoon) is none)
  lawyers = [diary.cases[number].prosecutor, diary.cases[number].defender]
  is_sitting
    and not diary.engagements.any(
      engagement => lawyers.has(engagement.lawyer) and engagement.span.covers(day, minute)
    )
    and not diary.cases.any(
      (other, case) => other != number and case.next?.span.covers(day, minute) == true
    )
}

fn slow_search(diary: Diary, number: CaseNumber, first: Day, length: Int) -> Span? {
  for day in first..first + 30 {
    var run = 0
    for minute in 9 * 60..17 * 60 {
      run = if is_minute_free(diary, number, day, minute) { run + 1 } else { 0 }
      if run == length {
        return Span { day, start: minute + 1 - length, end: minute + 1 }
      }
    }
  }

  none
}

test "over many sittings, each offer is the model's, is explained, and books unless it's objected to" (
  steps: List<Step>,
) {
  var diary = small_diary()
  for step in steps {
    match step {
      :adjourn(which, days, half_hours, is_counted, is_overridden) => {
        line =
          "{numbers[which]} {days}d {half_hours * 30} {if is_overridden { "! agreed" } else { "" }}"
        reply = answer(diary, Draft { line, is_counted })
        made = reply.offer else panic("nothing was offered")
        expect made.hearing.span
          == slow_search(diary, made.number, diary.today + days, half_hours * 30)
        for skipped in diary.today + days..made.hearing.span.day {
          expect made.notes.any(note => note.day == skipped)
        }

        expect made.notes.all(
          note => note.remark != :passed_over and not note.remark.text().is_empty()
        )
        expect (reply.objection is none) == (diary.refusal(made.number, made.hearing) is none)
        if reply.objection is none { diary.book(made.number, made.hearing, Draft {}) }
      }
      :engage(lawyer, days, hours) => {
        _ = engage(edit diary, lawyer, span(diary.today + days, 1000, 1000 + hours * 100))
      }
      :undo => {
        had_orders = not diary.orders.is_empty()
        expect (diary.undo() is not none) == had_orders
      }
      :rise => _ = diary.rise()
    }
  }
}
