// The clerk's desk: her line, the week that lies open, and what she can do to the diary.
import widgets/dialog
import widgets/toasts
import ./calendar { Day, monday_of }
import ./cases { Case, CaseNumber }
import ./cast
import ./diary { Diary, Draft }
import ./lawyers { Lawyer }
import ./listings
import ./notices { Notice }
import ./offer { Answer }
import ./saving
import ./shorthand
import ./typing { Typing }
import ./wording

pub live diary = saving.diary
pub live call = listings.call(@diary)
pub live waiting = @call.filter(listing => listing.case.awaits_date())

var typed = Typing()
pub live draft = @typed.draft
pub live has_new_typing = @typed.has_new_text()

// A reason may have an =, so that isn't the ruling's key once the line has the mark for one.
pub live is_equals_text = @draft.line.has('!')

// Whether Enter has been refused for the draft as it stands.
pub var was_refused = false

pub live answer = offer.answer(@diary, @draft)
pub live notice = notices.read(@diary, @draft.line)
pub live case = if @answer.number is some(number) { @diary.cases.get(number) } else { none }
pub live notes = @answer.offer?.notes else []
pub live last_change = @diary.orders.last()?.change
pub live last_order = listings.last_ordered(@diary)

// The book shows the engagements of the lawyers whom the slip is about.
pub live shown_lawyers: List<Lawyer> = if @case is some(case) {
  [case.prosecutor, case.defender]
} else {
  named = if @draft.line.is_blank() { @last_change?.lawyer() } else { @notice?.lawyer }
  if named is some(lawyer) { [lawyer] } else { [] }
}

pub live prosecutor = @shown_lawyers.first_where(lawyer => cast.prosecutors.has(lawyer))
pub live defender = @shown_lawyers.first_where(lawyer => cast.defenders.has(lawyer))

// The diary follows the line, until the clerk turns its pages by hand.
var turned_to: Day? = none

live taken_over = if @last_change is some(:counsel(number, _, _)) {
  @diary.cases.get(number)
} else {
  none
}

live followed_day = @answer.offer?.hearing.span.day
  else @answer.asked_for
  else @notice?.first
  else @last_order?.hearing.span.day
  else @last_change?.period()?.first
  else @taken_over?.next?.span.day

pub live monday = @turned_to else monday_of(@followed_day else @diary.today)

fn follow_draft() {
  @was_refused = false
  @turned_to = none
}

fn set_draft(take next: Draft, after_caret: Str = "") {
  @typed.set(next, after_caret)
  follow_draft()
}

fn draft_with(line: Str) -> Draft {
  // A ruling on one case's delay mustn't carry over to another case, and a notice has none.
  leaves_case = @answer.number is some(number) and shorthand.read(line).number != number
  passes = if offer.is_same_search(line, @draft.line) { @draft.passes } else { 0 }
  is_notice = notices.read(@diary, line) is not none
  Draft { line, is_counted: @draft.is_counted or leaves_case or is_notice, passes }
}

pub fn type_line(line: Str, after_caret: Str = "") { set_draft(draft_with(line), after_caret) }

// Takes back the last change to the line, whether she made it or the page did.
pub fn take_back() {
  earlier = @typed.earlier_line() else return
  before_caret = @typed.take_back(draft_with(earlier))
  follow_draft()
  Window.focus("line")
  Window.place_caret("line", before_caret)
}

pub fn pick_case(number: CaseNumber) {
  type_line("{number} ")
  Window.focus("line")
}

// A vacated case comes with its whole line, so that Enter alone resets it.
pub fn call_case(number: CaseNumber) {
  lost = @diary.cases.get(number)?.vacated() else return pick_case(number)
  set_draft(Draft { line: shorthand.line_for(number, lost, @diary.today) })
  Window.focus("line")
}

pub fn call_next_case() {
  if @waiting.first()?.number is some(number) { call_case(number) }
}

pub fn clear() { set_draft(Draft {}) }

pub fn offer_later() {
  later = Draft { ..@draft, passes: @draft.passes + 1 }
  if offer.answer(@diary, later).offer is not none { set_draft(later) }
}

pub fn offer_earlier() {
  if @draft.passes > 0 {
    set_draft(Draft { ..@draft, passes: @draft.passes - 1 })
  } else if @answer.offer?.last_day_in_time is some(day) {
    type_line(shorthand.with_day(@draft.line, day))
  }
}

pub fn toggle_counting() {
  if @notice is not none { return }
  set_draft(Draft { ..@draft, is_counted: not @draft.is_counted })
}

// Whether the only change to the cases is that one has the hearing on offer, with no objection.
spec fn has_offer_booked(changed: Diary, shown: Diary, answer: Answer) -> Bool {
  made = answer.offer else return false
  was = shown.cases.get(made.number) else return false
  are_others_kept = every number, other in shown.cases {
    number == made.number or changed.cases.get(number) == other
  }

  answer.objection is none
    and changed.cases.get(made.number) == Case { ..was, next: made.hearing }
    and are_others_kept
}

// Every booking is saved here, so none can differ from the answer that the slip is drawn from.
fn save_booking(booked: Diary) -> Bool {
  proved require has_offer_booked(booked, @diary, @answer)
  claim any saving.save(shown, changed) returned is_saved {
    identical(shown, old @diary) and identical(changed, booked) and is_saved == result
  }

  saving.save(copy @diary, booked)
}

pub fn submit() {
  if @notice is some(notice) { note(copy notice) } else { book() }
}

// Books the hearing that's on offer.
pub fn book() {
  // A refused entry keeps her typing, her ruling on the delay and her count of steps.
  claim if @was_refused { @typed.draft == old @typed.draft }
  claim if old @answer.objection is not none { @typed.draft == old @typed.draft }
  claim @typed.draft == old @typed.draft
    or (Diary.book returned _ and saving.save returned true and @typed.draft == Draft {})

  // A line with no objection is booked as it was offered when she pressed Enter.
  claim if old @answer.objection is none and not (old @typed.draft).line.is_blank() {
    any save_booking(changed) returned _ { has_offer_booked(changed, old @diary, old @answer) }
  }

  if @typed.draft.line.is_blank() { return }
  if @answer.objection is not none {
    @was_refused = true
    return
  }

  offered = copy (@answer.offer else panic("a line that has no objection has an offer"))
  entered = copy @typed.draft
  var booked = copy @diary
  booked.book(offered.number, offered.hearing, entered) catch _ {
    panic("the diary accepts an offer that has no objection")
  }

  if not save_booking(booked) {
    // The same line now has an offer from the newer diary, so the pages turn to that.
    set_draft(entered)
    @was_refused = true
    return
  }

  set_draft(Draft {})
}

// Notes that a lawyer is away, or free, or is taking a case over.
fn note(notice: Notice) {
  claim @typed.draft == old @typed.draft or (saving.save returned true and not @was_refused)
  claim if notice.objection is not none { @was_refused and @typed.draft == old @typed.draft }

  if notice.objection is not none {
    @was_refused = true
    return
  }

  entered = copy @typed.draft
  var noted = copy @diary
  match notice {
    Notice { kind: :away, period: some(period), .. } => noted.note_absence(period, entered)
    Notice { kind: :free, period: some(period), .. } => {
      if not noted.free(period, entered) { panic("an idle freeing has an objection") }
    }
    Notice { kind: :counsel, number: some(number), lawyer: some(lawyer), .. } => {
      if not noted.change_counsel(number, lawyer, entered) { panic("a refusal has an objection") }
    }
    else => panic("a notice that has no objection is complete")
  }

  is_saved = saving.save(copy @diary, noted)
  set_draft(if is_saved { Draft {} } else { entered })
  @was_refused = not is_saved
}

pub fn undo() {
  var undone = copy @diary
  order = undone.undo() else return
  if not saving.save(copy @diary, undone) {
    toasts.show("Not undone. The diary has just changed. Check the last booking, and try again.")
    return
  }

  toasts.show(match order.change {
    :booking(number, _) => wording.undone(undone.cases[number], undone.today)
    :absence(period, vacated, _) => wording.absence_undone(period, vacated.size)
    :freeing(period, _) => "Undone. {period.lawyer.title}’s engagements are as they were."
    :counsel(number, _, outgoing) =>
      "Undone. {outgoing.title} has {undone.cases[number].title()} again."
  })

  if @has_new_typing { return }
  @typed = typing.returned(order.draft)
  follow_draft()
}

pub fn turn_to(day: Day) {
  if day <= offer.last_open_day(@diary) { @turned_to = monday_of(day) }
}

pub action rise() {
  skip if running

  shown = copy @diary
  var risen = copy shown
  if not risen.rise() { return }
  next = wording.long_date(risen.today, shown.today)
  detail = "The diary moves on to {next}, and today’s bookings can no longer be undone."
  if await dialog.confirm("Rise for the day?", detail: detail, accept: "Rise") {
    if saving.save(shown, risen) {
      clear()
    } else {
      toasts.show("The diary has just changed. Check its date and the call before you rise.")
    }
  }

  Window.focus("line")
}

pub action start_afresh() {
  skip if running

  detail = "Every booking in this one will be lost."
  if await dialog.confirm(
    "Start a new diary?",
    detail: detail,
    accept: "Start afresh",
    is_destructive: true,
  ) {
    saving.start_afresh()
    clear()
  }

  Window.focus("line")
}
