// All that changes the saved diary: entering a line, undoing one, rising and starting afresh.
import widgets/dialog
import widgets/toasts
import ./cases { Case }
import ./desk
import ./diary { Diary, Draft }
import ./drafting
import ./notices { Request }
import ./offer { Answer }
import ./saving
import ./wording

// Books the line's hearing or notes its notice, and clears the line. A refused one stays.
pub fn submit() {
  spec is_booking = old drafting.notice is none
  spec was = old drafting.typed.draft

  // A refused entry keeps her typing, her ruling on the delay and her count of steps.
  claim if drafting.was_refused { drafting.typed.draft == was }
  claim if is_booking and old drafting.answer.objection is not none { drafting.typed.draft == was }
  claim if old drafting.notice?.verdict is some(:objection(_)) { drafting.was_refused }

  // The line only clears once a diary has been saved, and for a booking, one that accepted it.
  claim drafting.typed.draft == was
    or (saving.save returned true and drafting.typed.draft == Draft {} and not drafting.was_refused)
  claim if is_booking { drafting.typed.draft == was or Diary.book returned _ }

  // A line with no objection is booked as it was offered when she pressed Enter.
  claim if is_booking and old drafting.answer.objection is none and not was.line.is_blank() {
    any save_booking(changed) returned _ {
      has_offer_booked(changed, old desk.diary, old drafting.answer)
    }
  }

  entered = copy drafting.draft
  is_saved = match copy drafting.notice?.verdict {
    none if entered.line.is_blank() => return
    none if drafting.answer.objection is none => book(entered)
    some(:ready(request)) => note(request, entered)
    none | some(:objection(_)) => return drafting.refuse()
  }

  // If another tab has changed the diary, her line is set out afresh against the newer one.
  drafting.set_draft(if is_saved { Draft {} } else { entered })
  if not is_saved { drafting.refuse() }
}

// Returns whether the booking was saved.
fn book(entered: Draft) -> Bool {
  proved require drafting.answer.objection is none

  offered = copy (drafting.answer.offer else panic("a line that has no objection has an offer"))
  var booked = copy desk.diary
  booked.book(offered.number, offered.hearing, entered) catch _ {
    panic("the diary accepts an offer that has no objection")
  }

  save_booking(booked)
}

// Whether the only change to the cases is that one has the hearing on offer, with no objection.
spec fn has_offer_booked(changed: Diary, shown: Diary, answer: Answer) -> Bool {
  made = answer.offer else return false
  was = shown.cases.get(made.number) else return false
  are_others_kept = every number, other in shown.cases {
    number == made.number or changed.cases.get(number) == other
  }

  answer.objection is none
    and changed.cases.get(made.number) == Case { ..was, next: made.hearing }
    and are_others_kept
}

// Every booking is saved here, so none can differ from the answer that the slip is drawn from.
fn save_booking(booked: Diary) -> Bool {
  proved require has_offer_booked(booked, desk.diary, drafting.answer)
  claim any saving.save(shown, changed) returned is_saved {
    identical(shown, old desk.diary) and identical(changed, booked) and is_saved == result
  }

  saving.save(copy desk.diary, booked)
}

// Returns whether the notice was saved.
fn note(request: Request, entered: Draft) -> Bool {
  var noted = copy desk.diary
  is_accepted = request.carry_out(edit noted, entered)
  if not is_accepted { panic("the diary accepts a notice that has no objection") }
  saving.save(copy desk.diary, noted)
}

pub fn undo() {
  var undone = copy desk.diary
  order = undone.undo() else return
  if saving.save(copy desk.diary, undone) {
    toasts.show(wording.undone(order.change, undone))
    drafting.put_back(order.draft)
  } else {
    toasts.show("Not undone. The diary has just changed. Check the last booking, and try again.")
  }
}

pub action rise() {
  skip if running

  shown = copy desk.diary
  var risen = copy shown
  if not risen.rise() { return }
  next = wording.long_date(risen.today, shown.today)
  detail = "The diary moves on to {next}, and today’s bookings can no longer be undone."
  if await dialog.confirm("Rise for the day?", detail: detail, accept: "Rise") {
    if saving.save(shown, risen) {
      drafting.clear()
    } else {
      toasts.show("The diary has just changed. Check its date and the call before you rise.")
    }
  }

  Window.focus("line")
}

pub action start_afresh() {
  skip if running

  detail = "Every booking in this one will be lost."
  if await dialog.confirm(
    "Start a new diary?",
    detail: detail,
    accept: "Start afresh",
    is_destructive: true,
  ) {
    saving.start_afresh()
    drafting.clear()
  }

  Window.focus("line")
}
