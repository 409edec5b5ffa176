// Everything that changes the saved diary: entering a line, undoing one, rising and starting
// afresh.
import widgets/dialog
import widgets/toasts
import ./cases { Case }
import ./desk
import ./diary { Diary, Draft }
import ./drafting
import ./notices { Notice }
import ./offer { Answer }
import ./saving
import ./wording

// Whether the only change to the cases is that one has the hearing on offer, with no objection.
spec fn has_offer_booked(changed: Diary, shown: Diary, answer: Answer) -> Bool {
  made = answer.offer else return false
  was = shown.cases.get(made.number) else return false
  are_others_kept = every number, other in shown.cases {
    number == made.number or changed.cases.get(number) == other
  }

  answer.objection is none
    and changed.cases.get(made.number) == Case { ..was, next: made.hearing }
    and are_others_kept
}

// Every booking is saved here, so none can differ from the answer that the slip is drawn from.
fn save_booking(booked: Diary) -> Bool {
  proved require has_offer_booked(booked, desk.diary, drafting.answer)
  claim any saving.save(shown, changed) returned is_saved {
    identical(shown, old desk.diary) and identical(changed, booked) and is_saved == result
  }

  saving.save(copy desk.diary, booked)
}

pub fn submit() {
  if drafting.notice is some(notice) { note(copy notice) } else { book() }
}

// Books the hearing that's on offer.
pub fn book() {
  // A refused entry keeps her typing, her ruling on the delay and her count of steps.
  claim if drafting.was_refused { drafting.typed.draft == old drafting.typed.draft }
  claim if old drafting.answer.objection is not none {
    drafting.typed.draft == old drafting.typed.draft
  }

  claim drafting.typed.draft == old drafting.typed.draft
    or (Diary.book returned _ and saving.save returned true and drafting.typed.draft == Draft {})

  // A line with no objection is booked as it was offered when she pressed Enter.
  claim if old drafting.answer.objection is none
      and not (old drafting.typed.draft).line.is_blank() {
    any save_booking(changed) returned _ {
      has_offer_booked(changed, old desk.diary, old drafting.answer)
    }
  }

  if drafting.typed.draft.line.is_blank() { return }
  if drafting.answer.objection is not none {
    drafting.refuse()
    return
  }

  offered = copy (drafting.answer.offer else panic("a line that has no objection has an offer"))
  entered = copy drafting.typed.draft
  var booked = copy desk.diary
  booked.book(offered.number, offered.hearing, entered) catch _ {
    panic("the diary accepts an offer that has no objection")
  }

  if not save_booking(booked) {
    // The same line now has an offer from the newer diary, so the pages turn to that.
    drafting.set_draft(entered)
    drafting.refuse()
    return
  }

  drafting.set_draft(Draft {})
}

// Notes that a lawyer is away, or free, or is taking a case over.
fn note(notice: Notice) {
  claim drafting.typed.draft == old drafting.typed.draft
    or (saving.save returned true and not drafting.was_refused)
  claim if notice.objection is not none {
    drafting.was_refused and drafting.typed.draft == old drafting.typed.draft
  }

  if notice.objection is not none {
    drafting.refuse()
    return
  }

  entered = copy drafting.typed.draft
  var noted = copy desk.diary
  match notice {
    Notice { kind: :away, period: some(period), .. } => noted.note_absence(period, entered)
    Notice { kind: :free, period: some(period), .. } => {
      if not noted.free(period, entered) { panic("an idle freeing has an objection") }
    }
    Notice { kind: :counsel, number: some(number), lawyer: some(lawyer), .. } => {
      if not noted.change_counsel(number, lawyer, entered) { panic("a refusal has an objection") }
    }
    else => panic("a notice that has no objection is complete")
  }

  is_saved = saving.save(copy desk.diary, noted)
  drafting.set_draft(if is_saved { Draft {} } else { entered })
  if not is_saved { drafting.refuse() }
}

pub fn undo() {
  var undone = copy desk.diary
  order = undone.undo() else return
  if not saving.save(copy desk.diary, undone) {
    toasts.show("Not undone. The diary has just changed. Check the last booking, and try again.")
    return
  }

  toasts.show(match order.change {
    :booking(number, _) => wording.undone(undone.cases[number], undone.today)
    :absence(period, vacated, _) => wording.absence_undone(period, vacated.size)
    :freeing(period, _) => "Undone. {period.lawyer.title}’s engagements are as they were."
    :counsel(number, _, outgoing) =>
      "Undone. {outgoing.title} has {undone.cases[number].title()} again."
  })

  drafting.put_back(order.draft)
}

pub action rise() {
  skip if running

  shown = copy desk.diary
  var risen = copy shown
  if not risen.rise() { return }
  next = wording.long_date(risen.today, shown.today)
  detail = "The diary moves on to {next}, and today’s bookings can no longer be undone."
  if await dialog.confirm("Rise for the day?", detail: detail, accept: "Rise") {
    if saving.save(shown, risen) {
      drafting.clear()
    } else {
      toasts.show("The diary has just changed. Check its date and the call before you rise.")
    }
  }

  Window.focus("line")
}

pub action start_afresh() {
  skip if running

  detail = "Every booking in this one will be lost."
  if await dialog.confirm(
    "Start a new diary?",
    detail: detail,
    accept: "Start afresh",
    is_destructive: true,
  ) {
    saving.start_afresh()
    drafting.clear()
  }

  Window.focus("line")
}
