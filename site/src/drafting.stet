// The line that the clerk is typing, what the diary makes of it, and each way of editing it.
import ./cases { CaseNumber }
import ./desk
import ./diary { Draft }
import ./notices
import ./offer
import ./open_week
import ./shorthand
import ./typing { Typing }

// Code reads `draft`. Only claims read `typed.draft`, since the prover follows a var as it changes
// more surely than a live value.
pub var typed = Typing()
pub live draft = @typed.draft
pub live has_new_text = @typed.has_new_text()

// A reason may have an =, so that isn't the ruling's key once the line has the mark for one.
pub live is_equals_text = @draft.line.has('!')

// Whether Enter has been refused for the draft as it stands.
pub var was_refused = false

pub live answer = offer.answer(desk.diary, @draft)
pub live notice = notices.read(desk.diary, @draft.line)
pub live case = if @answer.number is some(number) { desk.diary.cases.get(number) } else { none }

fn follow_draft() {
  @was_refused = false
  open_week.follow_line()
}

pub fn set_draft(take next: Draft, after_caret: Str = "") {
  @typed.set(next, after_caret)
  follow_draft()
}

fn draft_with(line: Str) -> Draft {
  // A ruling on one case's delay mustn't carry over to another case, and a notice has none.
  leaves_case = @answer.number is some(number) and shorthand.read(line).number != number
  passes = if offer.is_same_search(line, @draft.line) { @draft.passes } else { 0 }
  is_notice = notices.read(desk.diary, line) is not none
  Draft { line, is_counted: @draft.is_counted or leaves_case or is_notice, passes }
}

pub fn type_line(line: Str, after_caret: Str = "") { set_draft(draft_with(line), after_caret) }

// Takes back the last change to the line, whether she made it or the page did.
pub fn take_back() {
  earlier = @typed.earlier_line() else return
  before_caret = @typed.take_back(draft_with(earlier))
  follow_draft()
  Window.focus("line")
  Window.place_caret("line", before_caret)
}

pub fn pick_case(number: CaseNumber) {
  type_line("{number} ")
  Window.focus("line")
}

// A vacated case comes with its whole line, so that Enter alone resets it.
pub fn call_case(number: CaseNumber) {
  lost = desk.diary.cases.get(number)?.vacated() else return pick_case(number)
  set_draft(Draft { line: shorthand.line_for(number, lost, desk.diary.today) })
  Window.focus("line")
}

pub fn call_next_case() {
  if desk.waiting.first()?.number is some(number) { call_case(number) }
}

pub fn clear() { set_draft(Draft {}) }

pub fn offer_later() {
  later = Draft { ..@draft, passes: @draft.passes + 1 }
  if offer.answer(desk.diary, later).offer is not none { set_draft(later) }
}

pub fn offer_earlier() {
  if @draft.passes > 0 {
    set_draft(Draft { ..@draft, passes: @draft.passes - 1 })
  } else if @answer.offer?.last_day_in_time is some(day) {
    type_line(shorthand.with_day(@draft.line, day))
  }
}

pub fn toggle_counting() {
  if @notice is not none { return }
  set_draft(Draft { ..@draft, is_counted: not @draft.is_counted })
}

pub fn refuse() { @was_refused = true }

// Puts back the line of an entry that was undone, unless that would lose new text.
pub fn put_back(returned: Draft) {
  if @has_new_text { return }
  @typed = typing.returned(returned)
  follow_draft()
}
