// A meter of the case's allowance, with what the delay on offer would take from it.
import ./cases { Case }
import ./desk
import ./drafting
import ./wording

pub view Allowance(case: Case) {
  today = desk.diary.today
  day = drafting.answer.offer?.hearing.span.day else today
  counted = if drafting.draft.is_counted { day - today } else { 0 }
  days_left = case.days_left_on(day, today, drafting.draft.is_counted)
  whole = max(Int(case.allowance), Int(case.used) + counted)

  <div class="allowance" class.over={days_left < 0}>
    <p class="balance">
      <strong>{wording.balance(days_left)}</strong>
      " {if days_left < 0 { "its" } else { "of" }} {case.allowance}"
    </p>
    <div class="meter" aria-hidden="true">
      <i class="used" style.width="{percent(Int(case.used), whole)}%"></i>
      <i class="delay" style.width="{percent(counted, whole)}%"></i>
      <i class="limit" style.left="{percent(Int(case.allowance), whole)}%"></i>
    </div>
    <p class="sum">
      "{case.used} used so far"
      if day > today {
        ", and {day - today} more {if drafting.draft.is_counted { "counted" } else { "excluded" }}"
      }
    </p>
  </div>
}

fn percent(part: Int, whole: Int) -> F64 { (100.0 * F64(part) / F64(max(whole, 1))).round_to(1) }
