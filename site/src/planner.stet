// A small chart of the coming weeks: how full each day is, and where the allowance runs out.
import ./calendar { Day, day_closure, monday_of }
import ./desk
import ./drafting
import ./listings
import ./open_week
import ./wording

const weeks_shown = 13

pub view Planner() {
  first = monday_of(desk.diary.today)

  <figure class="planner">
    <div>
      for monday in first..first + 7 * weeks_shown by 7 {
        // Page Up and Page Down do this from the keyboard, without thirteen stops for Tab.
        <button
          class="plain"
          tabindex="-1"
          aria-label="Week of {wording.short_date(monday)}"
          aria-current={monday == open_week.monday}
          on.click={
            open_week.turn_to(monday)
            Window.focus("line")
          }
        >
          for day in monday..monday + 5 { <Square day={day}/> }
        </button>
      }
    </div>
    <figcaption>
      if is_too_late(first + 7 * weeks_shown - 3) {
        "Red is beyond the allowance"
      } else {
        "Weeks ahead, darker if fuller"
      }
    </figcaption>
  </figure>
}

view Square(day: Day) {
  live fullness = listings.percent_booked(desk.diary, day)

  <i
    class.shut={day < desk.diary.today or day_closure(day) is not none}
    class.late={is_too_late(day)}
    class.chosen={day == drafting.answer.offer?.hearing.span.day}
    style.--fullness="{@fullness}%"
  ></i>
}

fn is_too_late(day: Day) -> Bool {
  drafting.case is some(case)
    and case.days_left_on(day, desk.diary.today, drafting.draft.is_counted) < 0
}
