// The diary as an open book, with a week to each pair of pages.
import icons { Icon }
import ./calendar { Day, Session, closure, date_of, day_closure }
import ./desk
import ./drafting
import ./keys
import ./listings
import ./margin_notes { DayNotes, EarlierNotes }
import ./open_week
import ./planner { Planner }
import ./session_column { SessionColumn }
import ./wording

pub view Book() {
  <section class="book" aria-label="Diary">
    <div class="leaf left" key={open_week.monday}>
      <header class="week">
        <div>
          <h2>{wording.month_and_year(open_week.monday)}</h2>
          <EarlierNotes/>
        </div>
        <Planner/>
        <Legend/>
      </header>
      for day in open_week.monday..open_week.monday + 2 { <DayRow day={day}/> }
    </div>
    <div class="leaf right" key={open_week.monday}>
      for day in open_week.monday + 2..open_week.monday + 5 { <DayRow day={day}/> }
    </div>
    <nav aria-label="Turn the pages">
      <button
        class="ghost icon small"
        aria-label="Previous week"
        on.click={keys.run(:previous_week)}
      >
        <Icon name={icons.chevron_left}/>
      </button>
      <button class="ghost icon small" aria-label="Next week" on.click={keys.run(:next_week)}>
        <Icon name={icons.chevron_right}/>
      </button>
    </nav>
  </section>
}

view DayRow(day: Day) {
  live listed = listings.on_day(desk.diary, day)

  <article class="day" aria-label={wording.short_date(day)} class.past={day < desk.diary.today}>
    <h3>
      <span>{wording.short_weekday(day)}</span>
      <b>"{date_of(day).day}"</b>
      if date_of(day).month != date_of(open_week.monday).month {
        <span>{wording.short_month(day)}</span>
      }
    </h3>
    if day_closure(day) is some(holiday) {
      <p class="holiday">{holiday.label}<small>"The court does not sit"</small></p>
    } else {
      <div class="sessions">
        for session in Session.all {
          <SessionColumn
            day={day}
            session={session}
            listed={@listed.filter(it => it.hearing.span.is_within(session))}
          />
        }
      </div>
    }
    <div class="margin">
      if day == desk.diary.today { <p class="today">"Today"</p> }
      if day == drafting.answer.asked_for { <p class="asked">"Asked for"</p> }
      <DayNotes day={day}/>
    </div>
  </article>
}

// Explains the bars at the top of each session.
view Legend() {
  <p class="legend" aria-hidden="true">
    <span>"Court booked"</span>
    if open_week.prosecutor is some(lawyer) {
      <span class="prosecution">"{lawyer.title} away"</span>
    }
    if open_week.defender is some(lawyer) { <span class="defense">"{lawyer.title} away"</span> }
  </p>
}
