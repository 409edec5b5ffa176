// Today's calendar call, which the clerk works down until every case has its next date.
import ./cases { Case }
import ./desk
import ./drafting
import ./guide { Crib }
import ./keys
import ./listings { Listing }
import ./wording

// A case with fewer days than this can't take the usual three weeks and a little slippage.
const few_days = 25

pub view CallList() {
  live at_hand = drafting.answer.number else desk.waiting.first()?.number

  // In a narrow window the call is under the book, and following it would scroll her line away.
  task follow_the_call {
    restart on @at_hand

    await next_draw()
    if @at_hand is some(number) and Window.matches_media("(width > 74rem)") {
      Window.scroll_into_view("call-{number}")
    }
  }

  <aside class="paper" aria-label="Today’s call">
    <header>
      <h2>"Today’s call"</h2>
      <p class="progress">
        if desk.waiting.is_empty() { "all done" } else { "{desk.waiting.size} to go" }
      </p>
    </header>
    <div class="call">
      <ol>
        for listing in desk.call { <Row listing={listing}/> }
      </ol>
      // The style sheet shows this just while the call can scroll further down.
      <p class="more" aria-hidden="true">"↓ More cases below"</p>
    </div>
    <footer>
      if desk.diary.can_rise() and desk.diary.next_sitting() is some(day) {
        <button class="primary" on.click={keys.run(:rise)}>
          "Rise until {wording.short_date(day)}"<kbd aria-hidden="true">"F4"</kbd>
        </button>
      } else if desk.waiting.is_empty() {
        <p>"Every case is on trial, or has reached trial."</p>
      } else {
        <p>"The court rises once every case has its next date."</p>
      }
    </footer>
    <div class="shorthand"><h3 class="caption">"Shorthand"</h3><Crib/></div>
  </aside>
}

view Row(listing: Listing) {
  case = listing.case

  <li id="call-{listing.number}" class.settled={not case.awaits_date()}>
    <button
      class="plain"
      aria-current={listing.number == drafting.answer.number}
      on.click={drafting.call_case(listing.number)}
    >
      <code>"{listing.number} "</code>
      <b>"{case.surname} "</b>
      <Standing case={case}/>
    </button>
  </li>
}

view Standing(case: Case) {
  days_left = case.days_left(desk.diary.today)

  if case.is_on_trial(desk.diary.today) {
    <small>"on trial"</small>
  } else {
    <small class.short={days_left < few_days}>{wording.balance(days_left)}</small>
  }
  if case.next is some(hearing) {
    <span class="detail set">
      " ✓ {wording.short_date(hearing.span.day)}, {wording.clock(hearing.span.start)}"
    </span>
  } else if case.vacated() is some(hearing) {
    <span class="detail lost">" Vacated, {wording.short_date(hearing.span.day)}"</span>
  } else {
    <i class="detail">" {case.charge}"</i>
  }
  if case.latest_override() is some(reason) {
    <span class="detail override">" Override: {reason}"</span>
  }
}
