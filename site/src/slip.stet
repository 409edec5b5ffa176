// The slip of paper above the diary: the line, and what the clerk can tell the room.
import ./allowance { Allowance }
import ./cases { Case, CaseNumber }
import ./desk
import ./drafting
import ./keys { Action }
import ./lawyers { Lawyer }
import ./line { Line }
import ./listings { Listing }
import ./notices { Handover, Notice, Times }
import ./periods { Period }
import ./real_date
import ./wording

pub view Slip() {
  <section class="slip paper" aria-label="Next date">
    <Line/>
    <div class="reply" aria-live="polite">
      if drafting.notice is some(notice) {
        <ProposedNotice notice={notice}/>
      } else if not drafting.draft.line.is_blank() {
        <Proposal/>
        if drafting.case is some(case) { <Allowance case={case}/> }
      } else if desk.last_booking is some(listing) {
        <ReadAloud listing={listing}/>
      } else if desk.last_change is some(:absence(period, vacated, _)) {
        <ReadPeriod period={period} state="away">
          "That vacates {wording.hearings(listings.vacated(desk.diary, vacated), desk.diary.today)}."
        </ReadPeriod>
      } else if desk.last_change is some(:freeing(period, _)) {
        <ReadPeriod period={period} state="free">"No hearing is moved."</ReadPeriod>
      } else if desk.last_change is some(:counsel(number, incoming, outgoing)) {
        <ReadCounsel number={number} incoming={incoming} outgoing={outgoing}/>
      } else if desk.waiting.first() is some(listing) {
        <Welcome number={listing.number}/>
      } else {
        <p class="welcome quote">"Nothing on today’s call needs a date."</p>
      }
    </div>
  </section>
}

view Welcome(number: Int) {
  <div class="welcome">
    <div>
      <p class="caption">"The judge says"</p>
      <p class="quote">"“Back in three weeks, half an hour.”"</p>
    </div>
    <div>
      <p class="caption">"You type"</p>
      <p class="example">
        <span><code>"{number}"</code>" case "</span>
        <span><code>"3w"</code>" interval "</span>
        <span><code>"30"</code>" minutes"</span>
      </p>
    </div>
  </div>
}

view ReadAloud(listing: Listing) {
  words = wording.announce(listing.number, listing.case, listing.hearing, desk.diary.today)

  <div class="read-aloud">
    <p class="caption">"Booked. Read to the room"</p>
    <p class="sentence">{words.opening}<strong>{words.date}</strong>{words.closing}</p>
    <p class="ruling">{words.allowance}</p>
  </div>
}

view ReadNotice(children: view()) {
  <div class="read-aloud notice">
    <p class="caption">"Noted. Read to the room"</p>
    <p class="sentence">children()</p>
  </div>
}

view ReadPeriod(period: Period, state: Str, children: view()) {
  <ReadNotice>
    "{period.lawyer.title} is {state} {if period.first == period.last { "on" } else { "from" }} "
    <strong>{wording.days_of(period, desk.diary.today)}</strong>
    ". "
    <span class="outcome">children()</span>
  </ReadNotice>
}

view ReadCounsel(number: CaseNumber, incoming: Lawyer, outgoing: Lawyer) {
  case = desk.diary.cases.get(number) else return

  <ReadNotice>
    "In case {number}, the State against {case.defendant()}, "
    <strong>"{incoming.title} replaces {outgoing.title}"</strong>
    " for the {incoming.side().name}."
  </ReadNotice>
}

view ProposedNotice(notice: Notice) {
  <div class="proposal notice">
    match notice.subject {
      :away(times) => <ProposedAbsence times={times}/>
      :free(times) => <ProposedTimes times={times} state="free"/>
      :counsel(handover) => <ProposedCounsel handover={handover}/>
    }
    if drafting.was_refused {
      <Refusal heading="Not noted." objection={notice.objection()} to_check="this"/>
    } else {
      <p id="prompt">{notice.objection() else "Enter notes it."}</p>
    }
  </div>
}

view ProposedTimes(times: Times, state: Str) {
  if times.lawyer is some(lawyer) { <p class="lawyer"><b>"{lawyer.title} {state}"</b></p> }
  if times.period is some(period) {
    <p class="date"><strong>{wording.days_of(period, desk.diary.today)}</strong></p>
  }
}

view ProposedAbsence(times: Times) {
  <ProposedTimes times={times} state="away"/>
  if times.period is some(period) {
    <p class="outcome">
      "This would vacate {wording.hearings(listings.hit_by(desk.diary, period), desk.diary.today)}."
    </p>
  }
}

view ProposedCounsel(handover: Handover) {
  number = handover.number else return
  case = desk.diary.cases[number]

  <CaseHeading case={case}/>
  if handover.incoming is some(lawyer) and not case.needs(lawyer) {
    <p class="date">
      <strong>"{lawyer.title} would replace {case.lawyer_for(lawyer.side()).title}"</strong>
      " "
      <span>"for the {lawyer.side().name}"</span>
    </p>
  }
}

view Proposal() {
  <div class="proposal">
    if drafting.case is some(case) { <CaseHeading case={case}/> }
    if drafting.case?.next is some(hearing) {
      <p class="moving">
        "Already set for {wording.short_date(hearing.span.day)} at {wording.clock(hearing.span.start)}. Booking moves it."
      </p>
    }
    if drafting.answer.offer?.hearing is some(hearing) {
      <p class="date">
        <strong>
          "{wording.long_date(hearing.span.day, desk.diary.today)} at {wording.clock(hearing.span.start)}"
        </strong>
        " "
        <span>"{hearing.purpose.label}, {wording.spoken_length(hearing.span.minutes())}"</span>
      </p>
      if hearing.span.day < real_date.today { <p class="passed">"This day has already passed."</p> }
    }
    <Prompt/>
    <OtherDates/>
  </div>
}

view CaseHeading(case: Case) {
  <p class="case">
    <b>{case.title()}</b>
    <i>" {case.charge} "</i>
    <span class="prosecution">"{case.prosecutor.title} "</span>
    <span class="defense">{case.defender.title}</span>
  </p>
}

// An objection is only a hint while the clerk is typing. It becomes a refusal when she presses
// Enter.
view Prompt() {
  if drafting.was_refused {
    <Refusal heading="Not booked." objection={drafting.answer.objection} to_check="this date"/>
    if drafting.answer.objection is none
        and drafting.answer.offer?.hearing.override is some(reason) {
      <Override reason={reason}/>
    }
  } else if drafting.answer.objection is some(objection) {
    <p id="prompt">{objection}</p>
  } else if drafting.answer.offer?.hearing.override is some(reason) {
    <Override id="prompt" reason={reason}/>
  } else {
    <p id="prompt">"The court has room, and both lawyers are free."</p>
  }
}

// A line that has no objection is only refused when another tab has changed the diary.
view Refusal(heading: Str, objection: Text?, to_check: Str) {
  <p id="prompt" class="refusal" role="alert">
    <b>"{heading} "</b>
    {objection else "The diary has just changed. Check {to_check}, and press Enter again."}
  </p>
}

view Override(reason: Str, ...p) {
  <p class="override" ...>"Enter books it beyond the allowance, noting: {reason}"</p>
}

view OtherDates() {
  offer = drafting.answer.offer else return

  <div class="other-dates">
    <ArrowButton arrow="↓" runs={:later} label="Next session"/>
    if drafting.draft.passes > 0 {
      <ArrowButton arrow="↑" runs={:earlier} label="Previous session"/>
    } else if offer.last_day_in_time is some(day) {
      <ArrowButton arrow="↑" runs={:earlier} label="Last day in time: {wording.short_date(day)}"/>
    } else if offer.days_left < 0 {
      <span>"No session within the allowance suits."</span>
    }
  </div>
}

view ArrowButton(arrow: Str, runs: Action, label: Str) {
  <button class="ghost small" on.click={keys.run(runs)}>
    <kbd aria-hidden="true">{arrow}</kbd>{label}
  </button>
}
