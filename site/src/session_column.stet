// One session on a page of the diary.
import ./calendar { Day, Session, Span, closure }
import ./desk
import ./drafting
import ./lawyers { Lawyer }
import ./listings { Listing }
import ./margin
import ./open_week
import ./wording

pub view SessionColumn(day: Day, session: Session, listed: List<Listing>) {
  live free = session.minutes() - listed.sum(listing => listing.hearing.span.minutes())
  live pencilled = pencilled_in(day, session)

  <div class="session {session.name}" class.offered={@pencilled is not none}>
    <h4>
      <span>{session.label}</span>
      if closure(day, session) is none {
        <span class="room">
          if @free == 0 { "full" } else { "{wording.short_length(@free)} free" }
        </span>
      }
    </h4>
    if closure(day, session) is some(reason) {
      <p class="shut">{reason.label}</p>
    } else {
      <div class="lane court" aria-hidden="true">
        for listing in listed { <Bar span={listing.hearing.span} session={session}/> }
        if @pencilled is some(listing) {
          <Bar span={listing.hearing.span} session={session} class="pencilled"/>
        }
      </div>
      <EngagedLane lawyer={open_week.prosecutor} day={day} session={session} class="prosecution"/>
      <EngagedLane lawyer={open_week.defender} day={day} session={session} class="defense"/>
      <Lines listed={listed} pencilled={@pencilled}/>
    }
  </div>
}

// The hearing that's on offer, if it's in this session.
fn pencilled_in(day: Day, session: Session) -> Listing? {
  offer = try drafting.answer.offer
  if offer.hearing.span.day != day or not offer.hearing.span.is_within(session) { return none }
  Listing { number: offer.number, case: try drafting.case, hearing: offer.hearing }
}

// Marks the times at which a lawyer is elsewhere.
view EngagedLane(lawyer: Lawyer?, day: Day, session: Session, ...div) {
  live engagements = desk.diary.engagements.filter(
    engagement => engagement.span.day == day and engagement.lawyer == lawyer
  )

  <div class="lane engaged" aria-hidden="true" ...>
    for index, engagement in @engagements key index {
      <Bar
        span={engagement.span}
        session={session}
        title={margin.mention(engagement, session).text()}
      />
    }
  </div>
}

view Lines(listed: List<Listing>, pencilled: Listing?) {
  place =
    listed.count(listing => listing.hearing.span.start < (pencilled?.hearing.span.start else 0))

  <ol>
    for listing in listed[..place] { <InkedLine listing={listing}/> }
    if pencilled is some(listing) { <Line listing={listing} class="pencilled"/> }
    for listing in listed[place..] { <InkedLine listing={listing}/> }
  </ol>
}

view InkedLine(listing: Listing) {
  is_upcoming = listing.hearing.span.day > desk.diary.today

  <Line
    listing={listing}
    class.would-move={is_upcoming and listing.number == drafting.answer.offer?.number}
    class.fresh={is_upcoming and listing.number == desk.last_booking?.number}
  />
}

// Draws the part of a span that falls in the session, on a lane that stands for the whole of it.
view Bar(span: Span, session: Session, ...i) {
  from = max(span.start, session.opens) - session.opens
  to = min(span.end, session.closes) - session.opens
  scale = 100.0 / F64(session.minutes())
  if from < to {
    <i
      style.left="{(F64(from) * scale).round_to(1)}%"
      style.width="{(F64(to - from) * scale).round_to(1)}%"
      ...
    ></i>
  }
}

view Line(listing: Listing, ...li) {
  hearing = listing.hearing
  <li ...>
    <time>{wording.clock(hearing.span.start)}</time>
    <span class="name">
      " {listing.case.surname} "
      <small>"{listing.number} "</small>
      if hearing.purpose == :trial { <em>"trial "</em> }
    </span>
    <small>{wording.short_length(hearing.span.minutes())}</small>
    if hearing.override is some(reason) { <span class="override">" Override: {reason}"</span> }
  </li>
}
