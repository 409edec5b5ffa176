// One session on a page of the diary.
import ./calendar { Day, Session, Span, closure }
import ./listings { Listing }
import ./wording

pub view SessionColumn(day: Day, session: Session, listed: List<Listing>) {
  live free = session.minutes() - listed.sum(listing => listing.hearing.span.minutes())

  <div class="session {session.name}">
    <h4>
      <span>{session.label}</span>
      if closure(day, session) is none {
        <span class="room">
          if @free == 0 { "full" } else { "{wording.short_length(@free)} free" }
        </span>
      }
    </h4>
    if closure(day, session) is some(reason) {
      <p class="shut">{reason.label}</p>
    } else {
      <div class="lane court" aria-hidden="true">
        for listing in listed { <Bar span={listing.hearing.span} session={session}/> }
      </div>
      <ol>
        for listing in listed { <Line listing={listing}/> }
      </ol>
    }
  </div>
}

// Draws the part of a span that falls in the session, on a lane that stands for the whole of it.
view Bar(span: Span, session: Session, ...i) {
  from = max(span.start, session.opens) - session.opens
  to = min(span.end, session.closes) - session.opens
  scale = 100.0 / F64(session.minutes())
  if from < to {
    <i
      style.left="{(F64(from) * scale).round_to(1)}%"
      style.width="{(F64(to - from) * scale).round_to(1)}%"
      ...
    ></i>
  }
}

view Line(listing: Listing, ...li) {
  hearing = listing.hearing
  <li ...>
    <time>{wording.clock(hearing.span.start)}</time>
    <span class="name">
      " {listing.case.surname} "
      <small>"{listing.number} "</small>
      if hearing.purpose == :trial { <em>"trial "</em> }
    </span>
    <small>{wording.short_length(hearing.span.minutes())}</small>
    if hearing.override is some(reason) { <span class="override">" Override: {reason}"</span> }
  </li>
}
