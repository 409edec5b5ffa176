// The times at which the clerk says that a lawyer is away, or free.
import json { Json }
import ./calendar { Day, Minute, Span }
import ./cases { Case }
import ./lawyers { Engagement, Lawyer, are_apart, clash }

pub table Hours | start: Minute | end: Minute {
  whole_day     | 9 * 60        | 17 * 60
  am            | 9 * 60        | 13 * 60
  pm            | 13 * 60       | 17 * 60
}

pub Hours is Json

// One lawyer's time, in the same hours of each day from `first` through `last`.
pub data Period { lawyer: Lawyer, first: Day, last: Day, hours: Hours } where first <= last
pub Period is Json

fn Period.span_on(self, day: Day) -> Span { Span { day, start: @hours.start, end: @hours.end } }

fn Period.overlaps(self, span: Span) -> Bool {
  @first <= span.day <= @last and @span_on(span.day).overlaps(span)
}

// Whether the lawyer is due at the case's next hearing then.
pub fn Period.hits(self, case: Case) -> Bool {
  case.needs(@lawyer) and case.next is some(hearing) and @overlaps(hearing.span)
}

spec fn Period.has_absence(self, engagement: Engagement) -> Bool {
  @first <= engagement.span.day <= @last
    and engagement
      == Engagement { lawyer: @lawyer, span: @span_on(engagement.span.day), duty: :absence }
}

pub spec fn Period.is_noted_on(self, day: Int, engagements: [Engagement]) -> Bool {
  any engagement in engagements {
    engagement.lawyer == @lawyer
      and engagement.span.day == day
      and engagement.span.start <= @hours.start
      and @hours.end <= engagement.span.end
  }
}

// An absence for each day, unless one that's noted has those hours already.
pub fn Period.new_absences(self, noted: [Engagement]) -> List<Engagement> {
  claim every engagement in result { @has_absence(engagement) }
  claim every day in @first..=@last { @is_noted_on(day, noted) or @is_noted_on(day, result) }

  var found = List<Engagement>()
  for day in @first..=@last {
    absence = Engagement { lawyer: @lawyer, span: @span_on(day), duty: :absence }
    if not noted.any(other => other.includes(absence)) { found.push(absence) }
  }

  found
}

pub fn Period.touches(self, engagement: Engagement) -> Bool {
  engagement.lawyer == @lawyer and @overlaps(engagement.span)
}

// This is `rest_of` for proofs, which can't count on a list's being built.
pub spec fn Period.pieces_of(self, engagement: Engagement) -> List<Engagement> {
  if not @touches(engagement) { return [engagement] }
  early: List<Engagement> = if engagement.span.start < @hours.start {
    [Engagement { ..engagement, span: Span { ..engagement.span, end: @hours.start } }]
  } else {
    []
  }

  if engagement.span.end <= @hours.end { return early }
  early + [Engagement { ..engagement, span: Span { ..engagement.span, start: @hours.end } }]
}

pub spec fn Period.all_pieces(self, engagements: [Engagement]) -> [Engagement] {
  engagements.flat_map(engagement => @pieces_of(engagement))
}

// What's left of an engagement once these times are taken out of it.
pub fn Period.rest_of(self, engagement: Engagement) -> List<Engagement> {
  claim result == @pieces_of(engagement)

  if not @touches(engagement) { return [engagement] }
  var rest = List<Engagement>()
  if engagement.span.start < @hours.start {
    rest.push(Engagement { ..engagement, span: Span { ..engagement.span, end: @hours.start } })
  }

  if @hours.end < engagement.span.end {
    rest.push(Engagement { ..engagement, span: Span { ..engagement.span, start: @hours.end } })
  }

  rest
}

pub fn Period.taken_out_of(self, engagements: [Engagement]) -> List<Engagement> {
  claim result == @all_pieces(engagements)

  engagements.flat_map(engagement => @rest_of(engagement))
}

// A piece lies within its engagement, so it can only clash with what that did.
pub proof fn pieces_are_apart(period: Period, engagements: [Engagement]) {
  require are_apart(engagements)
  claim are_apart(period.all_pieces(engagements))

  if engagements.is_empty() { return }
  (others, last) = (engagements[..engagements.size - 1], engagements[engagements.size - 1])
  pieces_are_apart(period, others)

  // The last engagement's pieces come after all the others.
  prove period.all_pieces(engagements) == period.all_pieces(others) + period.pieces_of(last)
  prove every piece in period.all_pieces(others) { not clash(piece, last) }
}

// An engagement as it was before a freeing, and its place in the list.
pub data Cut { at: Size, was: Engagement }
pub Cut is Json

spec fn Period.put_back(self, pieces: [Engagement], cuts: [Cut]) -> [Engagement]? {
  cut = cuts.last() else return pieces
  so_far = try @put_back(pieces, cuts[..cuts.size - 1])
  end = cut.at + @pieces_of(cut.was).size
  if end > so_far.size { none } else { so_far[..cut.at] + [cut.was] + so_far[end..] }
}

pub fn Period.cuts_in(self, engagements: [Engagement]) -> List<Cut> {
  claim result.is_empty() == every engagement in engagements { not @touches(engagement) }
  claim @put_back(@all_pieces(engagements), result) == engagements

  var cuts = List<Cut>()
  for at, was in engagements {
    // The cuts so far mend the list up to here, and leave the rest of it in pieces.
    invariant @put_back(@all_pieces(engagements), cuts)
      == engagements[..at] + @all_pieces(engagements[at..])

    if @touches(was) { cuts.push(Cut { at, was }) }
  }

  cuts
}

// Takes back `taken_out_of`. It's none if the cuts don't fit the list.
pub fn Period.mended(self, engagements: [Engagement], cuts: [Cut]) -> List<Engagement>? {
  claim result == @put_back(engagements, cuts)

  var mended: List<Engagement> = copy engagements
  for done, cut in cuts {
    invariant @put_back(engagements, cuts[..done]) == mended

    end = cut.at + @rest_of(cut.was).size
    if end > mended.size { return none }
    mended.remove_range(cut.at, end)
    mended.insert(cut.at, cut.was)
  }

  mended
}
