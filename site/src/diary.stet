// The court's diary. Its claims are the rules of the court, and only this file can change one.
import json { Json }
import ./calendar { Day, Span }
import ./cases { Case, CaseNumber, Hearing, has_same_particulars }
import ./lawyers { Engagement, Lawyer, are_apart, clash, has_clash }
import ./periods { Cut, Period, pieces_are_apart }
import ./vacating { reinstate, vacate }

const days_ahead = 366

// What the clerk has entered for one case.
pub data Draft {
  line: Text = "",
  is_counted: Bool = true,
  // How many workable sessions she has passed over.
  passes: Size = 0,
}

pub Draft is Json

// What an order did, with all that it takes to undo it.
pub type Change =
  | booking(number: CaseNumber, replaced: Hearing?)
  | absence(period: Period, vacated: List<CaseNumber>, engagements_before: Size)
  | freeing(period: Period, cuts: List<Cut>)
  | counsel(number: CaseNumber, incoming: Lawyer, outgoing: Lawyer)

pub Change is Json

pub fn Change.lawyer(self) -> Lawyer? {
  match self {
    :booking(_, _) => none
    :absence(period, _, _) | :freeing(period, _) => period.lawyer
    :counsel(_, incoming, _) => incoming
  }
}

// A line that was entered today.
pub data Order { change: Change, draft: Draft }

pub Order is Json {
  version = 2
  fn upgrade(take old: OrderV1) -> Order {
    Order { change: :booking(old.number, old.replaced), draft: old.draft }
  }
}

// An order as it was saved when it could only be a booking.
data OrderV1 { number: CaseNumber, replaced: Hearing?, draft: Draft }
pub OrderV1 is Json

pub type Refusal = no_such_case | reached_trial | not_free | beyond_allowance

pub type CounselRefusal = reached_trial | has_the_case | engaged(Engagement)

pub type Diary {
  pub readonly today: Day,
  pub readonly cases: Map<CaseNumber, Case> = Map(),
  pub readonly engagements: List<Engagement> = [],
  pub readonly orders: List<Order> = [],
}
  // Every booking is for a later day, and inside one session that the court holds.
  claim every _, case in @cases {
    if case.next is some(hearing) { hearing.span.day > @today and hearing.span.is_in_session() }
  }
  // The court hears one case at a time.
  // allow(slow-guard): A diary has a few hundred cases and engagements.
  claim every number, case in @cases {
    every other_number, other in @cases {
      if number != other_number and other.next is some(hearing) { not holds(case, hearing.span) }
    }
  }
  // No lawyer is due here while engaged elsewhere.
  // allow(slow-guard): As above.
  claim every _, case in @cases {
    every engagement in @engagements {
      not (case.needs(engagement.lawyer) and holds(case, engagement.span))
    }
  }
  // No lawyer has two engagements at once, unless one is an absence that the clerk noted.
  // allow(slow-guard): As above.
  claim every later in 0..@engagements.size {
    every earlier in 0..later { not clash(@engagements[earlier], @engagements[later]) }
  }
  // A date beyond the allowance has its override beside it.
  claim every _, case in @cases {
    if case.next is some(hearing) { case.days_left(@today) >= 0 or hearing.override is not none }
  }

pub Diary is Json { is_saved = true }

pub fn Diary.new(today: Day) -> Diary { Diary { today } }

// No line may ask for a later day than this.
pub fn Diary.last_open_day(self) -> Day { @today + days_ahead }

// Whether the case's next hearing takes up any of the span.
fn holds(case: Case, span: Span) -> Bool {
  case.next is some(hearing) and hearing.span.overlaps(span)
}

// The parts of a diary that say whether a hearing can be booked. They needn't keep the diary's
// claims, so an undo can try what it would put back by the very rules that a booking goes by.
data Docket { today: Day, cases: read Map<CaseNumber, Case>, engagements: [Engagement] }

// Whether the court could hear a case then. Its own booking is no obstacle, since that would move.
fn Docket.has_room(self, number: CaseNumber, span: Span) -> Bool {
  span.day > @today
    and span.is_in_session()
    and @cases.all((other_number, other) => other_number == number or not holds(other, span))
}

fn Docket.is_workable(self, number: CaseNumber, span: Span) -> Bool {
  case = @cases.get(number) else return false
  @has_room(number, span)
    and not @engagements.any(one => one.span.overlaps(span) and case.needs(one.lawyer))
}

// Why a hearing can't be booked, or none if it can.
fn Docket.refusal(self, number: CaseNumber, hearing: Hearing) -> Refusal? {
  case = @cases.get(number) else return :no_such_case
  if case.has_reached_trial(@today) { return :reached_trial }
  if not @is_workable(number, hearing.span) { return :not_free }
  days_left = case.days_left_on(hearing.span.day, @today, hearing.is_counted)
  if days_left < 0 and hearing.override is none { :beyond_allowance } else { none }
}

// Whether the case's next hearing, if it has one, could be booked just as it is.
fn Docket.can_stand(self, number: CaseNumber) -> Bool {
  hearing = @cases[number].next else return true
  @refusal(number, hearing) is none
}

fn Diary.docket(self) -> Docket {
  Docket { today: @today, cases: @cases, engagements: @engagements }
}

pub fn Diary.has_room(self, number: CaseNumber, span: Span) -> Bool {
  @docket().has_room(number, span)
}

pub fn Diary.is_workable(self, number: CaseNumber, span: Span) -> Bool {
  @docket().is_workable(number, span)
}

pub fn Diary.refusal(self, number: CaseNumber, hearing: Hearing) -> Refusal? {
  @docket().refusal(number, hearing)
}

// Gives a case its next hearing, in place of any that it had.
pub fn Diary.book(edit self, number: CaseNumber, hearing: Hearing, draft: Draft) {
  claim fails == (old @refusal(number, hearing) is not none)
  claim if fails { identical(self, old self) }
  claim if succeeds {
    @cases.get(number) == Case { ..old @cases[number], next: hearing }
  }

  claim every other, case in old @cases { other == number or @cases.get(other) == case }
  claim @today == old @today and @engagements == old @engagements
  claim if succeeds {
    @orders == old @orders + [Order { change: :booking(number, old @cases[number].next), draft }]
  }

  if @refusal(number, hearing) is some(refusal) { fail refusal }
  @orders.push(Order { change: :booking(number, @cases[number].next), draft })
  @cases[number].next = hearing
}

// Notes that a lawyer will be away, and vacates the hearings that they would miss.
pub fn Diary.note_absence(edit self, period: Period, draft: Draft) {
  claim every day in period.first..=period.last { period.is_noted_on(day, @engagements) }
  claim @today == old @today and @engagements.starts_with(old @engagements)

  vacated = @cases.keys().filter(number => period.hits(@cases[number]))
  @orders.push(Order { change: :absence(period, vacated, @engagements.size), draft })
  vacate(edit @cases, period)
  @engagements += period.new_absences(@engagements)
}

// Takes these times out of a lawyer's engagements. Returns false if they have none then.
pub fn Diary.free(edit self, period: Period, draft: Draft) -> Bool {
  claim result == any engagement in old @engagements { period.touches(engagement) }
  claim if not result { identical(self, old self) }
  claim @today == old @today and identical(@cases, old @cases)

  cuts = period.cuts_in(@engagements)
  if cuts.is_empty() { return false }
  @orders.push(Order { change: :freeing(period, cuts), draft })
  proof pieces_are_apart(period, @engagements)
  @engagements = period.taken_out_of(@engagements)
  true
}

// What would keep a lawyer from the case's next hearing.
fn Diary.conflict(self, case: Case, lawyer: Lawyer) -> Engagement? {
  @engagements.first_where(
    engagement => engagement.lawyer == lawyer and holds(case, engagement.span)
  )
}

// Why a lawyer can't take a case over, or none if they can.
pub fn Diary.counsel_refusal(self, case: Case, lawyer: Lawyer) -> CounselRefusal? {
  if case.has_reached_trial(@today) { return :reached_trial }
  if case.needs(lawyer) { return :has_the_case }

  // The case keeps its date, so taking it mustn't put the lawyer in two places.
  :engaged(try @conflict(case, lawyer))
}

// Gives a case to a lawyer, in place of the one on that side. Returns false if that's refused.
pub fn Diary.change_counsel(edit self, number: CaseNumber, lawyer: Lawyer, draft: Draft) -> Bool {
  case = @cases.get(number) else return false
  if @counsel_refusal(case, lawyer) is not none { return false }
  @orders.push(Order { change: :counsel(number, lawyer, case.lawyer_for(lawyer.side())), draft })
  @cases[number].assign(lawyer.side(), lawyer)
  true
}

// Takes back today's latest order, and returns it.
pub fn Diary.undo(edit self) -> Order? {
  claim if result is none { identical(self, old self) }

  // Only a saved diary that has been tampered with could have an order that fails either step.
  (cases, engagements) = try @before((try @orders.last()).change)
  if @go_back_to(cases, engagements) { @orders.pop() } else { none }
}

// The cases and engagements as they were before a change. It's none if the change doesn't fit them.
fn Diary.before(self, change: Change) -> (Map<CaseNumber, Case>, List<Engagement>)? {
  var cases = copy @cases, engagements = copy @engagements
  match change {
    :booking(number, replaced) => {
      is_over = (try cases.get(number)).has_reached_trial(@today)
      if is_over and replaced is not none { return none }
      cases[number].next = replaced
    }
    :absence(_, vacated, engagements_before) => {
      if engagements_before > engagements.size { return none }
      reinstate(edit cases, vacated)
      engagements.truncate(engagements_before)
    }
    :freeing(period, cuts) => engagements = try period.mended(engagements, cuts)
    :counsel(number, incoming, outgoing) => {
      if not cases.has(number) { return none }
      cases[number].assign(incoming.side(), outgoing)
    }
  }

  (cases, engagements)
}

// Takes these in place of its own, unless they would break one of the court's rules.
fn Diary.go_back_to(
  edit self,
  take cases: Map<CaseNumber, Case>,
  take engagements: List<Engagement>,
) -> Bool {
  spec wanted = Docket { today: old @today, cases: old cases, engagements: old engagements }
  claim result
    == (are_apart(wanted.engagements)
      and every number, _ in wanted.cases { wanted.can_stand(number) })
  claim if result {
    identical(@cases, old cases) and @engagements == old engagements
  } else {
    identical(self, old self)
  }

  claim @today == old @today and @orders == old @orders

  // What the diary has now keeps the rules, so unless an engagement comes back, only the cases that
  // differ need checking.
  is_none_back = @engagements.starts_with(engagements)
  if not is_none_back and has_clash(engagements) { return false }
  docket = Docket { today: @today, cases, engagements }
  is_sound = cases.all(
    (number, case) => (is_none_back and @cases.get(number) == case) or docket.can_stand(number)
  )
  if not is_sound { return false }

  @cases = cases
  @engagements = engagements
  true
}

// The next day on which anything is to be heard.
pub fn Diary.next_sitting(self) -> Day? {
  claim if result is some(day) {
    day > @today and any _, case in @cases { case.next?.span.day == day }
  }

  claim every _, case in @cases {
    if case.next is some(hearing) { result is some(day) and day <= hearing.span.day }
  }

  @cases.values().filter_map(case => case.next?.span.day).min()
}

// The court stays until every case has a date, so that no allowance runs out unseen.
pub fn Diary.can_rise(self) -> Bool {
  spec is_call_done = every _, case in @cases {
    case.next is not none or (case.lost.is_empty() and case.heard.last()?.purpose == :trial)
  }

  claim result == (is_call_done and any _, case in @cases { case.next is not none })

  @next_sitting() is not none and not @cases.any((_, case) => case.awaits_date())
}

// Ends the day, which makes its orders final, and opens the next sitting.
pub fn Diary.rise(edit self) -> Bool {
  claim result == old @can_rise()
  claim if result { @today == old @next_sitting() } else { identical(self, old self) }
  claim every number, case in old @cases {
    @cases.has(number) and @cases[number].days_left(@today) == case.days_left(old @today)
  }

  // The lawyers' engagements stand, no case appears from nowhere, and the day's orders are final.
  claim @engagements == old @engagements
  claim every number, _ in @cases { (old @cases).has(number) }
  claim if result {
    @orders.is_empty() and every _, case in @cases { case.lost.is_empty() }
  }

  // Each hearing, with its override, goes on the record if its day has come, or else stays booked.
  claim every number, case in old @cases {
    if result and case.next is some(due) and due.span.day == @today {
      @cases[number].next is none and @cases[number].heard == case.heard + [due]
    } else {
      @cases[number].next == case.next and @cases[number].heard == case.heard
    }
  }

  claim every number, case in old @cases { has_same_particulars(@cases[number], case) }

  if not @can_rise() { return false }
  day = @next_sitting() else panic("a court that can rise has a next sitting")
  prove every _, case in @cases {
    if case.next is some(hearing) { day <= hearing.span.day }
  }

  var cases = Map<CaseNumber, Case>()
  for number, case in @cases {
    invariant every done, later in cases {
      @cases.has(done) and identical(later, @cases[done].after_waiting(@today, day))
    }

    cases[number] = case.after_waiting(@today, day)
  }

  prove every number, case in cases {
    if case.next is some(hearing) {
      identical(case.next, @cases[number].next) and hearing.span.day > day
    }
  }

  self = Diary { ..self, today: day, cases, orders: [] }
  true
}

// The clerk can't do the rest. Only the made-up county and the tests file cases and engage lawyers,
// which app.stet claims of the page.

// Adds a case that has no date yet. Returns false if it has one, or if its number is taken.
pub fn Diary.file(edit self, number: CaseNumber, case: Case) -> Bool {
  claim result == (not (old @cases).has(number) and case.next is none)
  claim if result { @cases.get(number) == case } else { identical(self, old self) }
  claim every other, kept in old @cases { @cases.get(other) == kept }
  claim @today == old @today and @engagements == old @engagements and @orders == old @orders

  if @cases.has(number) or case.next is not none { return false }
  @cases[number] = case
  true
}

// Notes that a lawyer will be elsewhere. Returns false if they're already spoken for.
pub fn Diary.engage(edit self, engagement: Engagement) -> Bool {
  spec is_engaged = any other in old @engagements { clash(other, engagement) }
  spec is_due = any _, case in old @cases {
    case.needs(engagement.lawyer) and holds(case, engagement.span)
  }

  spec may_be_due = any order in old @orders { (old self).would_block_undo(engagement, order) }
  claim result == not (is_engaged or is_due or may_be_due)
  claim if result {
    @engagements == old @engagements + [engagement]
  } else {
    identical(self, old self)
  }

  claim @today == old @today and identical(@cases, old @cases) and @orders == old @orders

  if @engagements.any(other => clash(other, engagement)) { return false }
  if @cases.any((_, case) => case.needs(engagement.lawyer) and holds(case, engagement.span)) {
    return false
  }

  if @orders.any(order => @would_block_undo(engagement, order)) { return false }
  @engagements.push(engagement)
  true
}

// Whether this order could no longer be undone, once the engagement had been added.
fn Diary.would_block_undo(self, engagement: Engagement, order: Order) -> Bool {
  match order.change {
    // The undo would put the replaced hearing back, so its lawyers have to be free then.
    :booking(number, replaced) => {
      case = @cases.get(number) else return false
      case.needs(engagement.lawyer)
        and replaced is some(hearing)
        and hearing.span.overlaps(engagement.span)
    }
    // These are undone by their places in the list of engagements, which mustn't change meanwhile.
    :absence(_, _, _) | :freeing(_, _) => true
    // The undo would bring the outgoing lawyer back. Refusing them all is the simplest way to
    // keep that lawyer free.
    :counsel(_, _, _) => true
  }
}
