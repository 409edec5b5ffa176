// Makes up a busy diary. It goes through the diary's own methods, so it keeps the same rules.
import random
import ./calendar { Day, Session, Span, closure, day_closure, first_court_day }
import ./cases { Case, CaseNumber, Hearing, Purpose }
import ./cast
import ./diary { Diary, Draft }
import ./lawyers { Duty, Engagement, Lawyer }

const seed = 412
const busy_days = 63
const engaged_days = 112

type Builder { diary: Diary, dice: random.Rng, surnames: List<Text>, numbers: List<CaseNumber> }

// A diary that's open at the first court day on or after `date`.
pub fn diary_for(date: Day) -> Diary {
  today = first_court_day(date)

  // Everything is booked the evening before, and the court then rises into today.
  var builder = Builder(Diary(today - 1))
  builder.list_first_call(today)
  builder.obstruct_first_case(first_court_day(today + 21))
  for day in today + 1..today + engaged_days { builder.engage_lawyers(day) }
  for day in today + 1..today + busy_days {
    for session in Session.all { builder.fill(day, session) }
  }

  if not builder.diary.rise() { panic("every made-up case has a date") }
  builder.diary
}

fn Builder.new(diary: Diary) -> Builder {
  var dice = random.new(seed)
  var surnames = copy cast.surnames
  var numbers = List.filled_by(300, index => CaseNumber(100 + index))
  dice.shuffle(edit surnames)
  dice.shuffle(edit numbers)
  Builder { diary, dice, surnames, numbers }
}

fn Builder.pick<T: Copy>(edit self, choices: [T]) -> T { choices[@dice.below(choices.size)] }

fn Builder.list_first_call(edit self, today: Day) {
  for place, (number, case) in cast.first_call {
    start = Session.morning.opens + place * 15
    @file(number, case)
    @book(number, Hearing { span: Span { day: today, start, end: start + 15 } })
  }
}

// The page suggests “412 3w 30” as a first try, so that should have some days to skip.
fn Builder.obstruct_first_case(edit self, day: Day) {
  next_day = first_court_day(day + 1)
  @engage(:pike, day, 9, 17, :other_trial)
  @add_case(Span { day: next_day, start: Session.morning.opens, end: Session.morning.closes })
  @engage(:adeyemi, next_day, 13, 17, :grand_jury)
}

fn Builder.engage_lawyers(edit self, day: Day) {
  if day_closure(day) is not none { return }
  for lawyer in Lawyer.all {
    usual: Duty = if cast.prosecutors.has(lawyer) { :grand_jury } else { :jail_visits }
    match @dice.below(20) {
      0 => @engage(lawyer, day, 9, 17, :other_trial)
      1 => @engage(lawyer, day, 9, 17, :leave)
      2 => @engage(lawyer, day, 9, 13, :juvenile_court)
      3 => @engage(lawyer, day, 9, 11, :traffic_court)
      4 => @engage(lawyer, day, 11, 15, :appeal)
      5 => @engage(lawyer, day, 13, 17, usual)
      else => {}
    }
  }
}

fn Builder.engage(edit self, lawyer: Lawyer, day: Day, from_hour: Int, to_hour: Int, duty: Duty) {
  span = Span { day, start: from_hour * 60, end: to_hour * 60 }

  // One that clashes is simply left out.
  _ = @diary.engage(Engagement { lawyer, span, duty })
}

// Adds up to three hearings. The further off the session is, the emptier it tends to be.
fn Builder.fill(edit self, day: Day, session: Session) {
  if closure(day, session) is not none { return }

  // A few sessions are left clear, so that an urgent trial has somewhere to go.
  if @dice.below(7) == 0 { return }
  var start = session.opens
  for _ in 0..3 {
    if start == session.closes or @dice.below(2 * busy_days) < day - @diary.today { continue }
    end = min(start + @pick([15, 20, 30, 45, 45, 60, 60, 90, 120, 150]), session.closes)
    @add_case(Span { day, start, end })
    start = end
  }
}

// Makes up a case to be heard then, if the court and two lawyers are free, and a name is left.
fn Builder.add_case(edit self, span: Span) {
  prosecutor = @free_lawyer(cast.prosecutors, span) else return
  defender = @free_lawyer(cast.defenders, span) else return
  number = @numbers.pop() else return
  if not @diary.has_room(number, span) { return }
  surname = @surnames.pop() else return
  first_name = @pick(cast.first_names)
  (charge, allowance) = @pick(cast.charges)
  used = u32(@dice.below(Int(allowance) - (span.day - @diary.today)))
  @file(number, Case { first_name, surname, charge, prosecutor, defender, allowance, used })

  purpose = if span.minutes() >= 120 {
    Purpose.trial
  } else {
    @pick<Purpose>([:status, :plea, :bail, :motion])
  }

  @book(number, Hearing { span, purpose })
}

fn Builder.free_lawyer(edit self, side: [Lawyer], span: Span) -> Lawyer? {
  busy = @diary.engagements
    .filter(engagement => engagement.span.overlaps(span))
    .map(engagement => engagement.lawyer)
  free = side.filter(lawyer => not busy.has(lawyer))
  if free.is_empty() { none } else { @pick(free) }
}

fn Builder.file(edit self, number: CaseNumber, case: Case) {
  if not @diary.file(number, case) { panic("each made-up case has its own number") }
}

fn Builder.book(edit self, number: CaseNumber, hearing: Hearing) {
  @diary.book(number, hearing, Draft {}) catch _ { panic("a made-up hearing broke a rule") }
}
