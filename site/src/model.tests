// Any mix of bookings, absences, freeings, changes of counsel, undos and rises is compared with a
// plain model, which is written from the rules in README.md and keeps each lawyer's time by the
// hour.
import json
import ./calendar { Span }
import ./cases { Case, CaseNumber, Hearing }
import ./diary { Diary, Draft }
import ./fixtures { case, engage, jan, span }
import ./lawyers { Lawyer }
import ./listings
import ./notices
import ./offer

// There are few of each, so that the steps often meet.
const numbers: List<CaseNumber> = [412, 415, 420]
const counsel: List<Lawyer> = [:adeyemi, :pike, :quill]

type Which = Int where 0 <= it <= 2
type Half = whole | am | pm
data Times { who: Which, from: Which, more: Which, half: Half }

type Step =
  | book(which: Which, from: Which, half: Half, is_trial: Bool, is_counted: Bool)
  | book_all
  | away(Times)
  | free(Times)
  | take_over(which: Which, who: Which)
  | undo
  | rise

type Steps = List<Step> where it.size <= 30

data Model {
  // Each case's prosecutor, and then its defender.
  lawyers: Map<CaseNumber, List<Lawyer>>,
  booked: Map<CaseNumber, Hearing> = Map(),
  vacated: Map<CaseNumber, Hearing> = Map(),
  busy: Set<(Lawyer, Int, Int)> = Set(),
  // The day on which a case came for trial, unless it has been booked since.
  tried_on: Map<CaseNumber, Int> = Map(),
}

data World { diary: Diary, model: Model, earlier: List<(Diary, Model)> = [] }

fn busy_hours(diary: Diary) -> Set<(Lawyer, Int, Int)> {
  var busy = Set<(Lawyer, Int, Int)>()
  for engagement in diary.engagements {
    for hour in engagement.span.start / 60..engagement.span.end / 60 {
      busy.add((engagement.lawyer, engagement.span.day, hour))
    }
  }

  busy
}

fn lawyers_in(one: Case) -> List<Lawyer> { [one.prosecutor, one.defender] }

fn World.new() -> World {
  var diary = Diary(jan(4))
  expect diary.file(412, case("Hartley", :adeyemi, :pike))
  expect diary.file(415, Case { ..case("Ferreira", :adeyemi, :quill), used: 89 })
  expect diary.file(420, case("Harlow", :brandt, :pike))
  expect engage(edit diary, :pike, span(jan(6), 1100, 1500))
  expect engage(edit diary, :adeyemi, span(jan(7), 900, 1700))
  lawyers = Map.of(numbers, number => (number, lawyers_in(diary.cases[number])))
  World { diary, model: Model { lawyers, busy: busy_hours(diary) } }
}

fn Half.word(self) -> Str {
  if self == :whole { "" } else { @name }
}

fn World.book(edit self, line: Str, is_counted: Bool) {
  draft = Draft { line: "{line} ! agreed", is_counted }
  made = offer.answer(@diary, draft).offer else {
    // Only a case that has reached trial has no offer.
    expect not @model.vacated.any((number, _) => line.starts_with("{number}"))
    return
  }

  @earlier.push((@diary, @model))
  @diary.book(made.number, made.hearing, draft)
  @model.booked[made.number] = made.hearing
  @model.tried_on.swap_remove(made.number)
  if @model.vacated.swap_remove(made.number)?.purpose == :trial {
    expect made.hearing.purpose == :trial
  }
}

fn World.note(edit self, kind: Str, times: Times) {
  (lawyer, first, last) = (counsel[times.who], times.from + 1, times.from + 1 + times.more)
  var hours = Set<(Lawyer, Int, Int)>()
  for day in first..=last {
    for hour in 9..17 {
      if times.half == :whole or (times.half == :am) == (hour < 13) {
        hours.add((lawyer, @diary.today + day, hour))
      }
    }
  }

  line = "{kind} {lawyer.name} {first}d {last}d {times.half.word()}"
  notice = notices.read(@diary, line) else panic("not a notice")
  (:away(read) | :free(read)) = notice.subject else panic("not a period")
  period = read.period else panic("no days")
  is_refused = kind == "free" and not hours.any(hour => @model.busy.has(hour))
  expect (notice.objection() is not none) == is_refused
  if not is_refused { @earlier.push((@diary, @model)) }
  meant: notices.Request = if kind == "free" { :free(period) } else { :away(period) }
  expect is_refused or notice.verdict == :ready(meant)
  if kind == "free" {
    expect @diary.free(period, Draft { line }) != is_refused
    for hour in hours { @model.busy.swap_remove(hour) }
    return
  }

  hit = @model.booked.filter(
    (number, hearing) => is_due(@model.lawyers[number], hearing.span, hours)
  )
  expect Map.of(listings.hit_by(@diary, period), one => (one.number, one.hearing)) == hit
  @diary.note_absence(period, Draft { line })
  for hour in hours { @model.busy.add(hour) }
  for number, hearing in hit {
    @model.booked.swap_remove(number)
    @model.vacated[number] = hearing
  }
}

fn World.take_over(edit self, number: CaseNumber, lawyer: Lawyer) {
  is_tried = @model.tried_on.get(number) is some(day) and day < @diary.today
  is_busy =
    @model.booked.get(number) is some(hearing) and is_due([lawyer], hearing.span, @model.busy)
  is_refused = is_tried or is_busy or @model.lawyers[number].has(lawyer)

  line = "counsel {number} {lawyer.name}"
  notice = notices.read(@diary, line) else panic("not a notice")
  expect notice.subject == :counsel(notices.Handover { number, incoming: lawyer })
  expect (notice.objection() is not none) == is_refused
  if not is_refused { @earlier.push((@diary, @model)) }
  expect is_refused or notice.verdict == :ready(:counsel(number, lawyer))
  call = listings.call(@diary).map(listing => listing.number)
  expect @diary.change_counsel(number, lawyer, Draft { line }) != is_refused
  expect listings.call(@diary).map(listing => listing.number) == call
  if not is_refused {
    @model.lawyers[number][if lawyer == :adeyemi { 0 } else { 1 }] = lawyer
  }
}

fn is_due(lawyers: [Lawyer], at: Span, hours: Set<(Lawyer, Int, Int)>) -> Bool {
  hours.any(((lawyer, day, hour)) => {
    lawyers.has(lawyer) and day == at.day and at.start / 60 <= hour <= (at.end - 1) / 60
  })
}

fn World.undo(edit self) {
  expect (@diary.undo() is none) == @earlier.is_empty()
  (diary, model) = @earlier.pop() else return
  expect json.encode(@diary) == json.encode(diary)
  @model = model
}

fn World.rise(edit self) {
  if not @diary.rise() { return }
  @earlier.clear()
  today = @diary.today
  for number, hearing in @model.booked {
    if hearing.span.day == today and hearing.purpose == :trial { @model.tried_on[number] = today }
  }

  @model.booked.retain((_, hearing) => hearing.span.day != today)
}

fn World.compare(self) {
  expect busy_hours(@diary) == @model.busy
  call = listings.call(@diary).map(listing => listing.number)
  for number in numbers {
    expect lawyers_in(@diary.cases[number]) == @model.lawyers[number]
    expect @diary.cases[number].next == @model.booked.get(number)
    expect @diary.cases[number].vacated() == @model.vacated.get(number)
    if @model.vacated.has(number) {
      expect call.count(it => it == number) == 1 and not @diary.can_rise()
    }
  }

  expect not @model.booked.any(
    (number, hearing) => is_due(@model.lawyers[number], hearing.span, @model.busy)
  )
}

test "the diary agrees with the model at each step, and the day can be undone to its start" (
  steps: Steps,
) {
  var world = World()
  for step in steps {
    match step {
      :book(which, from, half, is_trial, is_counted) => {
        purpose = if is_trial { "trial" } else { "" }
        world.book("{numbers[which]} {from + 1}d 1h {half.word()} {purpose}", is_counted)
      }
      :book_all => for number in numbers { world.book("{number} 1d 2h", true) }
      :away(times) => world.note("away", times)
      :free(times) => world.note("free", times)
      :take_over(which, who) => world.take_over(numbers[which], counsel[who])
      :undo => world.undo()
      :rise => world.rise()
    }

    world.diary = json.decode<Diary>(json.encode(world.diary))
    world.compare()
  }

  while not world.earlier.is_empty() { world.undo() }
}
