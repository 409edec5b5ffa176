// Reads a line that's about a lawyer and not a case, and says what's in the way of noting it.
//
//     away pike mar8 mar12
//     free pike mar10 pm
import ./calendar { Day }
import ./diary { Diary }
import ./lawyers { Lawyer }
import ./offer
import ./periods { Hours, Period }
import ./shorthand

pub type Kind = away | free

// It fills in as the line grows, so that the diary can follow each word.
pub data Notice {
  kind: Kind,
  lawyer: Lawyer? = none,
  first: Day? = none,
  period: Period? = none,
  // Why Enter wouldn't note anything.
  objection: Text? = none,
}

// It's none if the line is of any other kind.
pub fn read(diary: Diary, line: Str) -> Notice? {
  lowered = line.lower_ascii()
  words = lowered.words().list()
  var notice = Notice { kind: try Kind.from_name(try words.first()) }
  notice.objection = notice.fill_in(diary, words[1..])
  notice
}

fn Notice.fill_in(edit self, diary: Diary, words: [Str]) -> Text? {
  name = words.first() else return "Which lawyer? Add a surname, or its first letters."
  lawyer = Lawyer.all.first_where(one => one.name.starts_with(name))
    else return "There is no lawyer “{name}”."
  @lawyer = lawyer

  var days = List<Day>(), hours = Hours.whole_day
  for word in words[1..] {
    if hours != :whole_day {
      return "“{word}” can’t follow {hours.name}, which ends the line."
    }

    if word is "am" | "pm" {
      hours = if word == "am" { :am } else { :pm }
      continue
    }

    if days.size == 2 {
      return "“{word}” can’t follow the last day. Only am or pm can."
    }

    when = shorthand.read_when(word) else return "“{word}” isn’t a day. Try 10d, 3w, 2m or feb12."
    day = when.day(diary.today) else return "There is no such date in the coming year."
    if day > offer.last_open_day(diary) { return "The diary only runs a year ahead." }
    days.push(day)
    @first = days[0]
  }

  first = days.first() else return "Which day? Add one: 10d, 3w, 2m or feb12."
  last = days[days.size - 1]
  if last < first { return "The last day is before the first." }
  period = Period { lawyer, first, last, hours }
  @period = period
  if @kind == :away or diary.engagements.any(away => period.touches(away)) { return none }
  "{lawyer.title} has no engagement at any of those times."
}
