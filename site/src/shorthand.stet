// Reads the clerk's line: a case, an interval and a length, and then any other wishes.
//
//     412 3w 30
//     412 feb12 1h30 motion pm ! witness abroad
import time
import unicode
import ./calendar { Day, Length, Session, Weekday, date_of }
import ./cases { CaseNumber, Hearing, Purpose, Reason }
import ./wording

pub const month_words = [
  "jan", "feb", "mar", "apr", "may", "jun", "jul", "aug", "sep", "oct", "nov", "dec",
]

pub type When = after(months: Int, days: Int) | on(month: Int, day: Int)

// A word that couldn't be read, by what was expected in its place.
pub type Mistake = case(Text) | when(Text) | length(Text) | wish(Text) | repeated(Text)

// As much of the line as could be read. It's usually unfinished, since it's read at every key.
pub data Entry {
  number: Int? = none,
  when: When? = none,
  length: Length? = none,
  purpose: Purpose? = none,
  only_session: Session? = none,
  only_weekday: Weekday? = none,
  override: Reason? = none,
  mistake: Mistake? = none,
}

// Stray marks and invisible characters aren't a reason.
spec fn says_something(text: Str) -> Bool {
  any c in text.chars { unicode.is_letter(c) or unicode.is_digit(c) }
}

pub fn read(line: Str) -> Entry {
  // An override is deliberate. No line has one unless the clerk typed its mark and a reason.
  claim if result.override is not none { line.has('!') }
  claim if result.override is some(given) { says_something(given) }

  (request, reason) = line.cut('!')
  var entry = Entry { override: read_reason(reason else "") }
  for word in request.words() {
    entry.mistake = entry.add(word.lower_ascii())
    if entry.mistake is not none { break }
  }

  entry
}

fn read_reason(text: Str) -> Reason? {
  claim if result is some(given) { says_something(given) }

  reason = try Reason.of(text.trim())
  if reason.chars.any(c => unicode.is_letter(c) or unicode.is_digit(c)) { reason } else { none }
}

fn Entry.add(edit self, word: Str) -> Mistake? {
  if @number is none {
    @number = number_of(word) else return :case(word)
  } else if @when is none {
    @when = read_when(word) else return :when(word)
  } else if @length is none {
    @length = read_length(word) else return :length(word)
  } else {
    return @add_wish(word)
  }

  none
}

fn Entry.add_wish(edit self, word: Str) -> Mistake? {
  if Purpose.from_name(word) is some(purpose) {
    if @purpose is not none { return :repeated(word) }
    @purpose = purpose
  } else if word is "am" | "pm" {
    if @only_session is not none { return :repeated(word) }
    @only_session = if word == "am" { :morning } else { :afternoon }
  } else if Weekday.all.first_where(day => word == day.name or word == day.name[..3]) is some(day) {
    if @only_weekday is not none { return :repeated(word) }
    @only_weekday = day
  } else {
    return :wish(word)
  }

  none
}

// No number in the shorthand needs more than 16 bits, and the limit keeps sums from overflowing.
fn number_of(digits: Str) -> Int? { Int(try u16.of(try digits.parse_digits(10))) }

// Takes a count and its unit off the front of a word, such as "2w" from "2w3d". If the unit isn't
// there, the count is 0.
fn take_unit(word: Str, unit: u8) -> (Int, Str)? {
  (digits, some(rest)) = word.cut(unit) else return (0, word)
  (try number_of(digits), rest)
}

pub fn read_when(word: Str) -> When? { read_date(word) else read_interval(word) }

// Reads 10d, 3w, 2m, or several together, as in 2w3d.
fn read_interval(word: Str) -> When? {
  (months, after_months) = try take_unit(word, 'm')
  (weeks, after_weeks) = try take_unit(after_months, 'w')
  (days, rest) = try take_unit(after_weeks, 'd')
  if not rest.is_empty() or months + weeks + days == 0 { return none }
  :after(months, weeks * 7 + days)
}

// Reads feb12 or 12feb.
fn read_date(word: Str) -> When? {
  for index, month in month_words {
    digits = word.strip_prefix(month) else word.strip_suffix(month) else continue
    return :on(index + 1, try number_of(digits))
  }

  none
}

// Reads 45, 45m, 2h or 1h30.
fn read_length(word: Str) -> Length? {
  (hours, rest) = try take_unit(word, 'h')
  minutes = if rest.is_empty() { 0 } else { try number_of(rest.strip_suffix("m") else rest) }
  Length.of(hours * 60 + minutes)
}

// The day that's meant. A date means its next occurrence, and is none if it has none by next year.
pub fn When.day(self, today: Day) -> Day? {
  now = date_of(today)
  date = match self {
    :after(months, days) => try (try now.plus_months(months)).plus_days(days)
    :on(month, day) => {
      dates = [now.year, now.year + 1].filter_map(year => time.Date.of(year, month, day))
      try dates.first_where(candidate => candidate > now)
    }
  }

  date.day_number()
}

pub fn date_word(day: Day) -> Text { "{month_words[date_of(day).month - 1]}{date_of(day).day}" }

// The same line, but asking for this day.
pub fn with_day(line: Str, day: Day) -> Text {
  var words = List<Text>()
  for word in line.words() {
    words.push(if words.size == 1 { date_word(day) } else { word })
  }

  words.join(" ")
}

// The line that asks for a hearing like this one, from its own day on.
pub fn line_for(number: CaseNumber, hearing: Hearing, today: Day) -> Text {
  day = hearing.span.day

  // A date has no year, so on the diary's last day it may mean tomorrow.
  is_plain = read_date(date_word(day))?.day(today) == day
  day_word = if is_plain { date_word(day) } else { "{day - today}d" }
  "{number} {day_word} {wording.short_length(hearing.span.minutes())} {hearing.purpose.name}"
}
