// A search of the register for a day, whose words have to stand together in a row.
import text_search
import time
import unicode
import ./calendar { Weekday }
import ./shorthand

const leap_year = 2028

// The search as a row would write it, if it's just a date such as "Mar 8" or "Mon Mar 8".
pub fn read(search: Str) -> Text? {
  folded = text_search.fold(search)
  words = folded.words().list()
  (month, digits) = match words {
    [month, digits] => (month, digits)
    [weekday, month, digits] if Weekday.all.any(day => weekday == day.name[..3]) => (month, digits)
    else => return none
  }

  index = try shorthand.month_words.find(month)
  date = try time.Date.of(leap_year, index + 1, try digits.parse_digits(10))
  if digits == "{date.day}" { words.join(" ") } else { none }
}

// Whether the text has this whole date, as "Mar 22" and "Omar 2" don't have "mar 2".
pub fn is_in(text: Str, date: Str) -> Bool {
  text_search.find_all(text, date).any(found => {
    is_start = not (text[..found.start].chars.list().last() is some(c) and unicode.is_letter(c))
    is_start and (found.end == text.size or not text[found.end].is_digit())
  })
}
