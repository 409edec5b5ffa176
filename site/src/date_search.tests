import ./fixtures { jan }
import ./wording

test "every day is read as the rows write it, with or without its weekday" {
  for day in jan(1)..jan(1) + 2 * 366 {
    written = wording.short_date(day)
    for typed in [written[..], written[4..]] {
      expect read(typed) == typed.lower_ascii() and is_in("Plea, {written}", typed)
    }
  }
}

test "no other search is a date" {
  search = each("", "mar", "mar 412", "mar 0", "mar 08", "feb 30", "8 mar", "plea mar 8", "mar 8 x")
  expect read(search) is none
}

expect not is_in(each("Mon Mar 22", "Omar 2", ""), "mar 2")
expect is_in("Mar 22, or else MAR 2.", "mar 2")
