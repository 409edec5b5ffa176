import ./calendar { Span }
import ./fixtures { day, feb, jan }

fn day_for(word: Str, today: Day) -> Day? { (try read("412 {word}").when).day(today) }

expect read("412 3w 30") == Entry { number: 412, when: :after(0, 21), length: 30 }
expect read("  ") == Entry {}

test "wishes come in any order and any capitals, and a reason stays as it was typed" {
  expect read(" 412  FEB12 1H30 pm Motion tue !Dr. Ames is abroad! ") == Entry {
    number: 412,
    when: :on(2, 12),
    length: 90,
    purpose: :motion,
    only_session: :afternoon,
    only_weekday: :tuesday,
    override: "Dr. Ames is abroad!",
  }
}

test "an override needs a reason" {
  expect read("412 3w 30 !" + each("  ", "!", " . ", "…", "\u{ad}")).override is none
}

test "a reason can be short, and in any script" {
  reason = each("ill", "§ 30", "证人")
  expect read("412 3w 30 ! {reason}").override == reason
}

test "intervals are counted from today" {
  expect day_for("10d", jan(8)) == jan(18)
  expect day_for("2w3d", jan(8)) == jan(25)
  expect day_for("1m", jan(8)) == feb(8)
  expect day_for("1m", jan(31)) == feb(28)
  expect day_for("1m1w", jan(8)) == feb(15)
}

test "a date means the next such date" {
  expect day_for("12feb", jan(8)) == feb(12)
  expect day_for("jan8", jan(8)) == day("2028-01-08")
  expect day_for("feb30", jan(8)) is none
}

test "a mistake names its word, and what came before it is still read" {
  expect read("hartley 3w").mistake == :case("hartley")
  expect read("412 3w 30 soon") == Entry { ..read("412 3w 30"), mistake: :wish("soon") }
  expect read("412 3w 30 am pm").mistake == :repeated("pm")
  expect read("412 3w 30 mon tue").mistake == :repeated("tue")
  expect read("412 3w 30 plea trial").mistake == :repeated("trial")
}

test "these aren't intervals" {
  word = each("3", "w", "0d", "-3w", "3d2w", "3ww", "1.5w", "feb", "9999999999999999999w")
  expect read("412 {word} 30").mistake == :when(word)
}

test "these aren't lengths" {
  word = each("0", "1", "32", "185", "4h", "h", "m", "1.5h", "30x")
  expect read("412 3w {word}").mistake == :length(word)
}

test "any length reads back, in minutes or with hours" (length: Length) {
  word = each("{length}", "{length}m", "{length / 60}h{length % 60}")
  expect read("412 3w {word}").length == length
}

test "a line can be changed to ask for any day of the coming year" {
  wanted = jan(8) + each(1..=365)
  entry = read(with_day("412 3w 30 plea", wanted))
  expect entry.when is some(when) and when.day(jan(8)) == wanted
  expect entry.length == 30 and entry.purpose == :plea
}

test "no typing makes the reader panic" (text: Text) {
  entry = read(each("", "412 ", "412 3w ", "412 3w 30 ") + text)
  if entry.when is some(when) and when.day(jan(8)) is some(wanted) { expect wanted > jan(8) }
}

test "the line for a lost hearing reads back as that hearing, on every day that the diary has" {
  today = each(jan(4), jan(60))  // The second has a leap day ahead of it.
  for ahead in 1..=366 {
    (length, purpose) = (5 + ahead % 36 * 5, Purpose.all[ahead % 5])
    lost = Hearing { span: Span { day: today + ahead, start: 570, end: 570 + length }, purpose }
    entry = read(line_for(412, Hearing { ..lost, override: "agreed" }, today))
    expect entry == Entry { number: 412, when: entry.when, length, purpose }
    expect entry.when?.day(today) == today + ahead
  }
}
