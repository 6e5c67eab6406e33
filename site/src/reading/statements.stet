// Reads the lines at the top of the notepad, each of which states one fact about a place.
import ../timekeeping/dates { DateRule, Weekday }
import ../timekeeping/moments { MinuteOfDay, Offset, minutes_per_day, minutes_per_hour }
import ./days { eat_weekday, read_date }
import ./reader { Reader, unreadable }
import ./times { ClockTime, read_offset, read_time }

pub data Statement { place: Text, fact: Fact }

pub type Fact =
  | standard(Offset)
  | season(offset: Offset, start: Change, end: Change?)
  | works(List<Hours>)
  | closes(List<Closure>)

// When a clock is changed, by what it shows just beforehand.
pub data Change { date: DateRule, time: ClockTime }

pub data Hours { weekday: Weekday, opens: MinuteOfDay, closes: Int }

// For a single day, `first` and `last` are the same.
pub data Closure { first: DateRule, last: DateRule, name: Text }

pub const verbs: [Str] = ["is", "works", "closes"]

// This is none for a line that's blank, or only a comment.
pub fn read_statement(line: Str) -> Statement? {
  var reader = Reader(line)
  if reader.is_done() { return none }
  while not reader.is_done() and not verbs.has(reader.peek()) { reader.position += 1 }
  place = reader.typed_since(0)
  if place.is_empty() or reader.is_done() {
    fail unreadable(
      "Begin with a place and then “is”, “works” or “closes”, as in “Suva is UTC+12”."
    )
  }

  // A question ignores these, so it could never match such a name.
  if place.has('(') or place.has(',') or place.has('?') {
    fail unreadable("A place’s name can’t have a comma, a question mark or parentheses in it.")
  }

  fact: Fact = if reader.eat(["works"]) {
    :works(read_week(edit reader))
  } else if reader.eat(["closes on", "closes"]) {
    :closes(read_closures(edit reader))
  } else {
    read_clock(edit reader)
  }

  _ = reader.eat_note()
  reader.finish()
  Statement { place, fact }
}

pub fn is_statement(line: Str) -> Bool {
  (read_statement(line) catch _ { none }) is not none
}

fn read_clock(edit reader: Reader) -> Fact {
  reader.eat(["is"])
  offset = read_offset(edit reader)
  if not reader.eat(["from"]) { return :standard(offset) }
  start = read_change(edit reader)
  end = if reader.eat(["to", "until"]) { some(read_change(edit reader)) } else { none }
  :season(offset, start, end)
}

fn read_change(edit reader: Reader) -> Change {
  reader.eat(["the"])
  date = read_date(edit reader)
  reader.eat(["at"])
  Change { date, time: read_time(edit reader) }
}

// Reads "Mon-Thu 9:00-12:00, 13:00-17:00, Fri 9:00-12:00".
fn read_week(edit reader: Reader) -> List<Hours> {
  var week = List<Hours>(), weekdays = List<Weekday>()
  loop {
    named = eat_weekdays(edit reader)
    if not named.is_empty() { weekdays = named }
    if weekdays.is_empty() { fail reader.expected("days such as Mon-Fri") }
    (opens, closes) = read_opening_times(edit reader)
    for weekday in weekdays { week.push(Hours { weekday, opens, closes }) }
    if not reader.eat([",", "and"]) { return week }
  }
}

// Reads "daily", "Mon, Wed" or "Sun-Thu". A range can run through the end of the week.
fn eat_weekdays(edit reader: Reader) -> List<Weekday> {
  if reader.eat(["daily", "every day"]) { return Weekday.all }
  var weekdays = List<Weekday>()
  while eat_weekday(edit reader) is some(first) {
    last = if reader.eat(["-", "to"]) {
      eat_weekday(edit reader) else fail reader.expected("a weekday")
    } else {
      first
    }

    for step in 0..=(Int(last) - Int(first)).floor_mod(7) {
      weekdays.push(Weekday.all[(Int(first) + step) % 7])
    }

    reader.eat([",", "and"])
  }

  weekdays
}

const half_day = 12 * minutes_per_hour

fn read_opening_times(edit reader: Reader) -> (MinuteOfDay, Int) {
  start = reader.position
  opens =
    MinuteOfDay.of(read_time(edit reader)) else fail unreadable("A day starts at 0:00, not 24:00.")
  opens_as_typed = reader.typed_since(start)
  could_be_pm = minutes_per_hour <= opens < half_day and not reader.has_just_eaten("am")
  if not reader.eat(["-", "to"]) { fail reader.expected("a dash and a closing time") }
  closes = read_time(edit reader)

  // In "1:00-5:00pm", the "pm" may be meant for both ends.
  if could_be_pm and reader.has_just_eaten("pm") and opens + half_day < closes {
    fail unreadable("“{opens_as_typed}” could be morning or afternoon here. Add “am” or “pm”.")
  }

  if opens < closes { return (opens, closes) }

  // "9:00-5:00" is far likelier to be a slip than a shift of twenty hours.
  if not reader.eat(["overnight"]) {
    fail unreadable(
      "These hours don’t end after they start. Write 17:00 or 5pm, or add “overnight”."
    )
  }

  (opens, closes + minutes_per_day)
}

// Reads "6 Feb (Waitangi Day), 25 Dec to 2 Jan (Summer break)".
fn read_closures(edit reader: Reader) -> List<Closure> {
  var closures = List<Closure>()
  loop {
    reader.eat(["the"])
    start = reader.position
    first = read_date(edit reader)
    last = if reader.eat(["to", "-"]) { read_date(edit reader) } else { first }
    default_name = if first.yearly is :easter(_) { reader.typed_since(start) } else { "Holiday" }
    closures.push(Closure { first, last, name: reader.eat_note() else default_name })
    if not reader.eat([",", "and"]) { return closures }
  }
}
