// Reads times of day, offsets from UTC and lengths of time.
import ../timekeeping/moments { Offset, minutes_per_day, minutes_per_hour }
import ./reader { Reader, unreadable }

// Minutes since midnight. It can be 24:00, which is the end of the day.
pub type ClockTime = Int where 0 <= it <= minutes_per_day

// Reads "noon", "9am", "9:30 pm" or "21:30".
pub fn eat_time(edit reader: Reader) -> ClockTime? {
  if reader.eat(["noon", "midday", "12 noon"]) { return 12 * minutes_per_hour }
  if reader.eat(["midnight"]) {
    fail unreadable("Midnight could be either end of the day. Write 0:00 or 24:00.")
  }

  if reader.peek(ahead: 1) is not ":" | "am" | "pm" { return none }

  start = reader.position
  hour = try reader.eat_number()
  minute = read_minutes(edit reader)
  is_morning = reader.eat(["am"])
  is_afternoon = not is_morning and reader.eat(["pm"])
  no_such_time = unreadable("“{reader.typed_since(start)}” isn’t a time of day.")
  if hour > 24 { fail no_such_time }
  if not (is_morning or is_afternoon) {
    return ClockTime.of(hour * minutes_per_hour + minute) else fail no_such_time
  }

  if hour is not 1..=12 { fail no_such_time }
  (hour % 12 + if is_afternoon { 12 } else { 0 }) * minutes_per_hour + minute
}

pub fn read_time(edit reader: Reader) -> ClockTime {
  eat_time(edit reader) else fail reader.expected("a time such as 9:00 or 5pm")
}

// Reads the ":30" that may follow an hour.
fn read_minutes(edit reader: Reader) -> Int {
  if not reader.eat([":"]) { return 0 }
  mistake = reader.expected("minutes from 00 to 59")
  if reader.peek().size == 2 and reader.eat_number() is some(minutes) and minutes < 60 {
    return minutes
  }

  fail mistake
}

// Reads "UTC", "UTC+13" or "GMT-9:30".
pub fn read_offset(edit reader: Reader) -> Offset {
  if not reader.eat(["utc", "gmt"]) { fail reader.expected("an offset such as UTC+13") }
  sign = if reader.eat(["+"]) { 1 } else if reader.eat(["-"]) { -1 } else { return 0 }
  hours = reader.eat_number() else fail reader.expected("a number of hours")
  too_far = unreadable("An offset goes from UTC-14 to UTC+14, with any minutes as in UTC+5:30.")
  if hours > 14 or reader.peek() == "." { fail too_far }
  Offset.of(sign * (hours * minutes_per_hour + read_minutes(edit reader))) else fail too_far
}

const number_words: [Str] = [
  "zero", "one", "two", "three", "four", "five", "six", "seven", "eight", "nine", "ten", "eleven",
  "twelve", "thirteen", "fourteen", "fifteen", "sixteen", "seventeen", "eighteen", "nineteen",
]

const tens_words: [Str] = [
  "twenty", "thirty", "forty", "fifty", "sixty", "seventy", "eighty", "ninety",
]

// There are fewer minutes than this in all of the notepad's years.
const max_count = 100_000_000

// Reads "3", "a", "two" or "forty-five".
pub fn eat_count(edit reader: Reader) -> Int? {
  if reader.eat(["a", "an"]) { return 1 }
  if eat_listed(edit reader, number_words) is some(count) { return count }
  if eat_listed(edit reader, tens_words) is some(tens) {
    reader.eat(["-"])
    return (tens + 2) * 10 + (eat_listed(edit reader, number_words[..10]) else 0)
  }

  count = try reader.eat_number()
  if count > max_count {
    fail unreadable("{count.with_commas()} is too many to count.")
  }

  count
}

fn eat_listed(edit reader: Reader, words: [Str]) -> Int? {
  position = try words.find(reader.peek())
  reader.position += 1
  position
}

// Reads "half an hour", "90 minutes" or "2h 30m", and gives the minutes.
pub fn eat_duration(edit reader: Reader) -> Int? {
  if reader.eat(["half an hour", "half hour", "half - hour"]) { return 30 }
  hours = eat_count_of(edit reader, ["hours", "hour", "hrs", "hr", "h"])
  minutes = reader.attempt(rest => {
    if hours is not none { rest.eat(["and"]) }
    eat_count_of(edit rest, ["minutes", "minute", "mins", "min", "m"])
  })

  if hours is none and minutes is none { return none }
  (hours else 0) * minutes_per_hour + (minutes else 0)
}

pub fn eat_count_of(edit reader: Reader, units: [Str]) -> Int? {
  reader.attempt(rest => {
    count = try eat_count(edit rest)
    if rest.eat(units) { count } else { none }
  })
}
