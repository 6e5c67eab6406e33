// Reads weekdays and dates.
import time
import ../timekeeping/dates { DateRule, Weekday, YearlyDay, first_year, last_year }
import ./reader { Reader, unreadable }

// Any start of a name will do, so long as it has three letters, as "Sept" and "Thurs" do.
fn is_short_for(word: Str, name: Str) -> Bool {
  word.size >= 3 and name.lower_ascii().starts_with(word)
}

pub fn eat_weekday(edit reader: Reader) -> Weekday? {
  word = reader.peek()
  weekday = try Weekday.all.first_where(day => is_short_for(word, day.title))
  reader.position += 1
  weekday
}

fn eat_month(edit reader: Reader) -> Int? {
  word = reader.peek()
  index = try time.month_names.find_where(name => is_short_for(word, name))
  reader.position += 1
  index + 1
}

// A date with no year only has to exist in this one.
const leap_year = 2000

// Reads "15 Jan", "January 15th, 2027", "2027-01-15", "last Sunday of September" or "Good Friday".
pub fn eat_date(edit reader: Reader) -> DateRule? {
  start = reader.position
  date = try reader.attempt(rest => {
    if rest.peek().size == 4 and rest.peek(ahead: 1) == "-" { return eat_iso_date(edit rest) }
    yearly = try eat_yearly_day(edit rest)
    DateRule { yearly, year: eat_year(edit rest) }
  })

  year = date.year else leap_year
  if not (first_year <= year <= last_year) {
    fail unreadable("The notepad covers the years {first_year} to {last_year}.")
  }

  if date.yearly.in_year(year) is none {
    fail unreadable("There’s no such date as “{reader.typed_since(start)}”.")
  }

  date
}

pub fn read_date(edit reader: Reader) -> DateRule {
  eat_date(edit reader) else fail reader.expected("a date such as 25 Dec or first Monday of June")
}

fn eat_iso_date(edit reader: Reader) -> DateRule? {
  year = try reader.eat_number()
  if not reader.eat(["-"]) { return none }
  month = try reader.eat_number()
  if not reader.eat(["-"]) { return none }
  DateRule { yearly: :fixed(month, try reader.eat_number()), year }
}

fn eat_yearly_day(edit reader: Reader) -> YearlyDay? {
  if reader.peek_number() is not none and reader.peek(ahead: 1) == "/" {
    fail unreadable(
      "Dates with slashes read differently around the world. Name the month, as in 3 April."
    )
  }

  if reader.eat(["good friday"]) { return :easter(-2) }
  if reader.eat(["easter monday"]) { return :easter(1) }
  if reader.eat(["easter sunday", "easter"]) { return :easter(0) }

  reader.attempt(rest => eat_counted_weekday(edit rest)) else eat_day_and_month(edit reader)
}

const ordinals: [Str] = ["first", "second", "third", "fourth"]
const short_ordinals: [Str] = ["1 st", "2 nd", "3 rd", "4 th"]

fn eat_counted_weekday(edit reader: Reader) -> YearlyDay? {
  count = eat_ordinal(edit reader)
  if count is none and not reader.eat(["last"]) { return none }
  weekday = try eat_weekday(edit reader)
  if not reader.eat(["of", "in"]) { return none }
  month = try eat_month(edit reader)
  if count is some(nth) { :nth(nth, weekday, month) } else { :last(weekday, month) }
}

fn eat_ordinal(edit reader: Reader) -> Int? {
  for index, ordinal in ordinals {
    if reader.eat([ordinal, short_ordinals[index]]) { return index + 1 }
  }

  none
}

fn eat_day_and_month(edit reader: Reader) -> YearlyDay? {
  if eat_month(edit reader) is some(month) {
    return :fixed(month, try eat_day_of_month(edit reader))
  }

  day = try eat_day_of_month(edit reader)
  reader.eat(["of"])
  :fixed(try eat_month(edit reader), day)
}

fn eat_day_of_month(edit reader: Reader) -> Int? {
  day = try reader.eat_number()
  reader.eat(["st", "nd", "rd", "th"])
  day
}

fn eat_year(edit reader: Reader) -> Int? {
  reader.attempt(rest => {
    // In a list, what follows a comma may be the start of another date, such as 2027-01-15.
    if rest.eat([","]) and rest.peek(ahead: 1) == "-" and rest.peek(ahead: 3) == "-" { return none }
    if rest.peek().size == 4 { rest.eat_number() } else { none }
  })
}
