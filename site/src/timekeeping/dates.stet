// Weekdays, dates, and the rules by which a day comes round each year.
import time { Date, Month }
import ./moments { Day }

// The notepad answers for these years.
pub const first_year = 1970
pub const last_year = 2099
pub const first_day: Day = 0
pub const last_day: Day = 47_481

pub table Weekday | title: Str {
  monday          | "Monday"
  tuesday         | "Tuesday"
  wednesday       | "Wednesday"
  thursday        | "Thursday"
  friday          | "Friday"
  saturday        | "Saturday"
  sunday          | "Sunday"
}

pub fn is_in_range(day: Day) -> Bool { first_day <= day <= last_day }

// Day 0 was a Thursday.
pub fn weekday_of(day: Day) -> Weekday { Weekday.all[(day.floor_mod(7) + 3) % 7] }

pub fn on_or_after(day: Day, weekday: Weekday) -> Day {
  claim weekday_of(result) == weekday and day <= result < day + 7

  day + (Int(weekday) - Int(weekday_of(day))).floor_mod(7)
}

pub fn monday_of(day: Day) -> Day { on_or_after(day - 6, :monday) }

pub fn date_of(day: Day) -> Date { Date.from_day_number(day) }

pub fn day_of(year: Int, month: Int, day: Int) -> Day? { Date.of(year, month, day)?.day_number() }

type WeekOfMonth = Int where 1 <= it <= 4

pub type YearlyDay =
  | fixed(month: Int, day: Int)
  | nth(count: WeekOfMonth, weekday: Weekday, month: Month)
  | last(weekday: Weekday, month: Month)
  | easter(days_after: i8)

// This is none in a year that has no such day, as for 29 February.
pub fn YearlyDay.in_year(self, year: Int) -> Day? {
  match self {
    :fixed(month, day) => day_of(year, month, day)
    :nth(count, weekday, month) => on_or_after(try day_of(year, month, 7 * count - 6), weekday)
    :last(weekday, month) =>
      on_or_after(try day_of(year, month, time.days_in_month(year, month) - 6), weekday)
    :easter(days_after) => (try easter_sunday(year)) + days_after
  }
}

// Whether this falls in an earlier month than the other, whatever the year.
pub fn YearlyDay.is_in_month_before(self, other: YearlyDay) -> Bool {
  @months().1 < other.months().0
}

// The first and last months that it can fall in.
fn YearlyDay.months(self) -> (Int, Int) {
  match self {
    :fixed(month, _) => (month, month)
    :nth(_, _, month) | :last(_, month) => (month, month)
    :easter(_) => (3, 4)
  }
}

// A date as someone wrote it. Without a year, it comes round every year.
pub data DateRule { yearly: YearlyDay, year: Int? = none }

// Every day that the rule gives. That includes a year on each side of the notepad's range, since a
// season or a holiday can run over New Year.
pub fn DateRule.days(self) -> List<Day> {
  claim never panics
  claim if @year is some(only) { result.first() == @yearly.in_year(only) }
  claim every year in first_year..=last_year {
    if @year is none and @yearly.in_year(year) is some(day) { result.has(day) }
  }

  // They're in order, and a date never comes round twice in 60 days.
  claim every later in 0..result.size {
    every earlier in 0..later { result[earlier] + 60 < result[later] }
  }

  var days = List<Day>()
  for year in (@year else first_year - 1)..=(@year else last_year + 1) {
    invariant every day in days {
      any done in (@year else first_year - 1)..year { @yearly.in_year(done) == day }
    }

    prove every done in first_year - 1..year { are_occurrences_apart(@yearly, done, year) } by {
      occurrences_are_apart(@yearly, done, year)
    }

    if @yearly.in_year(year) is some(day) { days.push(day) }
  }

  days
}

spec fn are_occurrences_apart(yearly: YearlyDay, earlier: Int, later: Int) -> Bool {
  one = yearly.in_year(earlier) else return true
  other = yearly.in_year(later) else return true
  one + 60 < other
}

proof fn occurrences_are_apart(yearly: YearlyDay, earlier: Int, later: Int) {
  require earlier < later
  claim are_occurrences_apart(yearly, earlier, later)
}

pub fn DateRule.first_from(self, start: Day) -> Day? { @days().first_where(day => day >= start) }

// Western Easter is the Sunday after the church's spring full moon. This is Lichtenberg's form of
// Gauss's formula for that moon.
fn easter_sunday(year: Int) -> Day? {
  century = year / 100
  moon_shift = 15 + (3 * century + 3) / 4 - (8 * century + 13) / 25
  lunar_year = year % 19
  moon_age = (19 * lunar_year + moon_shift) % 30
  full_moon = (try day_of(year, 3, 21)) + moon_age - (moon_age + lunar_year / 11) / 29
  on_or_after(full_moon + 1, :sunday)
}
