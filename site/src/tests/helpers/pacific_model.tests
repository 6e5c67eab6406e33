// A slow model of the offices in `pacific`. It takes their clocks from the time zone database. Keep
// it apart from the code that it checks.
import tzdata
import zone { Zone }
import ../../timekeeping/dates { date_of }
import ./settings { new_year, pacific }

// Days count from 1 January 2027, which is a Friday, and only go as far as November.
pub table City | zone: Str          | days_off: [Str] | holidays: [Int] {
  apia         | "Pacific/Apia"     | ["Sat", "Sun"]  | [151]
  auckland     | "Pacific/Auckland" | ["Sat", "Sun"]  | [36, 84, 87]
  honolulu     | "Pacific/Honolulu" | ["Sat", "Sun"]  | [17]
  riyadh       | "Asia/Riyadh"      | ["Fri", "Sat"]  | []
}

pub fn City.zone_rules(self) -> Zone { tzdata.load(@zone) else panic("that's a zone") }

pub fn City.offset_at(self, instant: Int) -> Int {
  moment = Moment.checked_from_ms(instant * 60_000) else panic("that's a moment")
  @zone_rules().offset_at(moment).seconds / 60
}

// This is only right for a time that's more than an hour from a clock change.
pub fn City.instant_showing(self, reading: Int) -> Int {
  reading - @offset_at(reading - @offset_at(reading))
}

pub fn City.working_days_from(self, instant: Int, count: Int, sign: Int) -> Int {
  var reading = instant + @offset_at(instant), left = count
  while left > 0 {
    reading += sign * 1440
    day = (reading - new_year).floor_div(1440)
    weekday = ["Fri", "Sat", "Sun", "Mon", "Tue", "Wed", "Thu"][day.floor_mod(7)]
    if not @days_off.has(weekday) and not @holidays.has(day) { left -= 1 }
  }

  @instant_showing(reading)
}

// Riyadh's two shifts touch, and Auckland's clocks change during its night shift.
pub const busy_desks = pacific.at(new_year).adding("""
  Auckland works Sat 22:00-6:00 overnight
  Riyadh works Sun-Thu 16:00-18:00, 19:00-24:00
  """)

// Whether the office is open in `busy_desks`.
pub fn City.is_open_at(self, rules: Zone, instant: Int) -> Bool {
  moment = Moment.checked_from_ms(instant * 60_000) else panic("that's a moment")
  reading = instant + rules.offset_at(moment).seconds / 60 - new_year
  (day, minute) = (reading.floor_div(1440), reading.floor_mod(1440))
  weekday = ["Fri", "Sat", "Sun", "Mon", "Tue", "Wed", "Thu"][day.floor_mod(7)]
  if self == :auckland and weekday == "Sat" { return minute >= 1320 and not @holidays.has(day) }
  if self == :auckland and weekday == "Sun" { return minute < 360 and not @holidays.has(day - 1) }
  if @days_off.has(weekday) or @holidays.has(day) { return false }
  match self {
    :apia => 480 <= minute < 990
    :auckland => 540 <= minute < 1020
    :honolulu => 480 <= minute < 1020
    :riyadh => 480 <= minute < 1080 or minute >= 1140
  }
}

// Finds a date with no year by turning the calendar's pages from `start` on.
pub fn next_with_date_of(named: Int, start: Int) -> Int {
  var day = start
  while (date_of(day).month, date_of(day).day) != (date_of(named).month, date_of(named).day) {
    day += 1
  }

  day
}
