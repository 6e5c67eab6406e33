// The parts of a phrase, such as "two working days after Friday noon in Honolulu".
import ../timekeeping/calendar { Direction }
import ../timekeeping/dates { DateRule, Weekday }
import ./places { Place }
import ./times { ClockTime }

pub type DayWords =
  | from_today(days: Int)
  | coming(Weekday)
  | next(Weekday)
  | last(Weekday)
  | in_week(weekday: Weekday, weeks: Int)
  | date(date: DateRule, weekday: Weekday?)

pub table DayPart | from: ClockTime | until: ClockTime {
  whole           | 0               | 1440
  morning         | 360             | 720
  afternoon       | 720             | 1080
  evening         | 1080            | 1440
}

pub type TimeWords = at(ClockTime) | during(DayPart) | opening | closing

pub type Unit = minutes | days | working_minutes | working_days

// A move with a place is made on that place's clock and calendar.
pub data Move { count: Int, unit: Unit, direction: Direction = :forward, place: Place? = none }

// Whether it moves by hours and minutes, and not by days.
pub fn Move.is_of_time(self) -> Bool { @unit is :minutes | :working_minutes }

// "That" is the answer on the line above.
pub type Origin = now | that

pub data Phrase {
  origin: Origin? = none,
  place: Place? = none,
  day: DayWords? = none,
  time: TimeWords? = none,
  moves: List<Move> = [],  // These are in the order that they're made.
  shown_in: Place? = none,
}

// Where the phrase's day and time are read, if it says.
pub fn Phrase.first_place(self) -> Place? {
  @place else @moves.filter_map(move => move.place).first()
}

pub fn Phrase.names(self, place: Place) -> Bool {
  @place == place or @moves.any(move => move.place == place)
}
