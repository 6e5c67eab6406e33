// How days, times and lengths are written. A weekday is always spelled out.
import time
import ../timekeeping/clock { ClockChange, WallClock }
import ../timekeeping/dates { date_of, weekday_of }
import ../timekeeping/moments {
  Day, Instant, LocalTime, Offset, Span, local_time, minutes_per_day, minutes_per_hour,
}

pub fn time_text(minute: Int) -> Text {
  "{(minute / minutes_per_hour).zero_pad(2)}:{(minute % minutes_per_hour).zero_pad(2)}"
}

// "8 Jan". Given `this_year`, a day in any other has its own, as in "1 Jan 2028".
pub fn date_text(day: Day, this_year: Int? = none) -> Text {
  date = date_of(day)
  words = "{date.day} {time.month_names[date.month - 1][..3]}"
  if this_year is none or this_year == date.year { words } else { "{words} {date.year}" }
}

// "Friday 8 Jan"
pub fn day_text(day: Day, this_year: Int? = none) -> Text {
  "{weekday_of(day).title} {date_text(day, this_year: this_year)}"
}

pub fn year_at(clock: WallClock, instant: Instant) -> Int { date_of(clock.local(instant).day).year }

// "Friday 8 January 2027"
pub fn long_day_text(day: Day) -> Text {
  date = date_of(day)
  "{weekday_of(day).title} {date.day} {time.month_names[date.month - 1]} {date.year}"
}

// "Friday 8 Jan, 12:00"
pub fn local_text(local: LocalTime) -> Text { "{day_text(local.day)}, {time_text(local.minute)}" }

// "12:00", or "02:30 (later)" if the clock shows that twice. The note is the one that a line takes.
pub fn clock_text(clock: WallClock, instant: Instant) -> Text {
  local = clock.local(instant)
  :repeated(earlier, _) = clock.find(local) else return time_text(local.minute)
  "{time_text(local.minute)} ({if instant == earlier { "earlier" } else { "later" }})"
}

// "Friday 8 Jan, 12:00", or "Sunday 4 Apr, 02:30 (later)"
pub fn moment_text(clock: WallClock, instant: Instant, this_year: Int? = none) -> Text {
  "{day_text(clock.local(instant).day, this_year: this_year)}, {clock_text(clock, instant)}"
}

// "Friday 8 January 2027, 12:00"
pub fn long_moment_text(clock: WallClock, instant: Instant) -> Text {
  "{long_day_text(clock.local(instant).day)}, {clock_text(clock, instant)}"
}

// "09:00–10:00", or "23:00 to Sunday 01:00" if it runs into another day. A week on, it has the
// date.
pub fn hours_text(clock: WallClock, span: Span, this_year: Int? = none) -> Text {
  hours_pieces(clock, span, this_year: this_year).join(" ")
}

// The same words, with an end on another day as a piece of its own.
pub fn hours_pieces(clock: WallClock, span: Span, this_year: Int? = none) -> List<Text> {
  from = clock_text(clock, span.from)
  (last_day, until) = end_of(clock, span)
  match last_day - clock.local(span.from).day {
    0 => ["{from}–{until}"]
    1..=6 => ["{from} to", "{weekday_of(last_day).title} {until}"]
    else => ["{from} to", end_text(clock, span, this_year: this_year)]
  }
}

// "Friday 8 Jan, 24:00"
pub fn end_text(clock: WallClock, span: Span, this_year: Int? = none) -> Text {
  (day, until) = end_of(clock, span)
  "{day_text(day, this_year: this_year)}, {until}"
}

// An end is read from the last minute, in case the day ends or the clock goes forward right then.
// That would be in doubt where the clock goes back.
fn end_of(clock: WallClock, span: Span) -> (Day, Text) {
  (last, next) = (clock.local(span.until - 1), clock.local(span.until))
  if clock.find(next) is :repeated(_, _) { return (next.day, clock_text(clock, span.until)) }
  (last.day, time_text(last.minute + 1))
}

// "Friday 8 Jan, 09:00–10:00"
pub fn span_text(clock: WallClock, span: Span, this_year: Int? = none) -> Text {
  day = day_text(clock.local(span.from).day, this_year: this_year)
  "{day}, {hours_text(clock, span, this_year: this_year)}"
}

// "Friday 8 January 2027", and the last day too if that's another.
pub fn days_text(clock: WallClock, span: Span) -> Text {
  (first, last) = (clock.local(span.from).day, clock.local(span.until - 1).day)
  if first == last {
    long_day_text(first)
  } else {
    "{long_day_text(first)} to {long_day_text(last)}"
  }
}

// "UTC+13" or "UTC−9:30"
pub fn offset_text(offset: Offset) -> Text {
  if offset == 0 { return "UTC" }
  (hours, minutes) = (offset.abs() / minutes_per_hour, offset.abs() % minutes_per_hour)
  sign = if offset < 0 { "−" } else { "+" }
  if minutes == 0 { "UTC{sign}{hours}" } else { "UTC{sign}{hours}:{minutes.zero_pad(2)}" }
}

// "1 hour 30 minutes"
pub fn duration_text(total: Int) -> Text {
  hours = (total / minutes_per_hour).with_noun("hour", "hours")
  minutes = (total % minutes_per_hour).with_noun("minute", "minutes")
  if total < minutes_per_hour { return minutes }
  if total % minutes_per_hour == 0 { hours } else { "{hours} {minutes}" }
}

// "forward from 02:00 to 03:00"
pub fn change_text(change: ClockChange) -> Text {
  (before, after) = (local_time(change.at, change.before), local_time(change.at, change.after))
  way = if change.after > change.before { "forward" } else { "back" }
  if (change.after - change.before).abs() > minutes_per_day / 2 {
    return "{way} from {local_text(before)} to {local_text(after)}"
  }

  "{way} from {time_text(before.minute)} to {time_text(after.minute)}"
}

// "Apia, Auckland and Honolulu"
pub fn list_text(items: [Text]) -> Text {
  if items.size < 2 { return items.join("") }
  "{items[..items.size - 1].join(", ")} and {items[items.size - 1]}"
}

expect local_text(LocalTime { day: 20_826, minute: 545 }) == "Friday 8 Jan, 09:05"
expect long_day_text(20_826) == "Friday 8 January 2027"

expect hours_text(WallClock { standard: 0, line: 1 }, Span { from: 1380, until: 1440 })
  == "23:00–24:00"

expect hours_text(WallClock { standard: 30, line: 1 }, Span { from: 1380, until: 1440 })
  == "23:30 to Friday 00:30"

expect offset_text(0) == "UTC" and offset_text(780) == "UTC+13" and offset_text(-30) == "UTC−0:30"
expect [0, 60, 121].map(duration_text) == ["0 minutes", "1 hour", "2 hours 1 minute"]
expect change_text(ClockChange { at: 60, before: 60, after: 0 }) == "back from 02:00 to 01:00"
expect list_text(["A"]) == "A" and list_text(["A", "B", "C"]) == "A, B and C"
