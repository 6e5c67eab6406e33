// Time is counted in whole minutes. An instant is the same all over the world, and a local time is
// what one place's wall clock and calendar show.

pub const minutes_per_hour = 60
pub const minutes_per_day = 1440

// Minutes since the start of 1970 in UTC. The limit is some 19,000 years, far past any date that
// can be typed, and lets the prover see that reading a clock can't overflow.
pub type Instant = Int where -10_000_000_000 <= it <= 10_000_000_000

// Days since 1 January 1970.
pub type Day = Int

pub type MinuteOfDay = Int where 0 <= it < minutes_per_day

pub data LocalTime { day: Day, minute: MinuteOfDay }

// No clock on Earth is more than 14 hours from UTC.
pub const max_offset = 840

// How many minutes a clock is ahead of UTC.
pub type Offset = Int where -max_offset <= it <= max_offset

// A stretch of time, which includes `from` and stops short of `until`.
pub data Span { from: Instant, until: Instant }

pub fn minute_at(instant: Instant) -> Span { Span { from: instant, until: instant + 1 } }

pub fn span_between(one: Instant, other: Instant) -> Span {
  Span { from: min(one, other), until: max(one, other) }
}

pub fn Span.has(self, instant: Instant) -> Bool { @from <= instant < @until }

pub fn Span.minutes(self) -> Int { @until - @from }

pub fn Span.overlaps(self, other: Span) -> Bool {
  max(@from, other.from) < min(@until, other.until)
}

pub fn local_time(instant: Instant, offset: Offset) -> LocalTime {
  claim result.day * minutes_per_day + result.minute == instant + offset

  shifted = instant + offset
  LocalTime { day: shifted.floor_div(minutes_per_day), minute: shifted.floor_mod(minutes_per_day) }
}

// When a clock with this offset would show this time.
pub fn LocalTime.instant(self, offset: Offset) -> Int { @day * minutes_per_day + @minute - offset }
