// Why a clock that never jumps over a time shows it exactly once.
part of clock

// How many minutes the clock is past the time, which is negative until it gets there.
spec fn minutes_past(clock: WallClock, time: LocalTime, instant: Instant) -> Int {
  clock.reading(instant) - (time.day * minutes_per_day + time.minute)
}

spec fn never_jumps(clock: WallClock, time: LocalTime, from: Instant, to: Instant) -> Bool {
  every t in from + 1..=to {
    (minutes_past(clock, time, t - 1) >= 0) == (minutes_past(clock, time, t) > 0)
  }
}

proof fn gets_there(clock: WallClock, time: LocalTime, from: Instant, to: Instant) {
  require from <= to and never_jumps(clock, time, from, to)
  require minutes_past(clock, time, from) <= 0 <= minutes_past(clock, time, to)
  decreases to - from
  claim any t in from..=to { clock.shows(t, time) }

  if minutes_past(clock, time, to) > 0 { gets_there(clock, time, from, to - 1) }
}

proof fn stays_past(clock: WallClock, time: LocalTime, from: Instant, to: Instant) {
  require from < to and never_jumps(clock, time, from, to)
  require minutes_past(clock, time, from) >= 0
  decreases to - from
  claim minutes_past(clock, time, to) > 0

  if from < to - 1 { stays_past(clock, time, from, to - 1) }
}

// No offset is as much as a day, so the clock can only show the time within a day of when UTC does.
proof fn shown_once_without_jumps(clock: WallClock, time: LocalTime, nearby: Span) {
  require nearby.from == time.day * minutes_per_day + time.minute - minutes_per_day
  require nearby.until == nearby.from + 2 * minutes_per_day
  require never_jumps(clock, time, nearby.from, nearby.until)
  claim any t: Instant { clock.shows_only_at(t, time) }

  gets_there(clock, time, nearby.from, nearby.until)
  prove every shown in nearby.from..=nearby.until {
    if clock.shows(shown, time) { clock.shows_only_at(shown, time) }
  } by {
    prove every t: Instant {
      if clock.shows(t, time) { t == shown }
    } by {
      if t < shown { stays_past(clock, time, t, shown) }
      if shown < t { stays_past(clock, time, shown, t) }
    }
  }
}
