// A place's clock, which converts between instants and local times.
import ./moments { Day, Instant, LocalTime, Offset, Span, local_time, minutes_per_day }

part clock_lemmas

// One stretch, such as a single summer, in which a clock is off its standard offset. Here and
// elsewhere, `line` is the number of the notepad's line that says so.
pub data Season { span: Span, offset: Offset, line: Int }

pub data WallClock { standard: Offset, line: Int, seasons: List<Season> = [] }

// No two seasons overlap, so the clock never has two offsets at once.
pub spec fn are_seasons_apart(seasons: [Season]) -> Bool {
  opaque
  every later in 0..seasons.size {
    every earlier in 0..later { not seasons[earlier].span.overlaps(seasons[later].span) }
  }
}

// How often a clock shows some local time.
pub type Occurrence = once(Instant) | skipped | repeated(earlier: Instant, later: Instant)

pub fn WallClock.offset_at(self, instant: Instant) -> Offset {
  @seasons.first_where(season => season.span.has(instant))?.offset else @standard
}

pub fn WallClock.local(self, instant: Instant) -> LocalTime {
  local_time(instant, @offset_at(instant))
}

// Finds when the clock shows a local time, and never chooses between two answers.
pub fn WallClock.find(self, time: LocalTime) -> Occurrence {
  claim match result {
    :once(only) => @shows(only, time) and every t: Instant {
      if @shows(t, time) { t == only }
    }
    :skipped => every t: Instant { not @shows(t, time) }
    :repeated(earlier, later) => earlier < later
      and @shows(earlier, time)
      and @shows(later, time)
      and every t: Instant {
        if @shows(t, time) { earlier <= t <= later }
      }
  }

  // The clock can only show the time under one of its own offsets, so each of them is tried.
  found =
    @offsets().filter_map(offset => Instant.of(time.instant(offset))).filter(t => @local(t) == time)
  earlier = found.min() else return :skipped
  later = found.max() else return :skipped
  if earlier == later { :once(earlier) } else { :repeated(earlier, later) }
}

// The next instant at which the offset might change, or `limit` if that comes first.
pub fn WallClock.next_edge(self, after: Instant, limit: Instant) -> Instant {
  require after < limit
  claim after < result <= limit
  claim every t in after..result { @offset_at(t) == @offset_at(after) }

  var edge = limit
  for index, season in @seasons {
    invariant every seen in @seasons[..index] {
      not (after < seen.span.from < edge) and not (after < seen.span.until < edge)
    }

    if after < season.span.from < edge { edge = season.span.from }
    if after < season.span.until < edge { edge = season.span.until }
  }

  edge
}

// When the clock shows part of a day, whose ends are given in minutes from its midnight. A clock
// change can make that shorter or longer, split it in two or remove it.
pub fn WallClock.spans_showing(self, day: Day, from: Int, until: Int) -> List<Span> {
  claim every t: Instant {
    @shows_part(t, day, from, until) == (any span in result { span.has(t) })
  }

  claim every span in result { span.from < span.until }
  claim every later in 0..result.size {
    every earlier in 0..later { result[earlier].until < result[later].from }
  }

  midnight = day * minutes_per_day
  limit = midnight + until + minutes_per_day
  var spans = List<Span>(), start: Instant = midnight + from - minutes_per_day
  while start < limit {
    // The spans so far are exact up to `start`.
    invariant every t: Instant {
      (t < start and @shows_part(t, day, from, until)) == (any span in spans { span.has(t) })
    }

    invariant every span in spans { span.from < span.until <= start }

    (end, offset) = (@next_edge(start, limit), @offset_at(start))
    span = Span {
      from: max(start, midnight + from - offset),
      until: min(end, midnight + until - offset),
    }

    start = end
    if span.minutes() <= 0 { continue }
    if spans.last()?.until == span.from {
      spans[spans.size - 1].until = span.until
    } else {
      spans.push(span)
    }
  }

  spans
}

pub data ClockChange { at: Instant, before: Offset, after: Offset }

// The changes from the start of the window to its end, including both, in order.
pub fn WallClock.changes_in(self, window: Span) -> List<ClockChange> {
  claim every change in result { window.from <= change.at <= window.until and @makes(change) }
  claim every t in window.from..=window.until {
    if @changes_at(t) {
      any change in result { change.at == t }
    }
  }

  claim every i in 1..result.size { result[i - 1].at < result[i].at }

  var changes = List<ClockChange>(), at = window.from
  while at <= window.until {
    (before, after) = (@offset_at(at - 1), @offset_at(at))
    if before != after { changes.push(ClockChange { at, before, after }) }
    at = @next_edge(at, window.until + 1)
  }

  changes
}

// The change that jumps forward or back over a local time.
pub fn WallClock.change_over(self, time: LocalTime) -> ClockChange? {
  claim if result is some(change) { @makes(change) and change.jumps_over(time) }

  // So a time that's skipped or repeated always has a change to explain it.
  claim if result is none {
    any t: Instant { @shows_only_at(t, time) }
  }

  nearby = Span {
    from: time.instant(0) - minutes_per_day,
    until: time.instant(0) + minutes_per_day,
  }

  found = @changes_in(nearby).first_where(
    change => (time.instant(change.before) < change.at) != (time.instant(change.after) < change.at)
  )
  proof if found is none { shown_once_without_jumps(self, time, nearby) }
  found
}

// The lines that set this clock at any time in the span.
pub fn WallClock.lines_during(self, span: Span) -> List<Int> {
  [@line] + @seasons.filter(season => season.span.overlaps(span)).map(season => season.line)
}

// Every offset that the clock ever has, once each.
fn WallClock.offsets(self) -> List<Offset> {
  claim result.has(@standard) and every season in @seasons { result.has(season.offset) }

  var offsets: List<Offset> = [@standard]
  for season in @seasons {
    if not offsets.has(season.offset) { offsets.push(season.offset) }
  }

  offsets
}

// What the clock shows, in minutes since it showed the start of 1970.
pub spec fn WallClock.reading(self, instant: Instant) -> Int { instant + @offset_at(instant) }

pub spec fn WallClock.shows(self, instant: Instant, time: LocalTime) -> Bool {
  @reading(instant) == time.day * minutes_per_day + time.minute
}

pub spec fn WallClock.shows_only_at(self, instant: Instant, time: LocalTime) -> Bool {
  @shows(instant, time) and every t: Instant {
    if @shows(t, time) { t == instant }
  }
}

pub spec fn WallClock.shows_part(self, instant: Instant, day: Int, from: Int, until: Int) -> Bool {
  from <= @reading(instant) - day * minutes_per_day < until
}

pub spec fn WallClock.changes_at(self, instant: Instant) -> Bool {
  Instant.of(instant - 1) is some(previous) and @offset_at(previous) != @offset_at(instant)
}

pub spec fn WallClock.makes(self, change: ClockChange) -> Bool {
  @changes_at(change.at)
    and change.before == @offset_at(change.at - 1)
    and change.after == @offset_at(change.at)
}

// Whether the time is among those that the change leaves out, or goes through again.
pub spec fn ClockChange.jumps_over(self, time: LocalTime) -> Bool {
  @at + min(@before, @after)
    <= time.day * minutes_per_day + time.minute
    < @at + max(@before, @after)
}

// Converting an instant to a place's time and back gives the same minute. If a clock change repeats
// that time, it's flagged instead. It's never taken for a different minute, or for a skipped one.
pub proof fn round_trip(clock: WallClock, instant: Instant) {
  claim match clock.find(clock.local(instant)) {
    :once(back) => back == instant
    :skipped => false
    :repeated(earlier, later) => earlier <= instant <= later
  }
}

// A clock has a season's offset all through that season, and otherwise its standard one.
pub proof fn offset_follows_seasons(clock: WallClock, instant: Instant) {
  require are_seasons_apart(clock.seasons)
  claim every season in clock.seasons {
    if season.span.from <= instant < season.span.until { clock.offset_at(instant) == season.offset }
  }

  claim clock.offset_at(instant) == clock.standard
    or any season in clock.seasons { season.span.from <= instant < season.span.until }
}
