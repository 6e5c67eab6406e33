// A place's clock, which converts between instants and local times.
import ./moments { Instant, LocalTime, Offset, Span, local_time, minutes_per_day }

// One stretch, such as a single summer, in which a clock is off its standard offset. Here and
// elsewhere, `line` is the number of the notepad's line that says so.
pub data Season { span: Span, offset: Offset, line: Int }

pub data WallClock { standard: Offset, line: Int, seasons: List<Season> = [] }

// How often a clock shows some local time.
pub type Occurrence = once(Instant) | skipped | repeated(earlier: Instant, later: Instant)

pub fn WallClock.offset_at(self, instant: Instant) -> Offset {
  @seasons.first_where(season => season.span.has(instant))?.offset else @standard
}

pub fn WallClock.local(self, instant: Instant) -> LocalTime {
  local_time(instant, @offset_at(instant))
}

// Finds when the clock shows a local time, and never chooses between two answers.
pub fn WallClock.find(self, time: LocalTime) -> Occurrence {
  claim match result {
    :once(only) => @shows(only, time) and every t: Instant {
      if @shows(t, time) { t == only }
    }
    :skipped => every t: Instant { not @shows(t, time) }
    :repeated(earlier, later) => earlier < later
      and @shows(earlier, time)
      and @shows(later, time)
      and every t: Instant {
        if @shows(t, time) { earlier <= t <= later }
      }
  }

  // The clock can only show the time under one of its own offsets, so each of them is tried.
  found =
    @offsets().filter_map(offset => Instant.of(time.instant(offset))).filter(t => @local(t) == time)
  earlier = found.min() else return :skipped
  later = found.max() else return :skipped
  if earlier == later { :once(earlier) } else { :repeated(earlier, later) }
}

// The next instant at which the offset might change, or `limit` if that comes first.
pub fn WallClock.next_edge(self, after: Instant, limit: Instant) -> Instant {
  require after < limit
  claim after < result <= limit
  claim every t in after..result { @offset_at(t) == @offset_at(after) }

  var edge = limit
  for index, season in @seasons {
    invariant after < edge <= limit
    invariant every seen in @seasons[..index] {
      not (after < seen.span.from < edge) and not (after < seen.span.until < edge)
    }

    if after < season.span.from < edge { edge = season.span.from }
    if after < season.span.until < edge { edge = season.span.until }
  }

  edge
}

// Every offset that the clock ever has, once each.
fn WallClock.offsets(self) -> List<Offset> {
  claim result.has(@standard) and every season in @seasons { result.has(season.offset) }

  var offsets: List<Offset> = [@standard]
  for season in @seasons {
    if not offsets.has(season.offset) { offsets.push(season.offset) }
  }

  offsets
}

spec fn WallClock.shows(self, instant: Instant, time: LocalTime) -> Bool {
  instant + @offset_at(instant) == time.day * minutes_per_day + time.minute
}

// Converting an instant to a place's time and back gives the same minute. If a clock change repeats
// that time, it's flagged instead. It's never taken for a different minute, or for a skipped one.
pub proof fn round_trip(clock: WallClock, instant: Instant) {
  claim match clock.find(clock.local(instant)) {
    :once(back) => back == instant
    :skipped => false
    :repeated(earlier, later) => earlier <= instant <= later
  }

  prove clock.shows(instant, clock.local(instant))
}
