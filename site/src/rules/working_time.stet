// Working time is the minutes that really pass while an office is open.
import ./calendar { Calendar, Direction }
import ./clock { WallClock }
import ./dates { first_day, is_in_range, last_day }
import ./moments { Instant, Span, max_offset, minutes_per_day }
import ./office { Office }

// The working time in `from..until`, minute by minute. Only a clock and a calendar have a say.
pub spec fn worked(clock: WallClock, calendar: Calendar, from: Int, until: Int) -> Int {
  range_list(from, until)
    .count(minute => Instant.of(minute) is some(t) and calendar.is_open(clock.local(t)))
}

pub fn minutes_worked(office: Office, span: Span) -> Int {
  claim result == worked(office.clock, office.calendar, span.from, span.until)

  var total = 0, from = span.from
  while from < span.until {
    until = office.next_edge(from, span.until)
    if office.is_open(from) { total += until - from }
    from = until
  }

  total
}

// No clock shows the notepad's years outside this.
pub const all_years = Span {
  from: first_day * minutes_per_day - max_offset,
  until: (last_day + 1) * minutes_per_day + max_offset,
}

// Whether `end` is the nearest moment, in that direction, with so much working time between it and
// `start`.
pub spec fn ends_count(
  clock: WallClock,
  calendar: Calendar,
  start: Instant,
  end: Instant,
  count: Int,
  direction: Direction,
) -> Bool {
  match direction {
    :forward => worked(clock, calendar, start, end) == count
      and worked(clock, calendar, start, end - 1) < count
    :back => worked(clock, calendar, end, start) == count
      and worked(clock, calendar, end + 1, start) < count
  }
}

// Where a count of working minutes ends. It's none if that lies outside `all_years`.
pub fn count_working_minutes(
  office: Office,
  start: Instant,
  count: Int,
  direction: Direction,
) -> Instant? {
  require count > 0 and all_years.from <= start <= all_years.until
  claim if result is some(end) {
    ends_count(office.clock, office.calendar, start, end, count, direction)
  }

  // No other moment could be the answer.
  claim every end: Instant {
    if all_years.from <= end <= all_years.until
        and ends_count(office.clock, office.calendar, start, end, count, direction) {
      result == end
    }
  }

  match direction {
    :forward => (try nth_open_minute(office, Span { ..all_years, from: start }, count)) + 1
    :back => nth_last_open_minute(office, Span { ..all_years, until: start }, count)
  }
}

fn nth_open_minute(office: Office, span: Span, count: Int) -> Instant? {
  require count > 0

  var left = count, from = span.from
  while from < span.until {
    until = office.next_edge(from, span.until)
    if office.is_open(from) {
      if left <= until - from { return from + left - 1 }
      left -= until - from
    }

    from = until
  }

  none
}

// An office's edges are only found going forward, so this steps back a week at a time.
fn nth_last_open_minute(office: Office, span: Span, count: Int) -> Instant? {
  require count > 0

  var left = count, until = span.until
  while span.from < until {
    week = Span { from: max(span.from, until - 7 * minutes_per_day), until }
    in_week = minutes_worked(office, week)
    if left <= in_week { return nth_open_minute(office, week, in_week - left + 1) }
    left -= in_week
    until = week.from
  }

  none
}

// Whether the span's first and last minutes are within the notepad's years on this clock.
pub fn is_within_years(clock: WallClock, span: Span) -> Bool {
  is_in_range(clock.local(span.from).day)
    and is_in_range(clock.local(max(span.from, span.until - 1)).day)
}
