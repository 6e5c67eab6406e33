// Working time is the minutes that really pass while an office is open.
import ./calendar { Calendar, Direction }
import ./clock { WallClock }
import ./dates { first_day, is_in_range, last_day }
import ./moments { Instant, Span, local_time, max_offset, minutes_per_day, span_between }
import ./office { Office }

part working_time_lemmas

// The working time in `from..until`, minute by minute. Only a clock and a calendar have a say.
pub spec fn worked(clock: WallClock, calendar: Calendar, from: Int, until: Int) -> Int {
  opaque

  claim result >= 0 and if until <= from { result == 0 }

  range_list(from, until)
    .count(minute => Instant.of(minute) is some(t) and calendar.is_open(clock.local(t)))
}

// Each unbroken stretch of `window` in which the office is open, in order. A window can be a
// century long, so unlike `shared_spans`, this only looks through the seasons when the clock may
// change.
pub fn working_spans(office: Office, window: Span) -> List<Span> {
  claim result.sum(span => span.until - span.from)
    == worked(office.clock, office.calendar, window.from, window.until)
  claim every t: Instant {
    (window.has(t) and office.is_open(t)) == (any span in result { span.has(t) })
  }

  var spans = List<Span>(), from = window.from
  var offset = office.clock.standard, steady_until = from
  while from < window.until {
    // The spans so far are exact up to `from`, and the offset holds up to `steady_until`.
    invariant spans.sum(span => span.until - span.from)
      == worked(office.clock, office.calendar, window.from, from)
    invariant every t: Instant {
      (window.from <= t < from and office.is_open(t)) == (any span in spans { span.has(t) })
    }

    invariant every span in spans { span.from < span.until <= from }
    invariant window.from <= from <= steady_until <= max(window.from, window.until)
    invariant every t in from..steady_until { office.clock.offset_at(t) == offset }

    if from == steady_until {
      offset = office.clock.offset_at(from)
      steady_until = office.clock.next_edge(from, window.until)
    }

    time = local_time(from, offset)
    until = min(steady_until, from + office.calendar.next_edge(time) - time.minute)
    prove every t in from..until { office.is_open(t) == office.calendar.is_open(time) }
    proof worked_while_steady(office, from, until)
    proof worked_adds_up(office, window.from, from, until)
    if office.calendar.is_open(time) {
      is_joined = spans.last()?.until == from
      if is_joined { spans[spans.size - 1].until = until } else { spans.push(Span { from, until }) }
    }

    from = until
  }

  spans
}

pub fn total_minutes(spans: [Span]) -> Int { spans.sum(span => span.minutes()) }

// No clock shows the notepad's years outside this.
pub const all_years = Span {
  from: first_day * minutes_per_day - max_offset,
  until: (last_day + 1) * minutes_per_day + max_offset,
}

// Whether `end` is the nearest moment, in that direction, with so much working time between it and
// `start`.
pub spec fn ends_count(
  clock: WallClock,
  calendar: Calendar,
  start: Instant,
  end: Instant,
  count: Int,
  direction: Direction,
) -> Bool {
  match direction {
    :forward => worked(clock, calendar, start, end) == count
      and worked(clock, calendar, start, end - 1) < count
    :back => worked(clock, calendar, end, start) == count
      and worked(clock, calendar, end + 1, start) < count
  }
}

// Where a count of working minutes ends. It's none if that lies outside `all_years`.
pub fn count_working_minutes(
  office: Office,
  start: Instant,
  count: Int,
  direction: Direction,
) -> Instant? {
  require count > 0 and all_years.from <= start <= all_years.until
  claim if result is some(end) {
    ends_count(office.clock, office.calendar, start, end, count, direction)
  }

  // No other moment could be the answer.
  claim every end: Instant {
    if all_years.from <= end <= all_years.until
        and ends_count(office.clock, office.calendar, start, end, count, direction) {
      result == end
    }
  } by {
    if result is some(found) {
      count_ends_once(office, start, found, end, count, direction)
    } else {
      worked_grows(office, start, end, start, all_years.until)
      worked_grows(office, end, start, all_years.from, start)
    }
  }

  // An office's edges are only found going forward, so this first finds the week of the end.
  var left = count, near = start
  loop {
    invariant all_years.from <= near <= all_years.until and left > 0
    invariant if direction == :forward {
      start <= near and count - left == worked(office.clock, office.calendar, start, near)
    } else {
      near <= start and count - left == worked(office.clock, office.calendar, near, start)
    }

    far = (near + direction.sign * 7 * minutes_per_day).clamp(all_years.from, all_years.until)
    if far == near { return none }
    week = span_between(near, far)
    in_week = total_minutes(working_spans(office, week))
    proof if direction == :forward {
      worked_adds_up(office, start, near, far)
    } else {
      worked_adds_up(office, far, near, start)
    }

    if left <= in_week and direction == :forward {
      last = nth_open_minute(office, week, left)
      proof worked_adds_up(office, start, near, last)
      proof worked_adds_up(office, start, near, last + 1)
      return last + 1
    }

    if left <= in_week {
      first = nth_open_minute(office, week, in_week - left + 1)
      proof worked_adds_up(office, far, first, start)
      proof worked_adds_up(office, far, first + 1, start)
      return first
    }

    left -= in_week
    near = far
  }
}

fn nth_open_minute(office: Office, span: Span, count: Int) -> Instant {
  proved require 0 < count <= worked(office.clock, office.calendar, span.from, span.until)
  claim span.has(result)
    and worked(office.clock, office.calendar, span.from, result) == count - 1
    and worked(office.clock, office.calendar, span.from, result + 1) == count

  var left = count, from = span.from
  loop {
    // What's left is the count, less the working time so far.
    invariant span.from <= from <= span.until and left > 0
    invariant count - left == worked(office.clock, office.calendar, span.from, from)

    until = office.next_edge(from, span.until)
    prove every t in from..=until {
      worked(office.clock, office.calendar, span.from, t)
        == count - left + if office.is_open(from) { t - from } else { 0 }
    } by {
      worked_while_steady(office, from, t)
      worked_adds_up(office, span.from, from, t)
    }

    if office.is_open(from) {
      if left <= until - from { return from + left - 1 }
      left -= until - from
    }

    from = until
  }
}

// Whether the span's first and last minutes are within the notepad's years on this clock.
pub fn is_within_years(clock: WallClock, span: Span) -> Bool {
  is_in_range(clock.local(span.from).day)
    and is_in_range(clock.local(max(span.from, span.until - 1)).day)
}
