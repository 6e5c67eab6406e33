// What goes on an office's day strip. All the strips cover the same window of time.
import ../answers/wording { end_text, moment_text }
import ../timekeeping/clock { ClockChange, WallClock }
import ../timekeeping/moments {
  Day, Instant, Span, local_time, max_offset, minutes_per_day, minutes_per_hour,
}
import ../timekeeping/office { Office }
import ../timekeeping/overlap { are_all_open, shared_spans }

// A week is drawn with half a day to spare on each side.
pub table Zoom | title: Str | days: Int | hours_per_tick: Int {
  day          | "Day"      | 1         | 3
  three_days   | "3 days"   | 3         | 6
  week         | "Week"     | 8         | 12
}

pub fn Zoom.minutes(self) -> Int { @days * minutes_per_day }

// How far one press moves the strips.
pub fn Zoom.step(self) -> Int { @minutes() / 2 }

// Centers the subject, or shows its start if it doesn't fit, and then moves on by `pan` minutes.
pub fn window_around(subject: Span, zoom: Zoom, pan: Int) -> Span {
  from = subject.from - max(zoom.minutes() - subject.minutes(), 0) / 2 + pan
  Span { from, until: from + zoom.minutes() }
}

// How far across the window an instant is, from 0 to 100.
pub fn percent_across(window: Span, instant: Instant) -> F64 {
  100.0 * F64(instant.clamp(window.from, window.until) - window.from) / F64(window.minutes())
}

const quarter_hour = 15

// The quarter hour that's nearest to a point some share of the way across the window.
pub fn instant_across(window: Span, share: F64) -> Instant {
  exact = window.from + (share * F64(window.minutes())).to_int_clamped(0, window.minutes())
  (exact + quarter_hour / 2).floor_div(quarter_hour) * quarter_hour
}

pub data DayCell { day: Day, span: Span, holiday: Text? }

pub data Tick { at: Instant, hour: Int }

pub data Strip {
  days: List<DayCell>,
  ticks: List<Tick>,
  open: List<Span>,
  changes: List<ClockChange>,
}

// A span may stick out of the window, so that its label can give its true ends.
pub fn strip_of(office: Office, window: Span, zoom: Zoom) -> Strip {
  // Each minute lies under its own day's name, and under no other.
  claim every t in window.from..window.until {
    any cell in result.days { cell.span.has(t) }
  }

  claim every cell in result.days { is_true_cell(office, cell) }
  claim every tick in result.ticks { is_true_tick(office, tick) }
  claim every t in window.from..window.until {
    office.is_open(t) == (any span in result.open { span.has(t) })
  }

  claim every change in result.changes { office.clock.makes(change) }
  claim every t in window.from..window.until {
    if office.clock.changes_at(t) {
      any change in result.changes { change.at == t }
    }
  }

  // These are all the days that any clock could show in the window.
  first = local_time(window.from, -max_offset).day
  last = local_time(window.until, max_offset).day
  var days = List<DayCell>(), ticks = List<Tick>()
  for day in first..last + 1 {
    invariant every t in window.from..window.until {
      if office.clock.local(t).day < day {
        any cell in days { cell.span.has(t) }
      }
    }

    days += cells_on(office, day)
    ticks += ticks_on(office, day, zoom)
  }

  Strip {
    days: days.filter(cell => cell.span.overlaps(window)),
    ticks: ticks.filter(tick => window.from < tick.at < window.until),
    open: open_spans([office], window),
    changes: office.clock.changes_in(window),
  }
}

// A day is in pieces if the clock goes back into it.
fn cells_on(office: Office, day: Day) -> List<DayCell> {
  claim every cell in result { is_true_cell(office, cell) }
  claim every t: Instant {
    if office.clock.local(t).day == day {
      any cell in result { cell.span.has(t) }
    }
  }

  holiday = office.calendar.holidays.get(day)?.name
  office.clock.spans_showing(day, 0, minutes_per_day).map(span => DayCell { day, span, holiday })
}

spec fn is_true_cell(office: Office, cell: DayCell) -> Bool {
  cell.holiday == office.calendar.holidays.get(cell.day)?.name and every t: Instant {
    if cell.span.has(t) { office.clock.local(t).day == cell.day }
  }
}

spec fn is_true_tick(office: Office, tick: Tick) -> Bool {
  office.clock.local(tick.at).minute == tick.hour * minutes_per_hour
}

// Hours repeat weekly, so a stretch that goes on for this long outside the window may have no end.
const margin = 7 * minutes_per_day

// The stretches in which all the offices are open, for as far as the margin.
pub fn open_spans(offices: [Office], window: Span) -> List<Span> {
  claim every t in window.from..window.until {
    are_all_open(offices, t) == (any span in result { span.has(t) })
  }

  // An end that's less than a week from the window is one where an office really opens or closes.
  claim every span in result {
    (span.from <= window.from - 7 * minutes_per_day or not are_all_open(offices, span.from - 1))
      and (span.until >= window.until + 7 * minutes_per_day
        or not are_all_open(offices, span.until))
  }

  shared_spans(offices, Span { from: window.from - margin, until: window.until + margin })
    .filter(span => span.overlaps(window))
}

fn has_start(span: Span, window: Span) -> Bool { span.from > window.from - margin }

fn has_end(span: Span, window: Span) -> Bool { span.until < window.until + margin }

pub fn has_both_ends(span: Span, window: Span) -> Bool {
  has_start(span, window) and has_end(span, window)
}

// Words for a stretch that reaches the margin, which is no real end. It's none for any other.
pub fn unending_text(clock: WallClock, span: Span, window: Span) -> Text? {
  match (has_start(span, window), has_end(span, window)) {
    (true, true) => none
    (true, false) => "From {moment_text(clock, span.from)}"
    (false, true) => "Until {end_text(clock, span)}"
    (false, false) => "The whole time"
  }
}

// An hour that's skipped has no tick, and one that's repeated has two.
fn ticks_on(office: Office, day: Day, zoom: Zoom) -> List<Tick> {
  claim every tick in result { is_true_tick(office, tick) }

  var ticks = List<Tick>()
  for step in 1..24 / zoom.hours_per_tick {
    hour = step * zoom.hours_per_tick
    minute = hour * minutes_per_hour
    for span in office.clock.spans_showing(day, minute, minute + 1) {
      ticks.push(Tick { at: span.from, hour })
    }
  }

  ticks
}
