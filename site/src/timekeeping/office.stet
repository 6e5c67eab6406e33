// An office is a clock and a calendar, which between them say when it's open.
import ./calendar { Calendar }
import ./clock { WallClock }
import ./dates { weekday_of }
import ./moments { Day, Instant, Span }

pub data Office { name: Text, clock: WallClock, calendar: Calendar = Calendar {} }

pub fn Office.has_hours(self) -> Bool { not @calendar.shifts.is_empty() }

pub fn Office.is_open(self, instant: Instant) -> Bool { @calendar.is_open(@clock.local(instant)) }

// When the shifts that open on a day would run, if it weren't a holiday.
pub fn Office.usual_hours(self, day: Day) -> List<Span> {
  claim every t: Instant {
    (any span in result { span.has(t) }) == any shift in @calendar.shifts {
      shift.weekday == weekday_of(day) and @clock.shows_part(t, day, shift.opens, shift.closes)
    }
  }

  @calendar.shifts_on(day).flat_map(shift => @clock.spans_showing(day, shift.opens, shift.closes))
}

// The next instant at which the office might open or close, or `limit` if that comes first.
pub fn Office.next_edge(self, after: Instant, limit: Instant) -> Instant {
  require after < limit
  claim after < result <= limit
  claim every t in after..result { @is_open(t) == @is_open(after) }

  time = @clock.local(after)
  @clock.next_edge(after, min(limit, after + @calendar.next_edge(time) - time.minute))
}
