// The stretches of working time that a count or a measure takes in, and the reasons for them.
import ../reading/places { Place }
import ../timekeeping/dates { weekday_of }
import ../timekeeping/moments { Instant, Span, span_between }
import ../timekeeping/office { Office }
import ../timekeeping/working_time { working_spans }
import ./answer { Reason, Tally }
import ./holidays { days_around, holidays_in_the_way }
import ./wording { list_text, long_moment_text, span_text }

pub fn tally_of(office: Office, place: Place, start: Instant, end: Instant) -> Tally {
  Tally { place, start, end, stretches: working_spans(office, span_between(start, end)) }
}

// With more than this, only the first and the last are given.
const most_stretches_listed = 5

// `task` begins the first sentence, as in "Count 4 hours of working time forward".
pub fn tally_reasons(office: Office, tally: Tally, task: Str) -> List<Reason> {
  clock = office.clock
  taken = match tally.stretches {
    [] => "{office.name} isn’t open in that time."
    [first, .., last] if tally.stretches.size > most_stretches_listed => "That takes in {tally.stretches.size.with_commas()} stretches. The first is {span_text(clock, first)}, and the last is {span_text(clock, last)}."
    else => "That takes in {list_text(tally.stretches.map(span => span_text(clock, span)))}."
  }

  (start, end) = (long_moment_text(clock, tally.start), long_moment_text(clock, tally.end))
  span = tally.span()
  [
    Reason("{task} in {office.name}, from {start} to {end}.", clock.lines_during(Span {
      ..span,
      until: span.until + 1,
    })),
    Reason(taken, hours_lines_during(office, span)),
  ] + holidays_in_the_way(office, [span])
}

// The lines with hours that fall in the span. If there are none, it takes all of them to say so.
pub fn hours_lines_during(office: Office, span: Span) -> List<Int> {
  days = days_around(office, span)
  met = office.calendar.shifts.filter(shift => days.any(day => {
    weekday_of(day) == shift.weekday
      and office.clock.spans_showing(day, shift.opens, shift.closes).any(it => it.overlaps(span))
  }))

  (if met.is_empty() { office.calendar.shifts } else { met }).map(shift => shift.line)
}
