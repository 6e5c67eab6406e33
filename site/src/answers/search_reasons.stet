// Explains how a search went through its period, and which of the top lines that took.
import ../reading/search { Wanted }
import ../timekeeping/calendar { Calendar }
import ../timekeeping/moments { Instant, Span, minute_at }
import ../timekeeping/office { Office }
import ../timekeeping/overlap { shared_spans }
import ../timekeeping/starts { Starts }
import ./answer { Reason }
import ./holidays { holidays_in_the_way }
import ./wording { duration_text, list_text, local_text, offset_text }

// `searched` is the part of the period that was looked through. The first office is the host.
pub fn search_reasons(
  offices: [Office],
  period: Span,
  searched: Span,
  wanted: Wanted,
  now: Instant,
) -> List<Reason> {
  if searched.minutes() == 0 {
    return starts_reasons(offices[0], wanted.starts()) + [wholly_over(offices, period)]
  }

  reasons = reasons_for(offices, searched, wanted.minutes(), wanted.starts())
  if searched.from == period.from { reasons } else { [partly_over(offices[0], now)] + reasons }
}

fn partly_over(host: Office, now: Instant) -> Reason {
  Reason(
    "The period is partly over, so start from now, {local_text(host.clock.local(now))} in {host.name}.",
    host.clock.lines_during(minute_at(now)),
  )
}

fn wholly_over(offices: [Office], period: Span) -> Reason {
  Reason(
    "The period is over, so no working hours are left in it for {names_of(offices)}.",
    offices[0].clock.lines_during(period)
      + offices.flat_map(office => [office.clock.line] + hours_lines(office)),
  )
}

fn reasons_for(offices: [Office], searched: Span, minutes: Int?, starts: Starts) -> List<Reason> {
  wanted = if minutes is some(length) {
    "{duration_text(length)} in a row"
  } else {
    "every stretch"
  }

  var reasons: List<Reason> = [
    Reason(
      "Line up the clocks: {list_text(offices.map(office => offsets_text(office, searched)))}.",
      offices.flat_map(office => office.clock.lines_during(searched)),
    ),
    Reason(
      "Look for {wanted} within the working hours of {names_of(offices)}.",
      offices.flat_map(hours_lines),
    ),
  ]

  reasons += starts_reasons(offices[0], starts)

  // A holiday only counts as used if it spoils a stretch that would otherwise have done.
  usual = shared_spans(offices.map(without_holidays), searched)
    .map(span => starts.trim(offices[0].clock, span))
    .filter(span => span.minutes() >= (minutes else 1))

  // With no spare days, this can miss a holiday that the clock goes back out of. README.md has that
  // as a known limit, since a spare day would change the working of such a search.
  for office in offices { reasons += holidays_in_the_way(office, usual, spare_days: 0) }

  reasons
}

fn starts_reasons(host: Office, starts: Starts) -> List<Reason> {
  marks = match starts {
    :any_minute => return []
    :on_the_half_hour => ":00 or :30"
    :on_the_hour => ":00"
  }

  [Reason("Only allow a start at {marks} on {host.name}’s clock.", [])]
}

pub fn shown_on_clock(office: Office, span: Span) -> Reason {
  Reason("Show it on the clock of {offsets_text(office, span)}.", office.clock.lines_during(span))
}

fn names_of(offices: [Office]) -> Text { list_text(offices.map(office => office.name)) }

fn hours_lines(office: Office) -> List<Int> { office.calendar.shifts.map(shift => shift.line) }

fn offsets_text(office: Office, span: Span) -> Text {
  later = office.clock.changes_in(Span { from: span.from + 1, until: span.until - 1 })
  offsets = [office.clock.offset_at(span.from)] + later.map(change => change.after)
  "{office.name} at {offsets.map(offset_text).join(" then ")}"
}

fn without_holidays(office: Office) -> Office {
  Office {
    name: office.name,
    clock: office.clock,
    calendar: Calendar { shifts: office.calendar.shifts },
  }
}
