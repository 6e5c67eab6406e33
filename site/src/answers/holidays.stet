// Finds the holidays that were in an answer's way, and says so.
import ../timekeeping/moments { Day, Span }
import ../timekeeping/office { Office }
import ./answer { Reason }
import ./wording { day_text, list_text }

// Names the holidays that take working time out of any of the spans.
pub fn holidays_in_the_way(office: Office, spans: [Span], spare_days: Int = 1) -> List<Reason> {
  var found = Set<Day>()
  for span in spans {
    for day in days_around(office, span, spare_days: spare_days) {
      if not office.calendar.holidays.has(day) or found.has(day) { continue }
      if office.usual_hours(day).any(hours => hours.overlaps(span)) { found.add(day) }
    }
  }

  holiday_reasons(office, List.filled_by(found.size, index => found.key_at(index)))
}

// The days whose shifts may run into the span. A night shift may have opened on the day before. The
// spare days on each side only matter if the clock goes back over midnight, since the span can then
// take in a day before the one that it starts on, or after the one that it ends on.
pub fn days_around(office: Office, span: Span, spare_days: Int = 1) -> List<Day> {
  first = office.clock.local(span.from).day - 1 - spare_days
  last = office.clock.local(span.until).day + spare_days
  List.filled_by(last + 1 - first, step => first + step)
}

const most_holidays_listed = 4

// Says which of these days were passed over as the office's holidays, if any were.
pub fn holiday_reasons(office: Office, days: [Day]) -> List<Reason> {
  closed = days.filter(day => office.calendar.holidays.has(day))
  if closed.is_empty() { return [] }
  listed = closed[..min(closed.size, most_holidays_listed)]
  var names = listed.map(day => "{day_text(day)} ({office.calendar.holidays[day].name})")
  if closed.size > listed.size {
    names.push((closed.size - listed.size).with_noun("more day", "more days"))
  }

  lines = closed.map(day => office.calendar.holidays[day].line)
  [Reason("Pass over {list_text(names)}, when {office.name} is closed.", lines)]
}
