// A summary has no year in it. This decides when one follows it, after the name of its office.
import ../timekeeping/clock { WallClock }
import ../timekeeping/dates { date_of }
import ../timekeeping/moments { Instant }
import ../timekeeping/office { Office }
import ./answer { Outcome }
import ./wording { year_at }

// Beside its line, an answer only has a year if that isn't the current one.
pub fn place_beside_line(outcome: Outcome, office: Office, now: Instant) -> Text {
  year = year_of(outcome, office.clock)
  if year == year_at(office.clock, now) { office.name } else { with_year(office, year) }
}

// In its heading, a date always has its year, and a length has the one that it has beside its line.
// Several stretches, or none, have no place or year, since the sentence below them gives both.
pub fn place_in_heading(outcome: Outcome, office: Office, now: Instant) -> Text? {
  match outcome {
    :shared(spans, _) if spans.size != 1 => none
    :length(_, _) => place_beside_line(outcome, office, now)
    else => with_year(office, year_of(outcome, office.clock))
  }
}

// The year that an outcome starts in. A plain "Open" or "Closed" has no date to go with one.
pub fn year_of(outcome: Outcome, clock: WallClock) -> Int? {
  match outcome {
    :status(_, _, none) => none
    :skipped(time, _) => date_of(time.day).year
    else => year_at(clock, outcome.start())
  }
}

fn with_year(office: Office, year: Int?) -> Text {
  if year is some(shown) { "{office.name}, {shown}" } else { office.name }
}
