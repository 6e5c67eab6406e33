// An answer in a few words, as one office would put it.
import ../timekeeping/clock { WallClock }
import ../timekeeping/dates { date_of }
import ../timekeeping/moments { LocalTime, Span, minutes_per_day }
import ./answer { Outcome }
import ./wording { day_text, duration_text, moment_text, span_text, time_text }

pub fn summary_of(outcome: Outcome, clock: WallClock, this_year: Int? = none) -> Text {
  match outcome {
    :moment(instant) => moment_text(clock, instant, this_year: this_year)
    :whole_day(span) if is_one_day(clock, span) =>
      day_text(clock.local(span.from).day, this_year: this_year)
    :whole_day(span) | :stretch(span) => span_text(clock, span, this_year: this_year)
    :shared([], _) => "No shared time"
    :shared([only], _) => span_text(clock, only, this_year: this_year)
    :shared(spans, _) =>
      "{duration_text(spans.sum(span => span.minutes()))} in {spans.size} stretches"
    :length(minutes, _) => duration_text(minutes)
    :status(is_open, _, until) => {
      state = if is_open { "Open" } else { "Closed" }
      change = until else return state
      "{state} until {moment_text(clock, change, this_year: this_year)}"
    }
    :skipped(time, _) => "{time_text(time.minute)} never happens"
    :repeated(time, _, _, _) => "{time_text(time.minute)} happens twice"
  }
}

// The year that goes with that summary. A list's is that of its first stretch, and a length's that
// of its start.
pub fn year_of(outcome: Outcome, clock: WallClock) -> Int {
  day = match outcome {
    :skipped(time, _) => time.day
    :shared([first, ..], _) => clock.local(first.from).day
    else => clock.local(outcome.extent().from).day
  }

  date_of(day).year
}

// Whether the span runs from 00:00 to 24:00 of one day on this clock.
fn is_one_day(clock: WallClock, span: Span) -> Bool {
  first = clock.local(span.from)
  first.minute == 0
    and clock.local(span.until - 1) == LocalTime { ..first, minute: minutes_per_day - 1 }
}
