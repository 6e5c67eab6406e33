// An answer in a few words, as one office would put it.
import ../timekeeping/clock { WallClock }
import ../timekeeping/dates { weekday_of }
import ../timekeeping/moments { LocalTime, Span, minutes_per_day }
import ./answer { Outcome }
import ./wording { clock_text, date_text, day_text, duration_text, hours_pieces, time_text }

// The words are kept in pieces, so that the page can lay them out without searching them.
pub type Summary =
  | plain(Text)                                   // "34 hours", or "Friday 8 Jan"
  | timed(day: Text, hours: List<Text>)           // "Friday 8 Jan", "23:00 to" and "Saturday 01:00"
  | until(lead: Text, weekday: Text, rest: Text)  // "Open until", "Friday" and "8 Jan, 17:00"

pub fn summary_of(outcome: Outcome, clock: WallClock, this_year: Int? = none) -> Summary {
  match outcome {
    :moment(instant) =>
      :timed(day_text(clock.local(instant).day, this_year: this_year), [clock_text(clock, instant)])
    :whole_day(span) if is_one_day(clock, span) =>
      :plain(day_text(clock.local(span.from).day, this_year: this_year))
    :whole_day(span) | :stretch(span) => span_summary(span, clock, this_year)
    :shared([], _) => :plain("No shared time")
    :shared([only], _) => span_summary(only, clock, this_year)
    :shared(spans, _) =>
      :plain("{duration_text(spans.sum(span => span.minutes()))} in {spans.size} stretches")
    :length(minutes, _) => :plain(duration_text(minutes))
    :status(is_open, _, until) => {
      state = if is_open { "Open" } else { "Closed" }
      change = until else return :plain(state)
      day = clock.local(change).day
      rest = "{date_text(day, this_year: this_year)}, {clock_text(clock, change)}"
      :until("{state} until", weekday_of(day).title, rest)
    }
    :skipped(time, _) => :plain("{time_text(time.minute)} never happens")
    :repeated(time, _, _, _) => :plain("{time_text(time.minute)} happens twice")
  }
}

fn span_summary(span: Span, clock: WallClock, this_year: Int?) -> Summary {
  day = day_text(clock.local(span.from).day, this_year: this_year)
  :timed(day, hours_pieces(clock, span, this_year: this_year))
}

pub fn Summary.text(self) -> Text { @unbroken().join(" ") }

// The pieces that each have to stay on one row, so that no date is parted from its time.
pub fn Summary.unbroken(self) -> List<Text> {
  match self {
    :plain(words) => [words]
    :timed(day, hours) => ["{day}, {hours[0]}"] + hours[1..]
    :until(lead, weekday, rest) => [lead, "{weekday} {rest}"]
  }
}

// The two rows that it takes beside its line on a phone, where the day and the time have one each.
// "Closed until Wednesday" fills a row on any screen.
pub fn Summary.rows(self) -> (Text, Text?) {
  match self {
    :plain(words) => (words, none)
    :timed(day, hours) => ("{day}, ", hours.join(" "))
    :until(lead, weekday, rest) => ("{lead} {weekday} ", rest)
  }
}

// Whether the span runs from 00:00 to 24:00 of one day on this clock.
fn is_one_day(clock: WallClock, span: Span) -> Bool {
  first = clock.local(span.from)
  first.minute == 0
    and clock.local(span.until - 1) == LocalTime { ..first, minute: minutes_per_day - 1 }
}
