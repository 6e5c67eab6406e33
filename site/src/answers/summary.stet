// An answer in a few words, as one office would put it.
import ../rules/clock { WallClock }
import ./answer { Outcome }
import ./wording { day_text, duration_text, hours_text, local_text, span_text, time_text }

pub fn summary_of(outcome: Outcome, clock: WallClock) -> Text {
  match outcome {
    :moment(instant) => local_text(clock.local(instant))
    :whole_day(span) if hours_text(clock, span) == "00:00–24:00" =>
      day_text(clock.local(span.from).day)
    :whole_day(span) | :stretch(span) => span_text(clock, span)
    :shared([], _) => "No shared time"
    :shared([only], _) => span_text(clock, only)
    :shared(spans, _) =>
      "{duration_text(spans.sum(span => span.minutes()))} in {spans.size} stretches"
    :skipped(time, _) => "{time_text(time.minute)} never happens"
    :repeated(time, _, _, _) => "{time_text(time.minute)} happens twice"
  }
}
