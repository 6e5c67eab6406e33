// An answer as it reads in each office, above that office's strip and in a copy.
import ../reading/places { Place }
import ../timekeeping/clock { WallClock }
import ../timekeeping/moments { Instant }
import ../timekeeping/office { Office }
import ./answer { Answer, Outcome }
import ./summary { summary_of }
import ./wording { clock_text, day_text, duration_text, moment_text, span_text, year_at }

// Each piece has to stay on one row. `aside` gives a count's start, and is shown in quieter type.
pub data Reading { main: List<Text>, aside: List<Text> = [] }

pub fn Reading.text(self) -> Text { (@main + @aside).join(" ") }

pub fn reading_in(office: Office, place: Place, answer: Answer, this_year: Int? = none) -> Reading {
  var main = main_pieces(office.clock, answer.outcome, place == answer.place, this_year)
  if answer.outcome is :length(_, _) { return Reading { main } }
  count = answer.tallies.first() else return Reading { main }
  main[main.size - 1] += ","
  Reading {
    main,
    aside: ["counted from", moment_text(office.clock, count.start, this_year: this_year)],
  }
}

// `is_own` says whether this is the clock that the answer is told on.
fn main_pieces(clock: WallClock, outcome: Outcome, is_own: Bool, this_year: Int?) -> List<Text> {
  match outcome {
    :skipped(time, _) | :repeated(time, _, _, _) if is_own => [
      "{day_text(time.day, this_year: this_year)}, {summary_of(outcome, clock).text()}",
    ]
    :skipped(_, change) => ["{moment_text(clock, change.at, this_year: this_year)} at the change"]
    :repeated(_, _, earlier, later) => {
      first = moment_text(clock, earlier, this_year: this_year)
      if clock.local(earlier).day == clock.local(later).day {
        ["{first} or {clock_text(clock, later)}"]
      } else {
        ["{first} or", moment_text(clock, later, this_year: this_year)]
      }
    }
    :shared(spans, _) if spans.size > 1 => {
      (first, last) = (clock.local(spans[0].from), clock.local(spans[spans.size - 1].until - 1))
      from = day_text(first.day, this_year: this_year)
      if first.day == last.day {
        [from]
      } else {
        ["{from} to", day_text(last.day, this_year: this_year)]
      }
    }
    :length(_, span) => [
      "{moment_text(clock, span.from, this_year: this_year)} to",
      moment_text(clock, span.until, this_year: this_year),
    ]

    // "Open" or "Closed" is only true of the office that was asked about.
    :status(_, at, until) if not is_own => [moment_text(clock, until else at, this_year: this_year)]
    else => summary_of(outcome, clock, this_year: this_year).unbroken()
  }
}

// Says how an office's date differs from that of the answer's own place, as the answer begins.
pub fn day_gap(offices: [Office], place: Place, answer: Answer) -> Text? {
  if answer.is_flagged() or answer.outcome is :shared([], _) { return none }
  at = answer.outcome.start()
  gap = offices[place].clock.local(at).day - offices[answer.place].clock.local(at).day
  if gap == 0 { return none }
  "{gap.abs().with_noun("day", "days")} {if gap > 0 { "ahead" } else { "behind" }}"
}

// The answer for an email, with a line for each office. Its reader takes a date to be this year's.
pub fn text_to_copy(answer: Answer, offices: [Office], now: Instant) -> Text {
  var lines = List<Text>()
  if answer.outcome is :length(minutes, _) {
    lines.push("{duration_text(minutes)} of working time in {offices[answer.place].name}")
  }

  for place, office in offices {
    this_year = year_at(office.clock, now)
    reading = if answer.outcome is :shared(spans, _) and spans.size > 1 {
      spans.map(span => span_text(office.clock, span, this_year: this_year)).join("; ")
    } else {
      reading_in(office, place, answer, this_year: this_year).text()
    }

    lines.push("{office.name}: {reading}")
  }

  lines.join("\n")
}
