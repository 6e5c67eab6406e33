// How an answer appears on the strips.
import ../answers/answer { Answer, Outcome }
import ../answers/summary { summary_of }
import ../answers/wording { clock_text, day_text, duration_text, moment_text, span_text, year_at }
import ../reading/places { Place, home, places_with_hours }
import ../timekeeping/dates { Weekday }
import ../timekeeping/moments { Instant, Span, minutes_per_hour }
import ../timekeeping/office { Office }
import ./strips { Zoom }

// A span that's empty is drawn as a line.
pub fn marks_of(outcome: Outcome) -> List<Span> {
  match outcome {
    :shared(spans, _) => spans
    :repeated(_, _, earlier, later) => [earlier, later].map(line_at)
    :length(_, span) => [span.from, span.until].map(line_at)
    else => [outcome.extent()]
  }
}

fn line_at(at: Instant) -> Span { Span { from: at, until: at } }

// The answer's own marks, and then both ends of any working time that it counted, once each.
pub fn all_marks(answer: Answer) -> List<Span> {
  if answer.tallies.is_empty() { return marks_of(answer.outcome) }
  ends = answer.tallies.flat_map(tally => [tally.start, tally.end].map(line_at))
  var marks = List<Span>()
  for mark in marks_of(answer.outcome) + ends {
    if not marks.has(mark) { marks.push(mark) }
  }

  marks
}

// The stretches that were counted or measured in a place, as far as they're in the window.
pub fn counted_in(answer: Answer, place: Place, window: Span) -> List<Span> {
  answer.tallies
    .filter(tally => tally.place == place)
    .flat_map(tally => tally.stretches.filter(span => span.overlaps(window)))
}

// All that there is to see. The ends of a count get some room, to keep them off the strips' edges.
fn whole_of(answer: Answer) -> Span {
  var whole = answer.outcome.extent()
  for tally in answer.tallies {
    whole.from = min(whole.from, tally.span().from - minutes_per_hour)
    whole.until = max(whole.until, tally.span().until + minutes_per_hour)
  }

  whole
}

pub fn usual_zoom(answer: Answer) -> Zoom {
  if answer.is_flagged() { return :day }
  if whole_of(answer).minutes() > Zoom.three_days.minutes() { :week } else { :three_days }
}

// What the strips are drawn around. If a count is too long for them, that's just its answer.
pub fn subject_of(answer: Answer, zoom: Zoom) -> Span {
  whole = whole_of(answer)
  if whole.minutes() <= zoom.minutes() or answer.outcome is :length(_, _) {
    whole
  } else {
    answer.outcome.extent()
  }
}

// Whose overlap is drawn at first. That's the places in the question, with home if there's only
// one, or else everyone.
pub fn usually_compared(answer: Answer, offices: [Office]) -> List<Place> {
  everyone = places_with_hours(offices)
  named = everyone.filter(place => answer.involved.has(place))
  with_home = everyone.filter(place => answer.involved.has(place) or place == home)
  if named.size > 1 { named } else if with_home.size > 1 { with_home } else { everyone }
}

// The answer as it reads in one of the offices.
pub fn reading_in(office: Office, place: Place, answer: Answer, this_year: Int? = none) -> Text {
  clock = office.clock
  match answer.outcome {
    :skipped(time, _) | :repeated(time, _, _, _) if place == answer.place =>
      "{day_text(time.day, this_year: this_year)}, {summary_of(answer.outcome, clock)}"
    :skipped(_, change) => "{moment_text(clock, change.at, this_year: this_year)} at the change"
    :repeated(_, _, earlier, later) => {
      is_same_day = clock.local(earlier).day == clock.local(later).day
      other = if is_same_day {
        clock_text(clock, later)
      } else {
        moment_text(clock, later, this_year: this_year)
      }

      "{moment_text(clock, earlier, this_year: this_year)} or {other}"
    }
    :shared(spans, _) if spans.size > 1 => {
      (first, last) = (clock.local(spans[0].from), clock.local(spans[spans.size - 1].until - 1))
      if first.day == last.day {
        day_text(first.day, this_year: this_year)
      } else {
        "{day_text(first.day, this_year: this_year)} to {day_text(last.day, this_year: this_year)}"
      }
    }
    :length(_, span) => "{moment_text(clock, span.from, this_year: this_year)} to {moment_text(clock, span.until, this_year: this_year)}"

    // "Open" or "Closed" is only true of the office that was asked about.
    :status(_, at, until) if place != answer.place =>
      moment_text(clock, until else at, this_year: this_year)
    else => {
      summary = summary_of(answer.outcome, clock, this_year: this_year)
      start = answer.tallies.first()?.start else return summary
      "{summary}, {counted_from} {moment_text(clock, start, this_year: this_year)}"
    }
  }
}

// The words between a count's answer and its start.
pub const counted_from = "counted from"

// Cuts a reading wherever a new row may start. Each date begins with its weekday, so that's just
// before one.
pub fn unbroken_parts(reading: Str) -> List<Text> {
  var parts = List<Text>()
  for word in reading.words() {
    if parts.is_empty() or Weekday.all.any(day => day.title == word) {
      parts.push(word)
    } else {
      parts[parts.size - 1] += " {word}"
    }
  }

  parts
}

// The answer for an email, with a line for each office. Its reader takes a date to be this year's.
pub fn text_to_copy(answer: Answer, offices: [Office], now: Instant) -> Text {
  var lines = List<Text>()
  if answer.outcome is :length(minutes, _) {
    lines.push("{duration_text(minutes)} of working time in {offices[answer.place].name}")
  }

  for place, office in offices {
    this_year = year_at(office.clock, now)
    reading = if answer.outcome is :shared(spans, _) and spans.size > 1 {
      spans.map(span => span_text(office.clock, span, this_year: this_year)).join("; ")
    } else {
      reading_in(office, place, answer, this_year: this_year)
    }

    lines.push("{office.name}: {reading}")
  }

  lines.join("\n")
}

// Says how an office's date differs from that of the answer's own place, as the answer begins.
pub fn day_gap(offices: [Office], place: Place, answer: Answer) -> Text? {
  at = (try marks_of(answer.outcome).first()).from
  gap = offices[place].clock.local(at).day - offices[answer.place].clock.local(at).day
  if gap == 0 or answer.is_flagged() { return none }
  "{gap.abs().with_noun("day", "days")} {if gap > 0 { "ahead" } else { "behind" }}"
}
