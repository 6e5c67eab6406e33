// Where an answer is drawn on the strips.
import ../answers/answer { Answer, Outcome }
import ../reading/places { Place, home, places_with_hours }
import ../timekeeping/moments { Instant, Span, minutes_per_hour }
import ../timekeeping/office { Office }
import ./strips { Zoom }

// A span that's empty is drawn as a line.
pub fn marks_of(outcome: Outcome) -> List<Span> {
  match outcome {
    :shared(spans, _) => spans
    :repeated(_, _, earlier, later) => [earlier, later].map(line_at)
    :length(_, span) => [span.from, span.until].map(line_at)
    else => [outcome.extent()]
  }
}

fn line_at(at: Instant) -> Span { Span { from: at, until: at } }

// The answer's own marks, and then both ends of any working time that it counted, once each.
pub fn all_marks(answer: Answer) -> List<Span> {
  if answer.tallies.is_empty() { return marks_of(answer.outcome) }
  ends = answer.tallies.flat_map(tally => [tally.start, tally.end].map(line_at))
  var marks = List<Span>()
  for mark in marks_of(answer.outcome) + ends {
    if not marks.has(mark) { marks.push(mark) }
  }

  marks
}

// The stretches that were counted or measured in a place, as far as they're in the window.
pub fn counted_in(answer: Answer, place: Place, window: Span) -> List<Span> {
  answer.tallies
    .filter(tally => tally.place == place)
    .flat_map(tally => tally.stretches.filter(span => span.overlaps(window)))
}

// All that there is to see. The ends of a count get some room, to keep them off the strips' edges.
fn whole_of(answer: Answer) -> Span {
  var whole = answer.outcome.extent()
  for tally in answer.tallies {
    whole.from = min(whole.from, tally.span().from - minutes_per_hour)
    whole.until = max(whole.until, tally.span().until + minutes_per_hour)
  }

  whole
}

pub fn usual_zoom(answer: Answer) -> Zoom {
  if answer.is_flagged() { return :day }
  if whole_of(answer).minutes() > Zoom.three_days.minutes() { :week } else { :three_days }
}

// What the strips are drawn around. If a count is too long for them, that's just its answer.
pub fn subject_of(answer: Answer, zoom: Zoom) -> Span {
  whole = whole_of(answer)
  if whole.minutes() <= zoom.minutes() or answer.outcome is :length(_, _) {
    whole
  } else {
    answer.outcome.extent()
  }
}

// Whose overlap is drawn at first. That's the places in the question, with home if there's only
// one, or else everyone.
pub fn usually_compared(answer: Answer, offices: [Office]) -> List<Place> {
  everyone = places_with_hours(offices)
  named = everyone.filter(place => answer.involved.has(place))
  with_home = everyone.filter(place => answer.involved.has(place) or place == home)
  if named.size > 1 { named } else if with_home.size > 1 { with_home } else { everyone }
}
