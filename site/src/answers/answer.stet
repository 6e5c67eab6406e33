// What the notepad says about a line, and why.
import ../reading/places { Place }
import ../timekeeping/clock { ClockChange }
import ../timekeeping/moments { Instant, LocalTime, Span, span_between }

pub type Outcome =
  | moment(Instant)
  | whole_day(Span)
  | stretch(Span)
  | shared(spans: List<Span>, window: Span)
  | length(minutes: Int, span: Span)
  | status(is_open: Bool, at: Instant, until: Instant?)
  | skipped(time: LocalTime, change: ClockChange)
  | repeated(time: LocalTime, change: ClockChange, earlier: Instant, later: Instant)

// From the first instant that the outcome is about to the last.
pub fn Outcome.extent(self) -> Span {
  match self {
    :moment(instant) => Span { from: instant, until: instant }
    :whole_day(span) | :stretch(span) | :shared(_, span) | :length(_, span) => span
    :status(_, at, until) => Span { from: until else at, until: until else at }
    :skipped(_, change) => Span { from: change.at, until: change.at }
    :repeated(_, _, earlier, later) => Span { from: earlier, until: later }
  }
}

// When the outcome begins. For a list, that's its first stretch, and not the start of its period.
pub fn Outcome.start(self) -> Instant {
  if self is :shared([first, ..], _) { first.from } else { @extent().from }
}

// What "that" stands for on the next line.
pub fn Outcome.as_that(self) -> Outcome {
  if self is :status(_, _, some(until)) { :moment(until) } else { self }
}

// One step of the reasoning, with the numbers of the top lines that it relies on.
pub data Reason { text: Text, lines: List<Int> }

pub fn Reason.new(text: Str, lines: [Int]) -> Reason { Reason { text, lines: in_order(lines) } }

// The working time that was counted or measured in a place. A count back ends before it starts.
pub data Tally { place: Place, start: Instant, end: Instant, stretches: List<Span> }

pub fn Tally.span(self) -> Span { span_between(@start, @end) }

// The outcome is told in the time of `place`, and `involved` has every place that played a part.
pub data Answer {
  outcome: Outcome,
  place: Place,
  involved: List<Place>,
  reasons: List<Reason>,
  tallies: List<Tally> = [],
}

pub fn Answer.is_flagged(self) -> Bool { @outcome is :skipped(_, _) | :repeated(_, _, _, _) }

pub fn Answer.lines_used(self) -> List<Int> { in_order(@reasons.flat_map(reason => reason.lines)) }

pub fn in_order(lines: [Int]) -> List<Int> {
  var distinct = List<Int>()
  for line in lines.sorted() {
    if distinct.last() != line { distinct.push(line) }
  }

  distinct
}

// Why a line that could be read has no answer.
pub data Unanswerable { message: Text }

pub fn unanswerable(message: Str) -> Unanswerable { Unanswerable { message } }
