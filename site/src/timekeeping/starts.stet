// The times on a clock at which a slot may start.
import ./clock { WallClock }
import ./moments { Instant, Span }

pub table Starts   | minutes_apart: Int {
  any_minute       | 1
  on_the_half_hour | 30
  on_the_hour      | 60
}

pub spec fn Starts.allow(self, clock: WallClock, instant: Instant) -> Bool {
  past_the_hour = clock.reading(instant).floor_mod(60)
  match self {
    :any_minute => true
    :on_the_half_hour => past_the_hour == 0 or past_the_hour == 30
    :on_the_hour => past_the_hour == 0
  }
}

// What's left of the span from its first allowed start. That has no minutes in it if there's none.
pub fn Starts.trim(self, clock: WallClock, span: Span) -> Span {
  require span.from <= span.until
  claim span.from <= result.from <= result.until and result.until == span.until
  claim result.from == span.until or @allow(clock, result.from)
  claim every t in span.from..result.from { not @allow(clock, t) }

  var from = span.from
  while from < span.until {
    past = clock.local(from).minute % @minutes_apart
    if past == 0 { break }

    // A clock change on the way may move the marks, as Lord Howe Island's half hour does.
    from = clock.next_edge(from, min(span.until, from + @minutes_apart - past))
  }

  Span { ..span, from }
}
