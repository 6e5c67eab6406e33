// Where working hours really overlap. The searches jump from one opening, closing or clock change
// to the next, and their claims say that this misses no minute.
import ./moments { Instant, Span }
import ./office { Office }
import ./starts { Starts }

pub fn are_all_open(offices: [Office], instant: Instant) -> Bool {
  offices.all(office => office.is_open(instant))
}

// Each unbroken stretch of `window` in which all the offices are open, in order.
pub fn shared_spans(offices: [Office], window: Span) -> List<Span> {
  claim every t in window.from..window.until {
    are_all_open(offices, t) == (any span in result { span.has(t) })
  }

  claim every span in result { window.from <= span.from < span.until <= window.until }
  claim every i in 1..result.size { result[i - 1].until < result[i].from }
  claim every span in result {
    (span.from == window.from or not are_all_open(offices, span.from - 1))
      and (span.until == window.until or not are_all_open(offices, span.until))
  }

  var spans = List<Span>(), from = window.from
  while from < window.until {
    // The spans so far are exact up to `from`, and none of them could have gone on any longer.
    invariant every t in window.from..from {
      are_all_open(offices, t) == (any span in spans { span.has(t) })
    }

    // No stretch so far has been cut short.
    invariant every span in spans {
      span.until == window.until or not are_all_open(offices, span.until)
    }

    until = end_of_stretch(offices, from, window.until)
    if are_all_open(offices, from) { spans.push(Span { from, until }) }
    from = until
  }

  spans
}

// The earliest start, within `window`, of so many minutes in a row when all the offices are open.
// It's one of `starts` on the first office's clock.
pub fn first_shared(
  offices: [Office],
  window: Span,
  minutes: Int,
  starts: Starts = :any_minute,
) -> Instant? {
  require minutes > 0 and offices.size > 0
  claim if result is some(start) {
    window.from <= start and start + minutes <= window.until and stay_open(offices, start, minutes)
  }

  claim if result is some(start) { starts.allow(offices[0].clock, start) }
  claim every start in window.from..(result else window.until) {
    start + minutes > window.until
      or not stay_open(offices, start, minutes)
      or not starts.allow(offices[0].clock, start)
  }

  var from = window.from
  while from < window.until {
    // Every start before `from` has been ruled out.
    invariant every start in window.from..from {
      start + minutes > window.until
        or not stay_open(offices, start, minutes)
        or not starts.allow(offices[0].clock, start)
    }

    until = end_of_stretch(offices, from, window.until)
    if are_all_open(offices, from) {
      usable = starts.trim(offices[0].clock, Span { from, until })
      if usable.minutes() >= minutes { return usable.from }
    }

    from = until
  }

  none
}

pub spec fn stay_open(offices: [Office], start: Instant, minutes: Int) -> Bool {
  every t: Instant {
    if start <= t < start + minutes { are_all_open(offices, t) }
  }
}

// When the offices next begin or cease to be all open, or `limit` if that comes first.
pub fn end_of_stretch(offices: [Office], from: Instant, limit: Instant) -> Instant {
  require from < limit
  claim from < result <= limit
  claim every t in from..result { are_all_open(offices, t) == are_all_open(offices, from) }
  claim result == limit or are_all_open(offices, result) != are_all_open(offices, from)

  were_open = are_all_open(offices, from)
  var until = from
  while until < limit and are_all_open(offices, until) == were_open {
    until = next_edge(offices, until, limit)
  }

  until
}

fn next_edge(offices: [Office], after: Instant, limit: Instant) -> Instant {
  require after < limit
  claim after < result <= limit
  claim every t in after..result { are_all_open(offices, t) == are_all_open(offices, after) }

  // While one office stays closed, it doesn't matter what the others do.
  for office in offices {
    if not office.is_open(after) { return office.next_edge(after, limit) }
  }

  var edge = limit
  for index, office in offices {
    invariant every seen in offices[..index] {
      every t in after..edge { seen.is_open(t) == seen.is_open(after) }
    }

    edge = office.next_edge(after, edge)
  }

  edge
}
