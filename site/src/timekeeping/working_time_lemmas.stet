// How working time adds up.
part of working_time

pub proof fn worked_adds_up(office: Office, from: Int, middle: Int, until: Int) {
  require from <= middle <= until
  claim worked(office.clock, office.calendar, from, until)
    == worked(office.clock, office.calendar, from, middle)
      + worked(office.clock, office.calendar, middle, until)
}

// While nothing changes, either every minute counts or none does.
proof fn worked_while_steady(office: Office, from: Instant, until: Instant) {
  require from <= until and every t in from..until { office.is_open(t) == office.is_open(from) }
  decreases until - from
  claim worked(office.clock, office.calendar, from, until)
    == if office.is_open(from) { until - from } else { 0 }

  if from < until { worked_while_steady(office, from, until - 1) }
}

// A longer span never has less.
pub proof fn worked_grows(
  office: Office,
  from: Int,
  until: Int,
  wider_from: Int,
  wider_until: Int,
) {
  require wider_from <= from and until <= wider_until
  claim worked(office.clock, office.calendar, from, until)
    <= worked(office.clock, office.calendar, wider_from, wider_until)
}

// A count has only one end.
proof fn count_ends_once(
  office: Office,
  start: Instant,
  one: Instant,
  other: Instant,
  count: Int,
  direction: Direction,
) {
  require count > 0 and ends_count(office.clock, office.calendar, start, one, count, direction)
  claim if ends_count(office.clock, office.calendar, start, other, count, direction) {
    one == other
  }

  (low, high) = (min(one, other), max(one, other))
  if low < high {
    // The nearer end would already have had the whole count, going forward or going back.
    worked_grows(office, start, low, start, high - 1)
    worked_grows(office, high, start, low + 1, start)
  }
}
