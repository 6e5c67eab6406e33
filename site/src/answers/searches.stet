// Answers a question about shared working hours.
import ../reading/choices { Choice }
import ../reading/phrases { Phrase }
import ../reading/places { Place }
import ../reading/search as search { Search, Wanted }
import ../timekeeping/calendar { Calendar }
import ../timekeeping/moments { Day, Instant, Span, minute_at, minutes_per_day }
import ../timekeeping/office { Office }
import ../timekeeping/overlap { first_shared, shared_spans }
import ../timekeeping/starts { Starts }
import ./answer { Answer, Outcome, Reason, holiday_reasons, unanswerable }
import ./meaning { said }
import ./positions { check_has_hours, check_range }
import ./search_meaning {
  is_answer_to, is_found, monday_is_a_phrase, period_from, period_start_meant,
}
import ./walk { Context, answer_phrase }
import ./wording { duration_text, list_text, local_text, offset_text }

// With no end given, a slot is looked for through every season, and a list covers a week.
const days_searched = 366
const days_listed = 7

pub fn answer_search(search: Search, choices: [Choice], context: Context) -> Answer {
  claim is_answer_to(search, choices, context, if succeeds { some(result) } else { none })

  // However the period is named, the next slot is never one that has already begun.
  claim if succeeds and search.wanted is :next(_, _) and result.outcome is :stretch(slot) {
    slot.from >= context.now
  }

  // A slot that's asked for on a mark never reads as 15:07, unless "to" shows it on another clock.
  claim if succeeds and result.outcome is :stretch(slot) and search.period.shown_in() is none {
    shown = context.offices[result.place].clock.local(slot.from)
    match search.wanted.starts() {
      :any_minute => true
      :on_the_half_hour => shown.minute % 30 == 0
      :on_the_hour => shown.minute % 60 == 0
    }
  }

  party = if search.places.is_empty() { places_with_hours(context.offices) } else { search.places }

  host = party.first() else fail unanswerable("No office has working hours yet.")

  start = start_of_period(search, choices, context, host)
  if start.is_flagged() { return start }

  offices = party.map(member => context.offices[member])
  for office in offices { check_has_hours(office) }
  period = span_of_period(search, start, offices[0], context.now)
  outcome = find_wanted(offices, period, search.wanted, context.now)
  window = part_to_search(period, search.wanted, context.now)
  searched = if outcome is :stretch(slot) { Span { ..window, until: slot.until } } else { window }

  check_range(offices[0].clock.local(searched.until - 1).day)

  // A week is found by way of its Monday, which the reader needn't hear about.
  opening = if search.period is :week(_) { start.reasons[..1] } else { start.reasons[..] }
  var reasons = opening + search_reasons(offices, period, searched, search.wanted, context.now)
  place = search.period.shown_in() else host
  if not party.has(place) {
    reasons.push(shown_on_clock(context.offices[place], outcome.extent()))
  }

  Answer { outcome, place, involved: party, reasons }
}

pub fn places_with_hours(offices: [Office]) -> List<Place> {
  claim result == range_list(0, offices.size).filter(place => offices[place].has_hours())

  var places = List<Place>()
  for place, office in offices {
    if office.has_hours() { places.push(place) }
  }

  places
}

// Answers the words that say when the period starts.
fn start_of_period(search: Search, choices: [Choice], context: Context, host: Place) -> Answer {
  claim period_start_meant(search.period, choices, context, host)
    == if succeeds { said(result) } else { :refused }
  claim if succeeds { said(result) != :refused }

  phrase = match search.period {
    :ahead => Phrase { origin: :now }
    :week(weeks) => Phrase { day: :in_week(:monday, weeks) }

    // It's what the search finds that's converted, and not its start.
    :on(typed) | :from(typed) | :after(typed) => Phrase { ..typed, shown_in: none }
  }

  proof if search.period is :week(weeks) { monday_is_a_phrase(weeks, choices, context, host) }
  answer_phrase(phrase, choices, context, usual_place: host)
}

fn span_of_period(search: Search, start: Answer, host: Office, now: Instant) -> Span {
  proved require start.outcome is :moment(_) | :whole_day(_) | :stretch(_)
  claim period_from(search, said(start), host.clock, now)
    == if succeeds { some(result) } else { none }

  named = start.outcome.extent()
  match search.period {
    :on(_) if start.outcome is :moment(_) =>
      fail unanswerable("Put “with” before an office, or “after” before a time.")
    :on(_) => named
    :ahead | :from(_) => open_ended(named.from, search.wanted, now)
    :after(_) => open_ended(named.until, search.wanted, now)
    :week(_) => {
      week = host.clock.spans_showing(host.clock.local(named.from).day, 0, 7 * minutes_per_day)
      Span { from: named.from, until: week[week.size - 1].until }
    }
  }
}

// The days are counted from where the search starts, so a period that began long ago isn't over.
fn open_ended(from: Instant, wanted: Wanted, now: Instant) -> Span {
  days = if wanted == :every_stretch { days_listed } else { days_searched }
  Span { from, until: soonest_start(from, wanted, now) + days * minutes_per_day }
}

fn soonest_start(from: Instant, wanted: Wanted, now: Instant) -> Instant {
  if wanted is :next(_, _) { max(from, now) } else { from }
}

// This has no minutes in it if the period is over.
fn part_to_search(period: Span, wanted: Wanted, now: Instant) -> Span {
  Span { ..period, from: min(soonest_start(period.from, wanted, now), period.until) }
}

fn find_wanted(offices: [Office], period: Span, wanted: Wanted, now: Instant) -> Outcome {
  proved require offices.size > 0
  claim is_found(offices, period, wanted, now, result)
  claim if result is :stretch(slot) {
    period.from <= slot.from < slot.until <= period.until
      and if wanted is :next(_, _) { now <= slot.from }
  }

  window = part_to_search(period, wanted, now)
  if window.minutes() == 0 { return :shared([], period) }
  minutes = wanted.minutes() else return :shared(shared_spans(offices, window), window)
  from =
    first_shared(offices, window, minutes, starts: wanted.starts()) else return :shared([], window)
  :stretch(Span { from, until: from + minutes })
}

fn search_reasons(
  offices: [Office],
  period: Span,
  searched: Span,
  wanted: Wanted,
  now: Instant,
) -> List<Reason> {
  if searched.minutes() == 0 {
    return starts_reasons(offices[0], wanted.starts()) + [wholly_over(offices, period)]
  }

  reasons = reasons_for(offices, searched, wanted.minutes(), wanted.starts())
  if searched.from == period.from { reasons } else { [partly_over(offices[0], now)] + reasons }
}

fn partly_over(host: Office, now: Instant) -> Reason {
  Reason(
    "The period is partly over, so start from now, {local_text(host.clock.local(now))} in {host.name}.",
    host.clock.lines_during(minute_at(now)),
  )
}

fn wholly_over(offices: [Office], period: Span) -> Reason {
  Reason(
    "The period is over, so no working hours are left in it for {names_of(offices)}.",
    offices[0].clock.lines_during(period)
      + offices.flat_map(office => [office.clock.line] + hours_lines(office)),
  )
}

fn reasons_for(offices: [Office], searched: Span, minutes: Int?, starts: Starts) -> List<Reason> {
  wanted = if minutes is some(length) {
    "{duration_text(length)} in a row"
  } else {
    "every stretch"
  }

  var reasons: List<Reason> = [
    Reason(
      "Line up the clocks: {list_text(offices.map(office => offsets_text(office, searched)))}.",
      offices.flat_map(office => office.clock.lines_during(searched)),
    ),
    Reason(
      "Look for {wanted} within the working hours of {names_of(offices)}.",
      offices.flat_map(hours_lines),
    ),
  ]

  reasons += starts_reasons(offices[0], starts)

  // A holiday only counts as used if it spoils a stretch that would otherwise have done.
  usual = shared_spans(offices.map(without_holidays), searched)
    .map(span => starts.trim(offices[0].clock, span))
    .filter(span => span.minutes() >= (minutes else 1))
  for office in offices {
    reasons += holiday_reasons(office, holidays_spoiling(office, usual))
  }

  reasons
}

fn starts_reasons(host: Office, starts: Starts) -> List<Reason> {
  marks = match starts {
    :any_minute => return []
    :on_the_half_hour => ":00 or :30"
    :on_the_hour => ":00"
  }

  [Reason("Only allow a start at {marks} on {host.name}’s clock.", [])]
}

fn shown_on_clock(office: Office, span: Span) -> Reason {
  Reason("Show it on the clock of {offsets_text(office, span)}.", office.clock.lines_during(span))
}

fn names_of(offices: [Office]) -> Text { list_text(offices.map(office => office.name)) }

fn hours_lines(office: Office) -> List<Int> { office.calendar.shifts.map(shift => shift.line) }

fn offsets_text(office: Office, span: Span) -> Text {
  later = office.clock.changes_in(Span { from: span.from + 1, until: span.until - 1 })
  offsets = [office.clock.offset_at(span.from)] + later.map(change => change.after)
  "{office.name} at {offsets.map(offset_text).join(" then ")}"
}

fn without_holidays(office: Office) -> Office {
  Office {
    name: office.name,
    clock: office.clock,
    calendar: Calendar { shifts: office.calendar.shifts },
  }
}

fn holidays_spoiling(office: Office, spans: [Span]) -> List<Day> {
  var days = List<Day>()
  for span in spans {
    // A night shift may have opened on the day before.
    for day in office.clock.local(span.from).day - 1..=office.clock.local(span.until).day {
      if not office.calendar.holidays.has(day) or days.has(day) { continue }
      if office.usual_hours(day).any(hours => hours.overlaps(span)) { days.push(day) }
    }
  }

  days
}
