// Answers a question about shared working hours.
import ../reading/phrases { Phrase }
import ../reading/places { Place }
import ../reading/sharing { Period, Sharing, Wanted }
import ../rules/calendar { Calendar }
import ../rules/moments { Day, Instant, Span, minute_at, minutes_per_day }
import ../rules/office { Office }
import ../rules/overlap { first_shared, shared_spans, stay_open }
import ./answer { Answer, Outcome, Reason, holiday_reasons, unanswerable }
import ./positions { Choice, check_has_hours, check_range }
import ./walk { Context, answer_phrase }
import ./wording { duration_text, list_text, local_text, offset_text }

// With no end given, a meeting is looked for through every season, and a list covers a week.
const days_searched = 366
const days_listed = 7

pub fn answer_sharing(sharing: Sharing, choices: [Choice], context: Context) -> Answer {
  // However the period is named, the next slot is never one that has already begun.
  claim if succeeds and sharing.wanted is :next(_) and result.outcome is :stretch(slot) {
    slot.from >= context.now
  }

  party = if sharing.places.is_empty() {
    places_with_hours(context.offices)
  } else {
    sharing.places
  }

  place = party.first() else fail unanswerable("No office has working hours yet.")

  start = answer_phrase(phrase_of(sharing.period), choices, context, usual_place: place)
  if start.is_flagged() { return start }

  offices = party.map(member => context.offices[member])
  for office in offices { check_has_hours(office) }
  period = span_of_period(sharing, start.outcome, offices[0], context.now)
  window = part_to_search(period, sharing.wanted, context.now)
  outcome = search(offices, period, sharing.wanted, context.now)
  searched = if outcome is :stretch(meeting) {
    Span { ..window, until: meeting.until }
  } else {
    window
  }

  check_range(offices[0].clock.local(searched.until - 1).day)

  // A week is found by way of its Monday, which the reader needn't hear about.
  opening = if sharing.period is :week(_) { start.reasons[..1] } else { start.reasons[..] }
  var reasons: List<Reason> = opening
  if window.minutes() == 0 {
    reasons.push(wholly_over(offices, period))
  } else {
    if window != period { reasons.push(partly_over(offices[0], context.now)) }
    reasons += reasons_for(offices, searched, sharing.wanted.minutes())
  }

  Answer { outcome, place, involved: party, reasons }
}

pub fn places_with_hours(offices: [Office]) -> List<Place> {
  var places = List<Place>()
  for place, office in offices {
    if office.has_hours() { places.push(place) }
  }

  places
}

// What says when the period starts.
fn phrase_of(period: Period) -> Phrase {
  match period {
    :ahead => Phrase { origin: :now }
    :week(weeks) => Phrase { day: :in_week(:monday, weeks) }
    :on(phrase) | :from(phrase) | :after(phrase) => phrase
  }
}

fn span_of_period(sharing: Sharing, start: Outcome, host: Office, now: Instant) -> Span {
  named = start.extent()
  match sharing.period {
    :on(_) if start is :moment(_) =>
      fail unanswerable("Put “with” before an office, or “after” before a time.")
    :on(_) => named
    :ahead | :from(_) => open_ended(named.from, sharing.wanted, now)
    :after(_) => open_ended(named.until, sharing.wanted, now)
    :week(_) => {
      week = host.clock.spans_showing(host.clock.local(named.from).day, 0, 7 * minutes_per_day)
      Span { from: named.from, until: week[week.size - 1].until }
    }
  }
}

// The days are counted from where the search starts, so a period that began long ago isn't over.
fn open_ended(from: Instant, wanted: Wanted, now: Instant) -> Span {
  days = if wanted == :every_stretch { days_listed } else { days_searched }
  Span { from, until: soonest_start(from, wanted, now) + days * minutes_per_day }
}

fn soonest_start(from: Instant, wanted: Wanted, now: Instant) -> Instant {
  if wanted is :next(_) { max(from, now) } else { from }
}

// This has no minutes in it if the period is over.
fn part_to_search(period: Span, wanted: Wanted, now: Instant) -> Span {
  Span { ..period, from: min(soonest_start(period.from, wanted, now), period.until) }
}

fn search(offices: [Office], period: Span, wanted: Wanted, now: Instant) -> Outcome {
  // The next slot is the earliest that can be booked, and is found if there is one.
  claim if wanted is :next(length) {
    match result {
      :stretch(slot) => slot.until == slot.from + length
        and can_book(offices, period, now, slot.from, length)
        and every start: Instant {
          if start < slot.from { not can_book(offices, period, now, start, length) }
        }
      :shared([], _) => every start: Instant { not can_book(offices, period, now, start, length) }
      else => false
    }
  }

  window = part_to_search(period, wanted, now)
  if window.minutes() == 0 { return :shared([], period) }
  minutes = wanted.minutes() else return :shared(shared_spans(offices, window), window)
  from = first_shared(offices, window, minutes) else return :shared([], window)
  :stretch(Span { from, until: from + minutes })
}

spec fn can_book(
  offices: [Office],
  period: Span,
  now: Instant,
  start: Instant,
  minutes: Int,
) -> Bool {
  now <= start
    and period.from <= start
    and start + minutes <= period.until
    and stay_open(offices, start, minutes)
}

fn partly_over(host: Office, now: Instant) -> Reason {
  Reason(
    "The period is partly over, so start from now, {local_text(host.clock.local(now))} in {host.name}.",
    host.clock.lines_during(minute_at(now)),
  )
}

fn wholly_over(offices: [Office], period: Span) -> Reason {
  Reason(
    "The period is over, so no working hours are left in it for {names_of(offices)}.",
    offices[0].clock.lines_during(period)
      + offices.flat_map(office => [office.clock.line] + hours_lines(office)),
  )
}

fn reasons_for(offices: [Office], searched: Span, minutes: Int?) -> List<Reason> {
  wanted = if minutes is some(length) {
    "{duration_text(length)} in a row"
  } else {
    "every stretch"
  }

  var reasons: List<Reason> = [
    Reason(
      "Line up the clocks: {list_text(offices.map(office => offsets_text(office, searched)))}.",
      offices.flat_map(office => office.clock.lines_during(searched)),
    ),
    Reason(
      "Look for {wanted} within the working hours of {names_of(offices)}.",
      offices.flat_map(hours_lines),
    ),
  ]

  // A holiday only counts as used if it spoils a stretch that would otherwise have done.
  usual = shared_spans(offices.map(without_holidays), searched)
    .filter(span => span.minutes() >= (minutes else 1))
  for office in offices {
    reasons += holiday_reasons(office, holidays_spoiling(office, usual))
  }

  reasons
}

fn names_of(offices: [Office]) -> Text { list_text(offices.map(office => office.name)) }

fn hours_lines(office: Office) -> List<Int> { office.calendar.shifts.map(shift => shift.line) }

fn offsets_text(office: Office, span: Span) -> Text {
  later = office.clock.changes_in(Span { from: span.from + 1, until: span.until - 1 })
  offsets = [office.clock.offset_at(span.from)] + later.map(change => change.after)
  "{office.name} at {offsets.map(offset_text).join(" then ")}"
}

fn without_holidays(office: Office) -> Office {
  Office {
    name: office.name,
    clock: office.clock,
    calendar: Calendar { shifts: office.calendar.shifts },
  }
}

fn holidays_spoiling(office: Office, spans: [Span]) -> List<Day> {
  var days = List<Day>()
  for span in spans {
    // A night shift may have opened on the day before.
    for day in office.clock.local(span.from).day - 1..=office.clock.local(span.until).day {
      if not office.calendar.holidays.has(day) or days.has(day) { continue }
      if office.usual_hours(day).any(hours => hours.overlaps(span)) { days.push(day) }
    }
  }

  days
}
