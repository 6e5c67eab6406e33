// Answers a question about shared working hours. search_reasons.stet explains the answer.
import ../reading/choices { Choice }
import ../reading/phrases { Phrase }
import ../reading/places { Place, places_with_hours }
import ../reading/search { Search, Wanted }
import ../timekeeping/moments { Instant, Span, minutes_per_day }
import ../timekeeping/office { Office }
import ../timekeeping/overlap { first_shared, shared_spans }
import ./answer { Answer, Outcome, unanswerable }
import ./meaning { said }
import ./positions { check_has_hours, check_range }
import ./search_meaning {
  is_answer_to, is_found, monday_is_a_phrase, period_from, period_start_meant,
}
import ./search_reasons { search_reasons, shown_on_clock }
import ./walk { Context, answer_phrase }

// With no end given, a slot is looked for through every season, and a list covers a week.
const days_searched = 366
const days_listed = 7

pub fn answer_search(search: Search, choices: [Choice], context: Context) -> Answer {
  claim is_answer_to(search, choices, context, if succeeds { some(result) } else { none })

  // However the period is named, the next slot is never one that has already begun.
  claim if succeeds and search.wanted is :next(_, _) and result.outcome is :stretch(slot) {
    slot.from >= context.now
  }

  // A slot that's asked for on a mark never reads as 15:07, unless "to" shows it on another clock.
  claim if succeeds and result.outcome is :stretch(slot) and search.period.shown_in() is none {
    shown = context.offices[result.place].clock.local(slot.from)
    match search.wanted.starts() {
      :any_minute => true
      :on_the_half_hour => shown.minute % 30 == 0
      :on_the_hour => shown.minute % 60 == 0
    }
  }

  party = if search.places.is_empty() { places_with_hours(context.offices) } else { search.places }

  host = party.first() else fail unanswerable("No office has working hours yet.")

  start = start_of_period(search, choices, context, host)
  if start.is_flagged() { return start }

  offices = party.map(member => context.offices[member])
  for office in offices { check_has_hours(office) }
  period = span_of_period(search, start, offices[0], context.now)
  outcome = find_wanted(offices, period, search.wanted, context.now)
  window = part_to_search(period, search.wanted, context.now)
  searched = if outcome is :stretch(slot) { Span { ..window, until: slot.until } } else { window }

  check_range(offices[0].clock.local(searched.until - 1).day)

  // A week is found by way of its Monday, which the reader needn't hear about.
  opening = if search.period is :week(_) { start.reasons[..1] } else { start.reasons[..] }
  var reasons = opening + search_reasons(offices, period, searched, search.wanted, context.now)
  place = search.period.shown_in() else host
  if not party.has(place) {
    reasons.push(shown_on_clock(context.offices[place], outcome.extent()))
  }

  Answer { outcome, place, involved: party, reasons }
}

// Answers the words that say when the period starts.
fn start_of_period(search: Search, choices: [Choice], context: Context, host: Place) -> Answer {
  claim period_start_meant(search.period, choices, context, host)
    == if succeeds { said(result) } else { :refused }
  claim if succeeds { said(result) != :refused }

  phrase = match search.period {
    :ahead => Phrase { origin: :now }
    :week(weeks) => Phrase { day: :in_week(:monday, weeks) }

    // It's what the search finds that's converted, and not its start.
    :on(typed) | :from(typed) | :after(typed) => Phrase { ..typed, shown_in: none }
  }

  proof if search.period is :week(weeks) { monday_is_a_phrase(weeks, choices, context, host) }
  answer_phrase(phrase, choices, context, usual_place: host)
}

fn span_of_period(search: Search, start: Answer, host: Office, now: Instant) -> Span {
  proved require start.outcome is :moment(_) | :whole_day(_) | :stretch(_)
  claim period_from(search, said(start), host.clock, now)
    == if succeeds { some(result) } else { none }

  named = start.outcome.extent()
  match search.period {
    :on(_) if start.outcome is :moment(_) =>
      fail unanswerable("Put “with” before an office, or “after” before a time.")
    :on(_) => named
    :ahead | :from(_) => open_ended(named.from, search.wanted, now)
    :after(_) => open_ended(named.until, search.wanted, now)
    :week(_) => {
      week = host.clock.spans_showing(host.clock.local(named.from).day, 0, 7 * minutes_per_day)
      Span { from: named.from, until: week[week.size - 1].until }
    }
  }
}

// The days are counted from where the search starts, so a period that began long ago isn't over.
fn open_ended(from: Instant, wanted: Wanted, now: Instant) -> Span {
  days = if wanted == :every_stretch { days_listed } else { days_searched }
  Span { from, until: soonest_start(from, wanted, now) + days * minutes_per_day }
}

fn soonest_start(from: Instant, wanted: Wanted, now: Instant) -> Instant {
  if wanted is :next(_, _) { max(from, now) } else { from }
}

// This has no minutes in it if the period is over.
fn part_to_search(period: Span, wanted: Wanted, now: Instant) -> Span {
  Span { ..period, from: min(soonest_start(period.from, wanted, now), period.until) }
}

fn find_wanted(offices: [Office], period: Span, wanted: Wanted, now: Instant) -> Outcome {
  proved require offices.size > 0
  claim is_found(offices, period, wanted, now, result)
  claim if result is :stretch(slot) {
    period.from <= slot.from < slot.until <= period.until
      and if wanted is :next(_, _) { now <= slot.from }
  }

  window = part_to_search(period, wanted, now)
  if window.minutes() == 0 { return :shared([], period) }
  minutes = wanted.minutes() else return :shared(shared_spans(offices, window), window)
  from =
    first_shared(offices, window, minutes, starts: wanted.starts()) else return :shared([], window)
  :stretch(Span { from, until: from + minutes })
}
