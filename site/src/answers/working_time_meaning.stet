// What a measure and "Is it open?" mean. This is only for claims, and is never run. Keep it apart
// from measures.stet and openings.stet, which it checks.
import ../reading/choices { Choice }
import ../reading/measure { Measure }
import ../reading/opening { Opening }
import ../reading/phrases { Phrase }
import ../reading/places { Place, home }
import ../timekeeping/dates { first_day, is_in_range, last_day }
import ../timekeeping/moments { Day, Instant, Span, minutes_per_day }
import ../timekeeping/office { Office }
import ../timekeeping/working_time { is_within_years, worked }
import ./answer { Answer }
import ./meaning { Meaning, date_from, day_named, meaning_from, meaning_of, office_at, said }
import ./walk { Context }

part working_time_promises

// A phrase within one of these questions. "That" after a slot or a morning is its start.
pub spec fn part_meant(
  phrase: Phrase,
  choices: [Choice],
  context: Context,
  place: Place,
) -> Meaning {
  opaque
  meaning = meaning_of(phrase, choices, context, place)
  if phrase == Phrase { origin: :that } and meaning is :stretch(told_in, span) {
    return :moment(told_in, span.from)
  }

  meaning
}

// Where a phrase is told, and when it begins and ends. A flag or a refusal stops the whole line.
spec fn bounds_of(meaning: Meaning) -> (Place, Span) fails Meaning {
  match meaning {
    :moment(place, instant) => (place, Span { from: instant, until: instant })
    :whole_day(place, span) | :stretch(place, span) => (place, span)
    else => fail meaning
  }
}

// Whether the reply is this flag, or this refusal.
spec fn stops_with(stop: Meaning, given: Answer?) -> Bool {
  if given is some(flag) { flag.is_flagged() and said(flag) == stop } else { stop == :refused }
}

pub spec fn office_measured(measure: Measure, context: Context) -> Place {
  says_that = measure.start.origin == :that or measure.end.origin == :that
  measure.place else (if says_that { context.above?.place } else { none }) else home
}

// The fewest of the line's choices, from `used` up, that leave a phrase with no repeated time.
pub spec fn choices_needed(
  phrase: Phrase,
  choices: [Choice],
  context: Context,
  place: Place,
  used: Size,
) -> Size {
  decreases choices.size - used
  claim result <= choices.size

  if used >= choices.size { return choices.size }
  if part_meant(phrase, choices[..used], context, place) is not :repeated(_, _, _, _) {
    return used
  }

  choices_needed(phrase, choices, context, place, used + 1)
}

// The day that it is at some instant, where a phrase is read.
spec fn day_at(phrase: Phrase, context: Context, place: Place, instant: Instant) -> Day
    fails Meaning {
  office_at(context.offices, phrase.first_place() else place).clock.local(instant).day
}

spec fn on_day(phrase: Phrase, found: Int?, today: Day) -> Phrase fails Meaning {
  day = found else fail :refused
  if not (first_day <= day <= last_day) { fail :refused }
  Phrase { ..phrase, day: :from_today(day - today) }
}

// After "since", a weekday or a date with no year is the latest one up to today.
pub spec fn start_phrase_meant(measure: Measure, context: Context, place: Place) -> Phrase
    fails Meaning {
  opaque
  phrase = measure.start
  if measure.dating != :start_looks_back { return phrase }
  today = day_at(phrase, context, place, context.now)
  match phrase.day {
    some(:coming(weekday)) => on_day(phrase, day_named(:last(weekday), today + 1), today)
    some(:date(date, weekday)) if date.year is none => {
      latest = date.days().last_where(day => day <= today) else fail :refused
      on_day(phrase, date_from(date, weekday, latest), today)
    }
    else => phrase
  }
}

// After "and" or "to", it's the first from the start's day on, and a time alone is on that day.
pub spec fn end_phrase_meant(
  measure: Measure,
  start: Meaning,
  context: Context,
  place: Place,
) -> Phrase fails Meaning {
  opaque
  phrase = measure.end
  is_bare_day =
    phrase.day is some(:coming(_)) or (phrase.day is some(:date(date, _)) and date.year is none)
  is_time_alone = phrase.time is not none
    and phrase.day is none
    and phrase.origin is none
    and every move in phrase.moves { move.unit is not :days | :working_days }
  if measure.dating != :end_follows_start or not (is_bare_day or is_time_alone) { return phrase }

  (told_in, span) = bounds_of(start)
  first = if start is :whole_day(_, _) {
    office_at(context.offices, told_in).clock.local(span.from).day
  } else {
    day_at(phrase, context, place, span.from)
  }

  found = match phrase.day {
    some(:date(date, weekday)) => date_from(date, weekday, first)
    some(words) => day_named(words, first)
    none => some(first)
  }

  on_day(phrase, found, day_at(phrase, context, place, context.now))
}

// From the start of one end to the end of the other, so that a day or a part of one is whole.
spec fn span_measured(measure: Measure, choices: [Choice], context: Context) -> Span fails Meaning {
  place = office_measured(measure, context)
  start_phrase = start_phrase_meant(measure, context, place)
  used = choices_needed(start_phrase, choices, context, place, 0)
  start = part_meant(start_phrase, choices[..used], context, place)
  from = bounds_of(start).1.from
  spent = max(used, measure.start_choices)
  left = if spent < choices.size { choices[spent..] } else { [] }
  end = if measure.dating == :end_counts_from_start {
    meaning_from(start, measure.end, left, context.offices)
  } else {
    part_meant(end_phrase_meant(measure, start, context, place), left, context, place)
  }

  until = bounds_of(end).1.until
  last_minute = if end is :moment(_, _) { until } else { until - 1 }
  if last_minute < from { fail :refused }
  Span { from, until }
}

spec fn office_with_hours(context: Context, place: Place) -> Office fails Meaning {
  office = office_at(context.offices, place)
  if office.calendar.shifts.is_empty() { fail :refused }
  office
}

// Whether this is the right answer to a measure, where none is a refusal.
pub spec fn is_length_of(
  measure: Measure,
  choices: [Choice],
  context: Context,
  given: Answer?,
) -> Bool {
  opaque
  span = span_measured(measure, choices, context) catch stop { return stops_with(stop, given) }
  place = office_measured(measure, context)
  office = office_with_hours(context, place) catch _ { return given is none }
  if not is_within_years(office.clock, span) { return given is none }
  given is some(answer)
    and answer.place == place
    and answer.outcome is :length(minutes, measured)
    and measured == span
    and minutes == worked(office.clock, office.calendar, span.from, span.until)
}

spec fn office_asked(opening: Opening, context: Context) -> Place {
  opening.place
    else (if opening.moment.origin == :that { context.above?.place } else { none })
    else home
}

// Whether the office is open, or closed, all the way from `at` to `until`.
spec fn is_unchanged(office: Office, at: Instant, until: Int) -> Bool {
  every t: Instant {
    if at <= t < until { office.is_open(t) == office.is_open(at) }
  }
}

// Whether this is the right answer to "Is it open?", where none is a refusal.
pub spec fn is_status_of(
  opening: Opening,
  choices: [Choice],
  context: Context,
  given: Answer?,
) -> Bool {
  opaque
  place = office_asked(opening, context)
  asked =
    part_meant(opening.moment, choices, context, if opening.says_when_it_is { home } else { place })
  if asked is :skipped(_, _) | :repeated(_, _, _, _) { return stops_with(asked, given) }
  :moment(_, at) = asked else return given is none
  office = office_with_hours(context, place) catch _ { return given is none }
  limit = at + 366 * minutes_per_day

  // It's only refused if the years run out before anything changes.
  answer = given else return any t: Instant {
    at <= t < limit and is_unchanged(office, at, t) and not is_in_range(office.clock.local(t).day)
  }

  :status(is_open, told_at, until) = answer.outcome else return false
  answer.place == place
    and told_at == at
    and is_open == office.is_open(at)
    and is_unchanged(office, at, until else limit)
    and is_in_range(office.clock.local(at).day)
    and if until is some(change) {
      at < change < limit
        and office.is_open(change) != is_open
        and is_in_range(office.clock.local(change).day)
    }
}
