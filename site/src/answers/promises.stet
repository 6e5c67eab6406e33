// The brief's rules, from the side of the person who types a phrase. Each is about `meaning_of`,
// which `answer_phrase` is proved to match. The two could share a mistake, so these describe no
// steps, and only say what must never go wrong.
part of meaning

import ../reading/places { home }
import ../reading/times { ClockTime }
import ../timekeeping/dates { YearlyDay, date_of, first_year, is_in_range, last_year }
import ../timekeeping/moments { LocalTime }

// Converting the line above never changes its minute, and never flags it, even in a repeated hour.
// So converting it there and back again returns the same minute.
pub proof fn that_keeps_its_minute(
  context: Context,
  above: Answer,
  instant: Instant,
  place: Place,
  phrase: Phrase,
  choices: [Choice],
) {
  require context.above is some(given)
    and identical(given, above)
    and above.outcome == :moment(instant)
  require above.place < context.offices.size and is_covered(context, place, instant)
  require phrase == Phrase { origin: :that, place }
    or phrase == Phrase { origin: :that, shown_in: place }
  claim meaning_of(phrase, choices, context, home) == :moment(place, instant)
}

// Whether there's such a place, and the instant falls within the notepad's years there.
spec fn is_covered(context: Context, place: Place, instant: Instant) -> Bool {
  place < context.offices.size and is_in_range(context.offices[place].clock.local(instant).day)
}

// Typing in the date and time that one place shows, and converting that to another, gives the
// minute that it was read at. If the first place repeats that time, it's flagged until the line
// says which.
pub proof fn typed_back_in(context: Context, instant: Instant, from: Place, to: Place) {
  require is_covered(context, from, instant) and is_covered(context, to, instant)

  spec clock = context.offices[from].clock
  spec local = clock.local(instant)
  spec phrase = Phrase {
    place: from,
    day: date_words(local.day),
    time: :at(local.minute),
    shown_in: to,
  }

  claim match meaning_of(phrase, [], context, home) {
    :moment(place, back) => place == to and back == instant and clock.shows_only_at(instant, local)
    :repeated(place, _, earlier, later) => place == from
      and earlier <= instant <= later
      and not clock.shows_only_at(instant, local)
      and (if instant == earlier {
        meaning_of(phrase, [:earlier], context, home) == :moment(to, instant)
      })
      and (if instant == later {
        meaning_of(phrase, [:later], context, home) == :moment(to, instant)
      })
    else => false
  }
}

// A day as it's read from "2027-01-15" or "15 Jan 2027".
spec fn date_words(day: Day) -> DayWords {
  require is_in_range(day)

  date = date_of(day)
  :date(DateRule { yearly: :fixed(date.month, date.day), year: date.year }, none)
}

// A date from today or the last 60 days, with no weekday, means the same with or without its year,
// whatever else is in its phrase. So it's never taken for next year's.
pub proof fn recent_date_needs_no_year(
  phrase: Phrase,
  choices: [Choice],
  context: Context,
  usual_place: Place,
  yearly: YearlyDay,
  year: Int,
) {
  spec place = starting_place(phrase) else usual_place

  require phrase.origin is none and place < context.offices.size

  spec today = context.offices[place].clock.local(context.now).day

  require phrase.day == :date(DateRule { yearly }, none) and first_year <= year <= last_year
  require yearly.in_year(year) is some(day) and today - 60 <= day <= today

  spec with_year = Phrase { ..phrase, day: :date(DateRule { yearly, year }, none) }
  claim meaning_of(phrase, choices, context, usual_place)
    == meaning_of(with_year, choices, context, usual_place)

  only_the_day_matters(phrase, with_year.day else never, choices, context, usual_place)
}

// A day and time that were typed are flagged, whatever moves and conversions follow them.
pub proof fn typed_time_is_flagged(
  phrase: Phrase,
  choices: [Choice],
  context: Context,
  day: Day,
  minute: ClockTime,
) {
  spec place = starting_place(phrase) else home

  require phrase.origin is none and place < context.offices.size and is_in_range(day)

  spec clock = context.offices[place].clock

  require phrase.day is some(words) and day_named(words, clock.local(context.now).day) == day
  require phrase.time == :at(minute)

  spec reading = day * minutes_per_day + minute
  spec answer = meaning_of(phrase, choices, context, home)
  claim if every t: Instant { clock.reading(t) != reading } { answer == :skipped(place, reading) }
  claim every one: Instant {
    every other: Instant {
      if one < other
          and clock.reading(one) == reading == clock.reading(other)
          and choices.is_empty() {
        answer is :repeated(flagged_place, flagged, _, _)
          and flagged_place == place
          and flagged == reading
      }
    }
  }
}

// Adding "to" and a place keeps an answer's minute, and keeps its flag. A phrase with no time of
// day may be refused instead. "That" by itself is left to `that_keeps_its_minute`.
pub proof fn converting_changes_nothing(
  phrase: Phrase,
  choices: [Choice],
  context: Context,
  to: Place,
) {
  require phrase.shown_in is none and phrase != Phrase { origin: :that }

  spec plain = meaning_of(phrase, choices, context, home)
  spec converted = meaning_of(Phrase { ..phrase, shown_in: to }, choices, context, home)
  claim is_conversion(context.offices, plain, converted, to)
    or (converted == :refused and not has_time_of_day(phrase, context))

  if written_spot(phrase, choices, context) returns spot {
    converts_from(spot, context.offices, phrase, 0, to)
  }
}

spec fn has_time_of_day(phrase: Phrase, context: Context) -> Bool {
  match phrase.time {
    some(time) => time is not :during(_)
    none => phrase.day is none
      and not (phrase.origin == :that and context.above?.outcome is some(:whole_day(_)))
  }
}

spec fn is_conversion(offices: [Office], plain: Meaning, converted: Meaning, to: Place) -> Bool {
  :moment(_, instant) = plain else return converted == plain
  if to < offices.size and is_in_range(offices[to].clock.local(instant).day) {
    converted == :moment(to, instant)
  } else {
    converted == :moment(to, instant) or converted == :refused
  }
}

// A move of days or working days never lands on a repeated time unflagged, unless the line chooses.
pub proof fn landing_is_not_guessed(phrase: Phrase, context: Context) {
  require ends_by_moving_days(phrase)
  claim is_beyond_doubt(context.offices, meaning_of(phrase, [], context, home))

  if written_spot(phrase, [], context) returns spot { lands_from(spot, context.offices, phrase, 0) }
}

spec fn ends_by_moving_days(phrase: Phrase) -> Bool {
  phrase.moves.last() is some(move)
    and move.unit is :days | :working_days
    and move.count > 0
    and phrase.shown_in is none
}

spec fn is_beyond_doubt(offices: [Office], meaning: Meaning) -> Bool {
  :moment(place, instant) = meaning else return true
  place < offices.size and every t: Instant {
    if offices[place].clock.reading(t) == offices[place].clock.reading(instant) { t == instant }
  }
}

// No other office's hours or holidays can change the answer to a phrase that names one place, not
// even those of the place after "to".
pub proof fn other_calendars_dont_matter(
  phrase: Phrase,
  choices: [Choice],
  context: Context,
  edited: Context,
  place: Place,
) {
  require names_only(phrase, place)
  require edited.now == context.now and identical(edited.above, context.above)
  require agree_for(place, context.offices, edited.offices)
  claim meaning_of(phrase, choices, context, home) == meaning_of(phrase, choices, edited, home)

  if starting_spot(phrase, choices, context, home) returns start {
    agree_through(start, context.offices, edited.offices, phrase, place)
  }
}

// Whether a phrase names this place and no other. The place after "to" isn't one that it names.
spec fn names_only(phrase: Phrase, place: Place) -> Bool {
  (phrase.place == place or any move in phrase.moves { move.place == place })
    and (phrase.place else place) == place
    and every move in phrase.moves { (move.place else place) == place }
}

// The offices have the same clocks, and this one has the same calendar.
spec fn agree_for(place: Place, offices: [Office], edited: [Office]) -> Bool {
  place < offices.size
    and offices.size == edited.size
    and identical(offices[place].calendar, edited[place].calendar)
    and every i in 0..offices.size { identical(offices[i].clock, edited[i].clock) }
}

// So many working days from a date and time in a place is on that place's nth working day, at the
// same time on its clock. So it's never one of its holidays or weekly days off.
pub proof fn deadline_is_a_working_day(
  phrase: Phrase,
  choices: [Choice],
  context: Context,
  place: Place,
  start: LocalTime,
) {
  require place < context.offices.size and is_in_range(start.day)
  require names_only(phrase, place) and (phrase.shown_in else place) == place
  require phrase.origin is none
  require phrase.day == date_words(start.day) and phrase.time == :at(start.minute)
  require phrase.moves is [only] and only.unit == :working_days and only.count > 0

  spec meaning = meaning_of(phrase, choices, context, home)
  claim is_deadline(context.offices[place], place, start, phrase.moves[0], meaning)

  prove counting_place(phrase.moves[0], phrase) == place
  prove day_named(date_words(start.day), context.offices[place].clock.local(context.now).day)
    == start.day
  if written_spot(phrase, choices, context) returns spot {
    prove spot.place == place and spot.day == start.day and spot.time == :at(start.minute)
    counts_from(spot, context.offices, phrase, start)
  }
}

spec fn is_deadline(
  office: Office,
  place: Place,
  start: LocalTime,
  move: Move,
  meaning: Meaning,
) -> Bool {
  match meaning {
    :moment(told_in, instant) => {
      end = office.clock.local(instant)
      told_in == place
        and end.minute == start.minute
        and office.calendar.is_nth_working_day(end.day, start.day, move.count, move.direction)
    }
    :skipped(_, _) | :repeated(_, _, _, _) => true
    :refused => every day: Day {
      not office.calendar.is_nth_working_day(day, start.day, move.count, move.direction)
    }
    else => false
  }
}
