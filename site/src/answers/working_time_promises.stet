// What must never go wrong with working time, from the side of the person who types a line.
part of working_time_meaning

import ../reading/phrases { Move }
import ../timekeeping/dates { DateRule, YearlyDay, first_year, last_year }
import ../timekeeping/working_time { worked_grows }
import ./meaning { converting_changes_nothing, only_the_day_matters }

// Say that one line gives a moment, and the next counts working time from "that". Then there's
// exactly that much between the moment and the count's answer, and less up to any nearer one.
pub proof fn count_is_exact_and_nearest(
  context: Context,
  start: Instant,
  move: Move,
  choices: [Choice],
  place: Place,
  end: Instant,
  nearer: Instant,
) {
  require context.above?.outcome == :moment(start)
  require move.unit == :working_minutes and move.count > 0
  require meaning_of(Phrase { origin: :that, moves: [move] }, choices, context, home)
    == :moment(place, end)
  claim place == (move.place else context.above?.place) and place < context.offices.size

  spec office = context.offices[place]
  claim if move.direction == :forward { start < end } else { end < start }
  claim worked_between(office, start, end) == move.count
  claim if start <= nearer < end or end < nearer <= start {
    worked_between(office, start, nearer) < move.count
  }

  if nearer < end { worked_grows(office, start, nearer, start, end - 1) }
  if end < nearer { worked_grows(office, nearer, start, end + 1, start) }
}

spec fn worked_between(office: Office, one: Instant, other: Instant) -> Int {
  worked(office.clock, office.calendar, min(one, other), max(one, other))
}

// However its ends are worded, a measure between two moments is the same working time that a count
// goes by. So it gives a count's length back, and no other office has a say in it.
pub proof fn measure_is_the_working_time(
  measure: Measure,
  choices: [Choice],
  context: Context,
  answer: Answer,
) {
  require is_length_of(measure, choices, context, answer) and not answer.is_flagged()
  claim answer.place == (measure.place else answer.place)
    and answer.place < context.offices.size
    and answer.outcome is :length(minutes, span)
    and span.from <= span.until
    and minutes == worked_between(context.offices[answer.place], span.from, span.until)
}

// "Since" has its own way to find a date's year, but for today and the last 60 days it too gives
// just what typing that year would.
pub proof fn since_needs_no_year(
  measure: Measure,
  choices: [Choice],
  context: Context,
  place: Place,
  yearly: YearlyDay,
  year: Int,
) {
  spec phrase = measure.start
  spec read_in = phrase.first_place() else place

  require measure.dating == :start_looks_back
  require phrase.origin is none and read_in < context.offices.size

  spec today = context.offices[read_in].clock.local(context.now).day

  require phrase.day == :date(DateRule { yearly }, none) and first_year <= year <= last_year
  require yearly.in_year(year) is some(day) and is_in_range(day) and today - 60 <= day <= today

  spec with_year = Phrase { ..phrase, day: :date(DateRule { yearly, year }, none) }
  claim start_phrase_meant(measure, context, place) returns start
    and meaning_of(start, choices, context, place) == meaning_of(with_year, choices, context, place)

  if start_phrase_meant(measure, context, place) returns start {
    only_the_day_matters(start, with_year.day else never, choices, context, place)
  }
}

// If a line makes no choice, neither end of a measure is ever taken for one of two times, or for
// one that's skipped. The line has no length, and unless its start is refused, it has a flag.
pub proof fn neither_end_is_guessed(measure: Measure, context: Context, given: Answer?) {
  require is_length_of(measure, [], context, given)

  spec place = office_measured(measure, context)
  claim if start_phrase_meant(measure, context, place) returns start_phrase {
    is_flag_kept(meaning_of(start_phrase, [], context, place), given)
  }

  claim if measure.dating == :end_counts_from_start
      and start_phrase_meant(measure, context, place) returns start_phrase
      and part_meant(start_phrase, [], context, place) is :moment(_, _)
        | :whole_day(_, _)
        | :stretch(_, _) {
    is_flag_kept(
      meaning_from(part_meant(start_phrase, [], context, place), measure.end, [], context.offices),
      given,
    )
  }

  claim if measure.dating != :end_counts_from_start
      and start_phrase_meant(measure, context, place) returns start_phrase
      and part_meant(start_phrase, [], context, place) is :moment(_, _)
        | :whole_day(_, _)
        | :stretch(_, _)
      and end_phrase_meant(
        measure,
        part_meant(start_phrase, [], context, place),
        context,
        place,
      ) returns end_phrase {
    is_flag_kept(meaning_of(end_phrase, [], context, place), given)
  }
}

spec fn is_flag_kept(meaning: Meaning, given: Answer?) -> Bool {
  meaning is not :skipped(_, _) | :repeated(_, _, _, _)
    or (given is some(answer) and answer.is_flagged() and said(answer) == meaning)
}

// An end that counts from a measure's start is what its moves give from "that", on a line under the
// start. So it doesn't move with the present moment.
pub proof fn end_is_that_under_the_start(
  start: Answer,
  end: Phrase,
  choices: [Choice],
  context: Context,
) {
  require start.outcome is :moment(_) | :whole_day(_) | :stretch(_) and not end.moves.is_empty()
  require context.above is some(above) and identical(above, start)
  claim meaning_from(said(start), end, choices, context.offices)
    == meaning_of(Phrase { ..end, origin: :that }, choices, context, home)
}

// "Is A open when it's …" is about the very minute that "A when it's …" gives, and has its flag.
// That line is the same phrase, shown in A.
pub proof fn opening_is_at_the_converted_minute(
  opening: Opening,
  choices: [Choice],
  context: Context,
  place: Place,
  given: Answer?,
) {
  require opening.says_when_it_is and opening.place == place and opening.moment.shown_in is none
  require is_status_of(opening, choices, context, given)

  spec converted = meaning_of(Phrase { ..opening.moment, shown_in: place }, choices, context, home)
  claim is_flag_kept(converted, given)
  claim if converted is :moment(_, minute) and given is some(answer) {
    answer.outcome is :status(_, at, _) and at == minute
  }

  if opening.moment != Phrase { origin: :that } {
    converting_changes_nothing(opening.moment, choices, context, place)
  }
}
