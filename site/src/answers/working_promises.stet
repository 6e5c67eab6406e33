// What must never go wrong with working time, from the side of the person who types a line.
part of working_meaning

import ../reading/phrases { Move }
import ../rules/working_time { worked_grows }

// Say that one line gives a moment, and the next counts working time from "that". Then there's
// exactly that much between the moment and the count's answer, and less up to any nearer one.
pub proof fn count_is_exact_and_nearest(
  context: Context,
  start: Instant,
  move: Move,
  choices: [Choice],
  place: Place,
  end: Instant,
  nearer: Instant,
) {
  require context.above?.outcome == :moment(start)
  require move.unit == :working_minutes and move.count > 0
  require meaning_of(Phrase { origin: :that, moves: [move] }, choices, context, home)
    == :moment(place, end)
  claim place == (move.place else context.above?.place) and place < context.offices.size

  spec office = context.offices[place]
  claim if move.direction == :forward { start < end } else { end < start }
  claim worked_between(office, start, end) == move.count
  claim if start <= nearer < end or end < nearer <= start {
    worked_between(office, start, nearer) < move.count
  }

  if nearer < end { worked_grows(office, start, nearer, start, end - 1) }
  if end < nearer { worked_grows(office, nearer, start, end + 1, start) }
}

spec fn worked_between(office: Office, one: Instant, other: Instant) -> Int {
  worked(office.clock, office.calendar, min(one, other), max(one, other))
}

// However its ends are worded, a measure between two moments is the same working time that a count
// goes by. So it gives a count's length back, and no other office has a say in it.
pub proof fn measure_is_the_working_time(
  measuring: Measuring,
  choices: [Choice],
  context: Context,
  answer: Answer,
) {
  require is_length_of(measuring, choices, context, answer) and not answer.is_flagged()
  claim answer.place == (measuring.place else answer.place)
    and answer.place < context.offices.size
    and answer.outcome is :length(minutes, span)
    and span.from <= span.until
    and minutes == worked_between(context.offices[answer.place], span.from, span.until)
}

// If a line makes no choice, neither end of a measure is ever taken for one of two times, or for
// one that's skipped. The line has no length, and unless its start is refused, it has a flag.
pub proof fn neither_end_is_guessed(measuring: Measuring, context: Context, given: Answer?) {
  require is_length_of(measuring, [], context, given)

  spec place = office_measured(measuring, context)
  claim if start_meant(measuring, context, place) returns start_phrase {
    is_flag_kept(meaning_of(start_phrase, [], context, place), given)
  }

  claim if start_meant(measuring, context, place) returns start_phrase
      and part_meant(start_phrase, [], context, place) is :moment(_, _)
        | :whole_day(_, _)
        | :stretch(_, _)
      and end_meant(
        measuring,
        part_meant(start_phrase, [], context, place),
        context,
        place,
      ) returns end_phrase {
    is_flag_kept(meaning_of(end_phrase, [], context, place), given)
  }
}

spec fn is_flag_kept(meaning: Meaning, given: Answer?) -> Bool {
  meaning is not :skipped(_, _) | :repeated(_, _, _, _)
    or (given is some(answer) and answer.is_flagged() and said(answer) == meaning)
}
