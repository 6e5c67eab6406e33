// Answers a question about how much working time lies between two ends.
import ../reading/choices { Choice }
import ../reading/measure { Measure }
import ../reading/phrases { Phrase }
import ../reading/places { Place }
import ../timekeeping/moments { Day, Span, minute_at }
import ../timekeeping/working_time { total_minutes }
import ./answer { Answer, Reason, unanswerable }
import ./meaning { said }
import ./positions { check_has_hours, check_range, check_within_years, out_of_range }
import ./summary { summary_of }
import ./tallies { tally_of, tally_reasons }
import ./walk { Context, answer_from_start, answer_part, date_meant, day_meant }
import ./wording { day_text, year_at }
import ./working_time_meaning {
  choices_needed, end_phrase_meant, is_length_of, part_meant, start_phrase_meant,
}

pub fn answer_measure(measure: Measure, choices: [Choice], context: Context) -> Answer {
  claim is_length_of(measure, choices, context, if succeeds { some(result) } else { none })

  has_that = measure.start.origin == :that or measure.end.origin == :that
  place = measure.place else context.usual_place(has_that)
  (start, choices_used) =
    answer_start(start_phrase(measure, context, place), choices, context, place)
  if start.is_flagged() { return start }

  (phrase, dating_reasons) = end_phrase(measure, start, context, place)

  // A choice that's written beside the start never settles the end, even if the start needs none.
  end_choices = choices[min(max(choices_used, measure.start_choices), choices.size)..]
  end = if measure.dating == :end_counts_from_start {
    answer_from_start(start, phrase, end_choices, context.offices)
  } else {
    answer_part(phrase, end_choices, context, place)
  }

  if end.is_flagged() { return end }

  // A day that ends just as the measure starts is still wholly before it.
  span = Span { from: start.outcome.extent().from, until: end.outcome.extent().until }
  if span.minutes() < 0 or (span.minutes() == 0 and end.outcome is not :moment(_)) {
    fail unanswerable(
      "The end, {end_in_words(end, context)}, is before the start, {end_in_words(start, context)}."
    )
  }

  office = context.offices[place]
  check_has_hours(office)
  check_within_years(office, span)
  tally = tally_of(office, place, span.from, span.until)
  reasons = start.reasons
    + dating_reasons
    + end.reasons.filter(reason => not start.reasons.has(reason))
    + tally_reasons(office, tally, "Measure the working time")
  Answer {
    outcome: :length(total_minutes(tally.stretches), span),
    place,
    involved: [place] + start.involved + end.involved,
    reasons,
    tallies: [tally],
  }
}

// The start takes as many of the line's choices as it needs, and leaves the rest for the end.
fn answer_start(
  phrase: Phrase,
  choices: [Choice],
  context: Context,
  place: Place,
) -> (Answer, Size) {
  spec needed = choices_needed(phrase, choices, context, place, 0)
  claim part_meant(phrase, choices[..needed], context, place)
    == if succeeds { said(result.0) } else { :refused }
  claim if succeeds { result.1 == needed and said(result.0) != :refused }

  var used: Size = 0
  loop {
    invariant used <= choices.size
      and choices_needed(phrase, choices, context, place, used) == needed

    answer = answer_part(phrase, choices[..used], context, place)
    if answer.outcome is not :repeated(_, _, _, _) or used == choices.size { return (answer, used) }
    used += 1
  }
}

// After "since", a weekday or a date with no year is the latest one up to today.
fn start_phrase(measure: Measure, context: Context, place: Place) -> Phrase {
  spec meant = start_phrase_meant(measure, context, place)
  claim if succeeds { meant == result } else { meant fails :refused }

  phrase = measure.start
  if measure.dating != :start_looks_back { return phrase }
  today = context.offices[phrase.first_place() else place].clock.local(context.now).day
  match phrase.day {
    some(:coming(_)) => dated_from(phrase, today - 6, today)
    some(:date(date, _)) if date.year is none => dated_from(
      phrase,
      date.days().last_where(day => day <= today) else fail out_of_range(),
      today,
    )
    else => phrase
  }
}

// After "and" or "to", they're the first from the start's day on, and a time alone is on that day.
fn end_phrase(
  measure: Measure,
  start: Answer,
  context: Context,
  place: Place,
) -> (Phrase, List<Reason>) {
  proved require start.outcome is :moment(_) | :whole_day(_) | :stretch(_)
  spec meant = end_phrase_meant(measure, said(start), context, place)
  claim if succeeds { meant == result.0 } else { meant fails :refused }

  phrase = measure.end
  if measure.dating != :end_follows_start or not leaves_its_day_open(phrase) { return (phrase, []) }

  // The start's day is the one that the end's own clock shows, but a whole day can't be converted.
  read_in = context.offices[phrase.first_place() else place]
  office = if start.outcome is :whole_day(_) { context.offices[start.place] } else { read_in }
  from = start.outcome.extent().from
  day = office.clock.local(from).day
  reason = Reason(
    "Look for the end from the start’s day, {day_text(day)} in {office.name}.",
    office.clock.lines_during(minute_at(from)),
  )

  (dated_from(phrase, day, read_in.clock.local(context.now).day), [reason])
}

fn leaves_its_day_open(phrase: Phrase) -> Bool {
  match phrase.day {
    some(:coming(_)) => true
    some(:date(date, _)) => date.year is none
    some(_) => false
    none => phrase.time is not none
      and phrase.origin is none
      and phrase.moves.all(move => move.is_of_time())
  }
}

// The phrase, with its day looked for from `first` on.
fn dated_from(phrase: Phrase, first: Day, today: Day) -> Phrase {
  day = match phrase.day {
    some(:date(date, weekday)) => date_meant(date, weekday, first, first)
    some(words) => day_meant(words, first)
    none => first
  }

  check_range(day)
  Phrase { ..phrase, day: :from_today(day - today) }
}

// "Monday 11 Jan, 15:00 in Apia"
fn end_in_words(end: Answer, context: Context) -> Text {
  office = context.offices[end.place]
  this_year = year_at(office.clock, context.now)
  "{summary_of(end.outcome, office.clock, this_year: this_year).text()} in {office.name}"
}
