// The lemmas behind promises.stet. Most say that a promise holds from some move onward.
part of meaning

spec fn written_spot(phrase: Phrase, choices: [Choice], context: Context) -> Spot fails Meaning {
  starting_spot(phrase, choices, context, home).as_written(context.offices, phrase)
}

proof fn converts_from(spot: Spot, offices: [Office], phrase: Phrase, done: Size, to: Place) {
  require phrase.shown_in is none
  require spot.time is not :during(_) or spot.instant is none
  decreases phrase.moves.size - done

  spec converted = spot.carried_on(offices, Phrase { ..phrase, shown_in: to }, done)
  claim is_conversion(offices, spot.carried_on(offices, phrase, done), converted, to)
    or (converted == :refused and spot.time is :during(_))

  if done < phrase.moves.size and spot.after(offices, phrase.moves[done], phrase) returns next {
    converts_from(next, offices, phrase, done + 1, to)
  }
}

// Other words for the same day give a phrase the same meaning.
pub proof fn only_the_day_matters(
  phrase: Phrase,
  words: DayWords,
  choices: [Choice],
  context: Context,
  usual_place: Place,
) {
  spec place = starting_place(phrase) else usual_place

  require phrase.origin is none and place < context.offices.size

  spec today = context.offices[place].clock.local(context.now).day

  require phrase.day is some(own) and day_named(own, today) == day_named(words, today)

  claim meaning_of(phrase, choices, context, usual_place)
    == meaning_of(Phrase { ..phrase, day: words }, choices, context, usual_place)
}

proof fn lands_from(spot: Spot, offices: [Office], phrase: Phrase, done: Size) {
  require ends_by_moving_days(phrase) and spot.choices.is_empty() and done < phrase.moves.size
  decreases phrase.moves.size - done
  claim is_beyond_doubt(offices, spot.carried_on(offices, phrase, done))

  if done + 1 < phrase.moves.size and spot.after(offices, phrase.moves[done], phrase) returns next {
    lands_from(next, offices, phrase, done + 1)
  }
}

proof fn agree_through(
  spot: Spot,
  offices: [Office],
  edited: [Office],
  phrase: Phrase,
  place: Place,
) {
  require names_only(phrase, place) and agree_for(place, offices, edited)
  require spot.time is not :opening | :closing
  claim spot.through(offices, phrase) == spot.through(edited, phrase)

  if spot.as_written(offices, phrase) returns written {
    agree_from(written, offices, edited, phrase, 0, place)
  }
}

proof fn agree_from(
  spot: Spot,
  offices: [Office],
  edited: [Office],
  phrase: Phrase,
  done: Size,
  place: Place,
) {
  require names_only(phrase, place) and agree_for(place, offices, edited)
  require spot.place == place
  decreases phrase.moves.size - done
  claim spot.carried_on(offices, phrase, done) == spot.carried_on(edited, phrase, done)

  if done < phrase.moves.size and spot.after(offices, phrase.moves[done], phrase) returns next {
    agree_from(next, offices, edited, phrase, done + 1, place)
  }
}

proof fn counts_from(spot: Spot, offices: [Office], phrase: Phrase, start: LocalTime) {
  require spot.place < offices.size and is_in_range(start.day)
  require spot.day == start.day and spot.time == :at(start.minute)
  require phrase.moves.size == 1 and (phrase.shown_in else spot.place) == spot.place

  spec move = phrase.moves[0]

  require move.unit == :working_days
    and move.count > 0
    and counting_place(move, phrase) == spot.place

  claim is_deadline(
    offices[spot.place],
    spot.place,
    start,
    move,
    spot.carried_on(offices, phrase, 0),
  )
}
