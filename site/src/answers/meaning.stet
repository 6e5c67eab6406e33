// What a phrase means, with none of the working. This is only for claims and is never run, so it
// looks up a time or a day by trying every one. Keep it apart from the code that it checks.
import ../reading/choices { Choice }
import ../reading/phrases { DayWords, Move, Phrase, TimeWords }
import ../reading/places { Place }
import ../timekeeping/calendar { Calendar }
import ../timekeeping/clock { WallClock }
import ../timekeeping/dates { DateRule, Weekday, first_day, last_day, weekday_of }
import ../timekeeping/moments { Day, Instant, Span, max_offset, minutes_per_day, span_between }
import ../timekeeping/office { Office }
import ../timekeeping/working_time { all_years, ends_count, is_within_years }
import ./answer { Answer, Outcome }
import ./walk { Context }

part promises
part promise_lemmas

// Where a phrase has got to. It has an instant once that's beyond doubt, and `choices` has each
// "(earlier)" or "(later)" that's still to be used.
pub data Spot { place: Place, day: Day, time: TimeWords, instant: Instant?, choices: List<Choice> }

pub spec type Meaning =
  | moment(place: Place, instant: Instant)
  | whole_day(place: Place, span: Span)
  | stretch(place: Place, span: Span)
  | skipped(place: Place, reading: Int)
  | repeated(place: Place, reading: Int, earlier: Instant, later: Instant)
  | refused

// What an outcome says, when it's told in a place's time.
pub spec fn told(place: Place, outcome: Outcome) -> Meaning {
  match outcome {
    :moment(instant) => :moment(place, instant)
    :whole_day(span) => :whole_day(place, span)
    :stretch(span) => :stretch(place, span)
    :skipped(time, _) => :skipped(place, time.day * minutes_per_day + time.minute)
    :repeated(time, _, earlier, later) =>
      :repeated(place, time.day * minutes_per_day + time.minute, earlier, later)
    :shared(_, _) | :length(_, _) | :status(_, _, _) => :refused
  }
}

// A step that can't go on fails with what the whole phrase then means: a flag or a refusal.
pub spec fn office_at(offices: [Office], place: Place) -> Office fails Meaning {
  if place < offices.size { offices[place] } else { fail :refused }
}

// From the first minute to the last in which a clock's reading is in `from..until`.
pub spec fn when_reading(clock: WallClock, from: Int, until: Int) -> (Instant, Instant)? {
  opaque

  claim match result {
    some((first, last)) => first <= last
      and from <= clock.reading(first) < until
      and from <= clock.reading(last) < until
      and every t: Instant {
        if from <= clock.reading(t) < until { first <= t <= last }
      }
    none => every t: Instant { not (from <= clock.reading(t) < until) }
  }

  var found: (Instant, Instant)? = none
  for minute in from - max_offset..until + max_offset {
    invariant if found is some((first, last)) {
      first <= last < minute
        and from <= clock.reading(first) < until
        and from <= clock.reading(last) < until
    }

    invariant every t: Instant {
      if t < minute and from <= clock.reading(t) < until {
        found is some((first, last)) and first <= t <= last
      }
    }

    if Instant.of(minute) is some(t) and from <= clock.reading(t) < until {
      found = (found?.0 else t, t)
    }
  }

  found
}

// The spot's time of day, in minutes from the start of its day.
pub spec fn Spot.minute(self, offices: [Office]) -> Int fails Meaning {
  if @time is :at(minute) { return minute }
  office = office_at(offices, @place)
  if @time is :during(_) or office.calendar.holidays.has(@day) { fail :refused }
  shifts = office.calendar.shifts.filter(shift => shift.weekday == weekday_of(@day))
  if @time == :opening {
    shifts.map(shift => shift.opens).min() else fail :refused
  } else {
    shifts.map(shift => shift.closes).max() else fail :refused
  }
}

// Gives the spot its instant. Only the person's own choice decides between two.
pub spec fn Spot.settled(self, offices: [Office]) -> Spot fails Meaning {
  claim if succeeds { result.instant is not none }

  if @instant is not none { return self }
  office = office_at(offices, @place)
  reading = @day * minutes_per_day + @minute(offices)
  (earlier, later) =
    when_reading(office.clock, reading, reading + 1) else fail :skipped(@place, reading)
  if earlier == later { return Spot { ..self, instant: earlier } }
  choice = @choices.first() else fail :repeated(@place, reading, earlier, later)
  Spot { ..self, instant: if choice == :earlier { earlier } else { later }, choices: @choices[1..] }
}

pub spec fn Spot.on_day(self, day: Int) -> Spot fails Meaning {
  if not (first_day <= day <= last_day) { fail :refused }
  if day == @day { self } else { Spot { ..self, day, instant: none } }
}

pub spec fn Spot.at_time(self, time: TimeWords) -> Spot { Spot { ..self, time, instant: none } }

pub spec fn Spot.at_instant(self, offices: [Office], minutes: Int) -> Spot fails Meaning {
  instant = Instant.of(minutes) else fail :refused
  local = office_at(offices, @place).clock.local(instant)
  if not (first_day <= local.day <= last_day) { fail :refused }
  Spot { ..self, day: local.day, time: :at(local.minute), instant }
}

// The same instant in another place.
pub spec fn Spot.seen_from(self, offices: [Office], place: Place) -> Spot fails Meaning {
  if place == @place { return self }
  here = @settled(offices)
  Spot { ..here, place }.at_instant(offices, here.instant else never)
}

// What a phrase means if it ends here.
pub spec fn Spot.meaning(self, offices: [Office]) -> Meaning fails Meaning {
  :during(part) = @time else return :moment(@place, @settled(offices).instant else never)
  midnight = @day * minutes_per_day
  clock = office_at(offices, @place).clock
  (first, last) = when_reading(clock, midnight + part.from, midnight + part.until)
    else return :skipped(@place, midnight + part.from)
  span = Span { from: first, until: Instant.of(last + 1) else fail :refused }
  if part == :whole { :whole_day(@place, span) } else { :stretch(@place, span) }
}

// The day that's so many working days from `start`, unless the notepad's years run out first.
pub spec fn nth_working_day(calendar: Calendar, start: Day, move: Move) -> Day? {
  opaque

  claim if result is some(day) {
    calendar.is_nth_working_day(day, start, move.count, move.direction)
  }

  claim if result is none {
    every day: Day {
      not calendar.is_nth_working_day(day, start, move.count, move.direction)
    }
  }

  for day in first_day..last_day + 1 {
    invariant every tried in first_day..day {
      not calendar.is_nth_working_day(tried, start, move.count, move.direction)
    }

    if calendar.is_nth_working_day(day, start, move.count, move.direction) { return day }
  }

  none
}

// The nearest moment with so much working time between it and `start`, if the years have one.
pub spec fn end_of_count(
  clock: WallClock,
  calendar: Calendar,
  start: Instant,
  move: Move,
) -> Instant? {
  opaque

  claim if result is some(end) {
    all_years.from <= end <= all_years.until
      and ends_count(clock, calendar, start, end, move.count, move.direction)
  }

  claim if result is none {
    every end in all_years.from..all_years.until + 1 {
      not ends_count(clock, calendar, start, end, move.count, move.direction)
    }
  }

  for end in all_years.from..all_years.until + 1 {
    invariant every tried in all_years.from..end {
      not ends_count(clock, calendar, start, tried, move.count, move.direction)
    }

    if ends_count(clock, calendar, start, end, move.count, move.direction) { return end }
  }

  none
}

// Makes a move where the spot is.
pub spec fn Spot.moved(self, offices: [Office], move: Move) -> Spot fails Meaning {
  amount = if move.direction == :forward { move.count } else { -move.count }
  match move.unit {
    :minutes => {
      here = @settled(offices)
      here.at_instant(offices, (here.instant else never) + amount)
    }
    :days => @on_day(@day + amount)
    :working_minutes => {
      here = @settled(offices)
      (office, start) = (office_at(offices, @place), here.instant else never)
      if office.calendar.shifts.is_empty() or not all_years.has(start) { fail :refused }
      end = end_of_count(office.clock, office.calendar, start, move) else fail :refused
      if not is_within_years(office.clock, span_between(start, end)) { fail :refused }
      here.at_instant(offices, end)
    }
    :working_days => {
      if not (first_day <= @day <= last_day) { fail :refused }
      calendar = office_at(offices, @place).calendar
      @on_day(nth_working_day(calendar, @day, move) else fail :refused)
    }
  }
}

// The place that a phrase starts from, if it names one.
pub spec fn starting_place(phrase: Phrase) -> Place? {
  phrase.place else phrase.moves.first_where(move => move.place is not none)?.place
}

// Working days and hours follow the place that's named beside them, or else the one that the phrase
// starts from. The place where its answer is shown has no say.
pub spec fn counting_place(move: Move, phrase: Phrase) -> Place? {
  move.place else starting_place(phrase)
}

// With no place given, the spot stays where it is.
pub spec fn Spot.taken_to(self, offices: [Office], place: Place?) -> Spot fails Meaning {
  @seen_from(offices, place else @place)
}

pub spec fn Spot.after(self, offices: [Office], move: Move, phrase: Phrase) -> Spot fails Meaning {
  is_count = move.unit is :working_days | :working_minutes
  place = if is_count { counting_place(move, phrase) } else { move.place }
  @taken_to(offices, place).moved(offices, move)
}

// What the phrase means, if this is where it has got to after `done` of its moves.
pub spec fn Spot.carried_on(self, offices: [Office], phrase: Phrase, done: Size) -> Meaning {
  decreases phrase.moves.size - done

  if done >= phrase.moves.size {
    return @taken_to(offices, phrase.shown_in).meaning(offices) catch stop { stop }
  }

  next = @after(offices, phrase.moves[done], phrase) catch stop { return stop }
  next.carried_on(offices, phrase, done + 1)
}

// A date's first occurrence from a day on, or its only one. A weekday beside it has to match.
pub spec fn date_from(date: DateRule, weekday: Weekday?, first: Int) -> Int? {
  days = date.days()
  day = try if date.year is none { days.first_where(it => it >= first) } else { days.first() }
  if weekday is none or weekday == weekday_of(day) { day } else { none }
}

pub spec fn day_named(words: DayWords, today: Day) -> Int? {
  opaque
  monday = today - Int(weekday_of(today))
  match words {
    :from_today(days) => today + days
    :coming(weekday) => monday + Int(weekday) + if monday + Int(weekday) < today { 7 } else { 0 }
    :next(weekday) => monday + Int(weekday) + if monday + Int(weekday) <= today { 7 } else { 0 }
    :last(weekday) => monday + Int(weekday) - if monday + Int(weekday) >= today { 7 } else { 0 }
    :in_week(weekday, weeks) => monday + 7 * weeks + Int(weekday)
    :date(date, weekday) =>
      date_from(date, weekday, today - 60) else date_from(date, weekday, today)
  }
}

// Goes to the place, day and time that the phrase has written in it.
pub spec fn Spot.as_written(self, offices: [Office], phrase: Phrase) -> Spot fails Meaning {
  here = @taken_to(offices, starting_place(phrase))
  words = phrase.day else return if phrase.time is some(time) { here.at_time(time) } else { here }
  day = day_named(words, here.day) else fail :refused
  there = here.at_time(phrase.time else :during(:whole)).on_day(day)
  if phrase.time is some(:at(_)) and phrase.moves.size > 0 { there.settled(offices) } else { there }
}

pub spec fn Spot.through(self, offices: [Office], phrase: Phrase) -> Meaning {
  written = @as_written(offices, phrase) catch stop { return stop }
  written.carried_on(offices, phrase, 0)
}

pub spec fn spot_at(offices: [Office], place: Place, instant: Instant, choices: [Choice]) -> Spot
    fails Meaning {
  local = office_at(offices, place).clock.local(instant)
  Spot { place, day: local.day, time: :at(local.minute), instant, choices }
}

// Where "that" starts from. An answer that's in doubt, or has no one time, gives it no start.
pub spec fn spot_of(offices: [Office], above: Meaning, choices: [Choice]) -> Spot fails Meaning {
  match above {
    :moment(place, instant) => spot_at(offices, place, instant, choices)
    :stretch(place, span) => spot_at(offices, place, span.from, choices)
    :whole_day(place, span) => spot_at(offices, place, span.from, choices).at_time(:during(:whole))
    else => fail :refused
  }
}

// What a phrase means if it goes on from an earlier one, and not from now.
pub spec fn meaning_from(
  start: Meaning,
  phrase: Phrase,
  choices: [Choice],
  offices: [Office],
) -> Meaning {
  opaque
  spot = spot_of(offices, start, choices) catch stop { return stop }
  spot.through(offices, phrase)
}

pub spec fn said(answer: Answer) -> Meaning { told(answer.place, answer.outcome) }

// After "open until" or "closed until", "that" is the time that follows those words.
pub spec fn referred_to(above: Answer) -> Meaning {
  if above.outcome is :status(_, _, some(until)) {
    :moment(above.place, until)
  } else {
    said(above)
  }
}

pub spec fn starting_spot(
  phrase: Phrase,
  choices: [Choice],
  context: Context,
  usual_place: Place,
) -> Spot fails Meaning {
  if phrase.origin == :that {
    return spot_of(context.offices, referred_to(context.above else fail :refused), choices)
  }

  spot_at(context.offices, starting_place(phrase) else usual_place, context.now, choices)
}

pub spec fn meaning_of(
  phrase: Phrase,
  choices: [Choice],
  context: Context,
  usual_place: Place,
) -> Meaning {
  start = starting_spot(phrase, choices, context, usual_place) catch stop { return stop }
  if phrase == Phrase { origin: :that } and context.above is some(above) {
    return referred_to(above)
  }

  start.through(context.offices, phrase)
}
