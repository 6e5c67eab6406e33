// What a phrase means, with none of the working. This is only for claims and is never run, so it
// looks up a time or a day by trying every one. Keep it apart from the code that it checks.
import ../reading/phrases { DayPart, TimeWords }
import ../reading/places { Place }
import ../rules/clock { WallClock }
import ../rules/dates { first_day, last_day, weekday_of }
import ../rules/moments { Day, Instant, Span, max_offset, minutes_per_day }
import ../rules/office { Office }
import ./answer { Outcome }
import ./positions { Choice }

// Where a phrase has got to. It has an instant once that's beyond doubt, and `choices` has each
// "(earlier)" or "(later)" that's still to be used.
pub data Spot { place: Place, day: Day, time: TimeWords, instant: Instant?, choices: List<Choice> }

pub spec type Meaning =
  | moment(place: Place, instant: Instant)
  | whole_day(place: Place, span: Span)
  | stretch(place: Place, span: Span)
  | skipped(place: Place, reading: Int)
  | repeated(place: Place, reading: Int, earlier: Instant, later: Instant)
  | refused

// What an outcome says, when it's told in a place's time.
pub spec fn told(place: Place, outcome: Outcome) -> Meaning {
  match outcome {
    :moment(instant) => :moment(place, instant)
    :whole_day(span) => :whole_day(place, span)
    :stretch(span) => :stretch(place, span)
    :skipped(time, _) => :skipped(place, time.day * minutes_per_day + time.minute)
    :repeated(time, _, earlier, later) =>
      :repeated(place, time.day * minutes_per_day + time.minute, earlier, later)
    :shared(_, _) => :refused
  }
}

// A step that can't go on fails with what the whole phrase then means: a flag or a refusal.
pub spec fn office_at(offices: [Office], place: Place) -> Office fails Meaning {
  if place < offices.size { offices[place] } else { fail :refused }
}

// From the first minute to the last in which a clock's reading is in `from..until`.
pub spec fn when_reading(clock: WallClock, from: Int, until: Int) -> (Instant, Instant)? {
  opaque

  claim match result {
    some((first, last)) => first <= last
      and from <= clock.reading(first) < until
      and from <= clock.reading(last) < until
      and every t: Instant {
        if from <= clock.reading(t) < until { first <= t <= last }
      }
    none => every t: Instant { not (from <= clock.reading(t) < until) }
  }

  var found: (Instant, Instant)? = none
  for minute in from - max_offset..until + max_offset {
    invariant if found is some((first, last)) {
      first <= last < minute
        and from <= clock.reading(first) < until
        and from <= clock.reading(last) < until
    }

    invariant every t: Instant {
      if t < minute and from <= clock.reading(t) < until {
        found is some((first, last)) and first <= t <= last
      }
    }

    if Instant.of(minute) is some(t) and from <= clock.reading(t) < until {
      found = (found?.0 else t, t)
    }
  }

  found
}

// The spot's time of day, in minutes from the start of its day.
pub spec fn Spot.minute(self, offices: [Office]) -> Int fails Meaning {
  if @time is :at(minute) { return minute }
  office = office_at(offices, @place)
  if @time is :during(_) or office.calendar.holidays.has(@day) { fail :refused }
  shifts = office.calendar.shifts.filter(shift => shift.weekday == weekday_of(@day))
  if @time == :opening {
    shifts.map(shift => shift.opens).min() else fail :refused
  } else {
    shifts.map(shift => shift.closes).max() else fail :refused
  }
}

// Gives the spot its instant. Only the person's own choice decides between two.
pub spec fn Spot.settled(self, offices: [Office]) -> Spot fails Meaning {
  claim if succeeds { result.instant is not none }

  if @instant is not none { return self }
  office = office_at(offices, @place)
  reading = @day * minutes_per_day + @minute(offices)
  (earlier, later) =
    when_reading(office.clock, reading, reading + 1) else fail :skipped(@place, reading)
  if earlier == later { return Spot { ..self, instant: earlier } }
  choice = @choices.first() else fail :repeated(@place, reading, earlier, later)
  Spot { ..self, instant: if choice == :earlier { earlier } else { later }, choices: @choices[1..] }
}

pub spec fn Spot.on_day(self, day: Int) -> Spot fails Meaning {
  if not (first_day <= day <= last_day) { fail :refused }
  if day == @day { self } else { Spot { ..self, day, instant: none } }
}

pub spec fn Spot.at_time(self, time: TimeWords) -> Spot { Spot { ..self, time, instant: none } }

pub spec fn Spot.at_instant(self, offices: [Office], minutes: Int) -> Spot fails Meaning {
  instant = Instant.of(minutes) else fail :refused
  local = office_at(offices, @place).clock.local(instant)
  if not (first_day <= local.day <= last_day) { fail :refused }
  Spot { ..self, day: local.day, time: :at(local.minute), instant }
}

// The same instant in another place.
pub spec fn Spot.seen_from(self, offices: [Office], place: Place) -> Spot fails Meaning {
  if place == @place { return self }
  here = @settled(offices)
  Spot { ..here, place }.at_instant(offices, here.instant else never)
}

// What a phrase means if it ends here.
pub spec fn Spot.meaning(self, offices: [Office]) -> Meaning fails Meaning {
  :during(part) = @time else return :moment(@place, @settled(offices).instant else never)
  midnight = @day * minutes_per_day
  clock = office_at(offices, @place).clock
  (first, last) = when_reading(clock, midnight + part.from, midnight + part.until)
    else return :skipped(@place, midnight + part.from)
  span = Span { from: first, until: Instant.of(last + 1) else fail :refused }
  if part == :whole { :whole_day(@place, span) } else { :stretch(@place, span) }
}
