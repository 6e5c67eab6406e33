// Where a phrase has got to: a place, and a day and time there. This is the only code that turns a
// time that someone wrote into an instant, so it's where a skipped or repeated one is flagged.
import ../reading/choices { Choice }
import ../reading/phrases { DayPart, TimeWords }
import ../reading/places { Place }
import ../timekeeping/clock { ClockChange }
import ../timekeeping/dates { first_year, is_in_range, last_year }
import ../timekeeping/moments {
  Day, Instant, LocalTime, Span, local_time, minute_at, minutes_per_day,
}
import ../timekeeping/office { Office }
import ../timekeeping/working_time { is_within_years }
import ./answer { Answer, Outcome, Reason, Tally, Unanswerable, unanswerable }
import ./meaning { Spot, spot_at, spot_of, told }
import ./wording { change_text, day_text, local_text, offset_text, span_text, time_text }

pub data Flagged { outcome: Outcome }

pub type Position {
  pub readonly offices: [Office],
  pub readonly place: Place,
  local_day: Day,
  time: TimeWords,
  // This is only worked out when it's needed, since "closing, next working day" makes sense even
  // on a day that has no closing time.
  known_instant: Instant?,
  choices: List<Choice>,
  visited: List<Place>,
  pub reasons: List<Reason> = [],
  pub tallies: List<Tally> = [],
}

// The claims below say that each method takes the same step as a Spot does.
pub spec fn Position.spot(self) -> Spot {
  Spot { place: @place, day: @local_day, time: @time, instant: @known_instant, choices: @choices }
}

pub fn Position.new(
  offices: [Office],
  place: Place,
  instant: Instant,
  take choices: List<Choice>,
) -> Position {
  local = offices[place].clock.local(instant)
  Position {
    offices,
    place,
    local_day: local.day,
    time: :at(local.minute),
    known_instant: instant,
    choices,
    visited: [place],
  }
}

// Goes on from an earlier answer, or from the start of one that's a stretch of time. `how` begins
// the sentence that explains it.
pub fn Position.of_answer(
  above: Answer,
  offices: [Office],
  take choices: List<Choice>,
  how: Str,
) -> Position {
  start = match above.outcome.as_that() {
    :moment(instant) => instant
    :whole_day(span) | :stretch(span) => span.from
    :length(_, _) => fail unanswerable("“That” needs a time, but the line above gives a length.")
    else => fail unanswerable("“That” needs the line above to have one clear time.")
  }

  var position = Position(offices, above.place, start, choices)
  office = offices[above.place]
  local = office.clock.local(start)
  is_whole_day = above.outcome is :whole_day(_)
  if is_whole_day { position.set_time(:during(:whole)) }
  when = if is_whole_day { day_text(local.day) } else { local_text(local) }
  position.note("{how} {when} in {office.name}.", above.lines_used())
  position
}

pub fn out_of_range() -> Unanswerable {
  unanswerable("That falls outside the notepad’s years, {first_year} to {last_year}.")
}

pub fn needs_a_time() -> Unanswerable {
  unanswerable("This needs a time of day, such as noon or 9:00.")
}

pub fn check_range(day: Day) {
  if not is_in_range(day) { fail out_of_range() }
}

pub fn check_within_years(office: Office, span: Span) {
  if not is_within_years(office.clock, span) { fail out_of_range() }
}

pub fn check_has_hours(office: Office) {
  if office.has_hours() { return }
  fail unanswerable(
    "{office.name} has no working hours. Add “{office.name} works Mon-Fri 9:00-17:00” at the top."
  )
}

fn Position.office(self) -> read Office { @offices[@place] }

pub fn Position.office_with_hours(self) -> Office {
  check_has_hours(@office())
  @office()
}

pub fn Position.day(self) -> Day { @local_day }

pub fn Position.note(edit self, text: Str, lines: [Int]) { @reasons.push(Reason(text, lines)) }

pub fn Position.answer(self, take outcome: Outcome) -> Answer {
  answer = Answer { outcome, place: @place, involved: @visited, reasons: @reasons }
  if answer.is_flagged() { answer } else { Answer { ..answer, tallies: @tallies } }
}

pub fn Position.set_day(edit self, day: Day) {
  spec meant = (old self).spot().on_day(day)
  claim if succeeds { meant == @spot() } else { meant fails :refused }

  check_range(day)
  if day != @local_day { @known_instant = none }
  @local_day = day
}

pub fn Position.set_time(edit self, time: TimeWords) {
  @time = time
  @known_instant = none
}

// `how` begins the sentence that explains it.
pub fn Position.set_instant(edit self, minutes: Int, how: Str) {
  spec meant = (old self).spot().at_instant(old @offices, minutes)
  claim if succeeds { meant == @spot() } else { meant fails :refused }

  instant = Instant.of(minutes) else fail out_of_range()
  office = @offices[@place]
  local = office.clock.local(instant)
  check_range(local.day)
  (@local_day, @time, @known_instant) = (local.day, TimeWords.at(local.minute), some(instant))
  @note(
    "{how}, it’s {local_text(local)} in {office.name}, at {offset_text(office.clock.offset_at(instant))}.",
    office.clock.lines_during(minute_at(instant)),
  )
}

pub fn Position.go_to(edit self, place: Place) {
  spec meant = (old self).spot().seen_from(old @offices, place)
  claim if succeeds { meant == @spot() }
  claim if fails Flagged(flagged) { meant fails stop and stop == told(@place, flagged.outcome) }
  claim if fails Unanswerable(_) { meant fails :refused }

  if place == @place { return }
  instant = @instant()
  @place = place
  if not @visited.has(place) { @visited.push(place) }
  @set_instant(instant, "At that moment")
}

// Flags the time now if it's skipped or repeated.
pub fn Position.confirm(edit self) { _ = @instant() }

pub fn Position.instant(edit self) -> Instant {
  spec meant = (old self).spot().settled(old @offices)
  claim if succeeds { meant == @spot() and @known_instant == result }
  claim if fails Flagged(flagged) { meant fails stop and stop == told(@place, flagged.outcome) }
  claim if fails Unanswerable(_) { meant fails :refused }

  if @known_instant is some(known) { return known }
  office = @offices[@place]
  local = local_time(@local_day * minutes_per_day + @minutes_from_midnight(), 0)
  instant = match office.clock.find(local) {
    :once(only) => only
    :skipped => fail Flagged { outcome: :skipped(local, @note_change(local)) }
    :repeated(earlier, later) => {
      change = @note_change(local)
      if @choices.is_empty() {
        fail Flagged { outcome: :repeated(local, change, earlier, later) }
      }

      choice = @choices.remove(0)
      @note("This line asks for the {choice.name} {time_text(local.minute)}.", [])
      if choice == :earlier { earlier } else { later }
    }
  }

  @known_instant = instant
  @note(
    "On {local_text(local)}, {office.name} is at {offset_text(office.clock.offset_at(instant))}.",
    office.clock.lines_during(minute_at(instant)),
  )
  instant
}

fn Position.minutes_from_midnight(edit self) -> Int {
  spec meant = (old self).spot().minute(old @offices)
  claim if succeeds { meant == result } else { meant fails :refused }

  if @time is :at(minute) { return minute }
  if @time is :during(_) { fail needs_a_time() }

  office = @office_with_hours()
  if not office.calendar.is_working_day(@local_day) {
    fail unanswerable("{office.name} doesn’t open on {day_text(@local_day)}.")
  }

  shifts = office.calendar.shifts_on(@local_day)
  is_opening = @time == :opening
  shift = shifts.min_by(it => if is_opening { it.opens } else { -it.closes })
    else panic("a working day has a shift")
  (verb, minute) = if is_opening { ("opens", Int(shift.opens)) } else { ("closes", shift.closes) }
  when = if minute > minutes_per_day {
    "{time_text(minute - minutes_per_day)} the next day"
  } else {
    time_text(minute)
  }

  @note("On {day_text(@local_day)}, {office.name} {verb} at {when}.", [shift.line])
  minute
}

fn Position.note_change(edit self, local: LocalTime) -> ClockChange {
  proved require every t: Instant { not @office().clock.shows_only_at(t, local) }
  claim @office().clock.makes(result) and result.jumps_over(local)

  office = @offices[@place]
  found = office.clock.change_over(local)
  prove found is not none  // So the panic below can't happen.
  change = found else panic("only a change skips or repeats a time")
  @note(
    "Around {local_text(local)}, {office.name}’s clocks go {change_text(change)}.",
    office.clock.lines_during(Span { from: change.at - 1, until: change.at + 1 }),
  )
  change
}

pub fn Position.outcome(edit self) -> Outcome {
  spec meant = (old self).spot().meaning(old @offices)
  claim if succeeds { meant == told(@place, result) }
  claim if fails Flagged(flagged) { meant fails stop and stop == told(@place, flagged.outcome) }
  claim if fails Unanswerable(_) { meant fails :refused }

  if @time is :during(part) { @part_of_day(copy part) } else { :moment(@instant()) }
}

fn Position.part_of_day(edit self, part: DayPart) -> Outcome {
  office = @offices[@place]
  spans = office.clock.spans_showing(@local_day, part.from, part.until)
  if spans.is_empty() {
    local = LocalTime { day: @local_day, minute: part.from }
    return :skipped(local, @note_change(local))
  }

  span = Span { from: spans[0].from, until: spans[spans.size - 1].until }
  name = if part == :whole { "whole day" } else { part.name }
  @note(
    "The {name} is {span_text(office.clock, span)} in {office.name}.",
    office.clock.lines_during(span),
  )
  if part == :whole { :whole_day(span) } else { :stretch(span) }
}
