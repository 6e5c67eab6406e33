// Follows a phrase from its starting point through each of its moves, and notes the reasons.
import ../reading/choices { Choice }
import ../reading/phrases { DayWords, Move, Phrase }
import ../reading/places { Place, home }
import ../timekeeping/dates { DateRule, Weekday, date_of, monday_of, on_or_after, weekday_of }
import ../timekeeping/moments { Day, Instant, minute_at, span_between }
import ../timekeeping/office { Office }
import ../timekeeping/working_time { all_years, count_working_minutes }
import ./answer { Answer, Outcome, Unanswerable, unanswerable }
import ./holidays { holiday_reasons }
import ./meaning { date_from, day_named, meaning_from, meaning_of, said, starting_spot, told }
import ./positions { Flagged, Position, check_range, check_within_years, out_of_range }
import ./tallies { tally_of, tally_reasons }
import ./wording { day_text, duration_text, list_text, local_text, long_day_text }
import ./working_time_meaning { part_meant }

// `above` is the answer that "that" refers to.
pub data Context { offices: [Office], now: Instant, above: Answer? = none }

pub fn Context.is_that_a_day(self) -> Bool { @above?.outcome is some(:whole_day(_)) }

// The office that a question about working time is about, if it names none.
pub fn Context.usual_place(self, has_that: Bool) -> Place {
  if has_that and @above is some(above) { above.place } else { home }
}

// The phrase is read in `usual_place` if it doesn't name one.
pub fn answer_phrase(
  phrase: Phrase,
  choices: [Choice],
  context: Context,
  usual_place: Place = home,
) -> Answer {
  claim meaning_of(phrase, choices, context, usual_place)
    == if succeeds { said(result) } else { :refused }

  claim if succeeds { said(result) != :refused }

  var position = starting_position(phrase, choices, context, usual_place)
  if phrase == Phrase { origin: :that } and context.above is some(above) {
    return position.answer(above.outcome.as_that())
  }

  outcome = follow(phrase, edit position) catch Flagged(flagged) { flagged.outcome }
  position.answer(outcome)
}

// Answers a phrase that's part of a question about working time. There, "that" after a slot or a
// morning is its start, even by itself.
pub fn answer_part(phrase: Phrase, choices: [Choice], context: Context, place: Place) -> Answer {
  claim part_meant(phrase, choices, context, place)
    == if succeeds { said(result) } else { :refused }
  claim if succeeds { said(result) != :refused }

  answer = answer_phrase(phrase, choices, context, usual_place: place)
  if phrase == Phrase { origin: :that } and answer.outcome is :stretch(span) {
    return Answer { ..answer, outcome: :moment(span.from) }
  }

  answer
}

// Answers a measure's end that counts from its start, as "that" would on a line under the start.
pub fn answer_from_start(
  start: Answer,
  end: Phrase,
  choices: [Choice],
  offices: [Office],
) -> Answer {
  proved require start.outcome is :moment(_) | :whole_day(_) | :stretch(_)
  claim meaning_from(said(start), end, choices, offices)
    == if succeeds { said(result) } else { :refused }
  claim if succeeds { said(result) != :refused }

  var position = Position.of_answer(start, offices, choices, "Count the end from the start,")
  outcome = follow(end, edit position) catch Flagged(flagged) { flagged.outcome }
  position.answer(outcome)
}

fn starting_position(
  phrase: Phrase,
  choices: [Choice],
  context: Context,
  usual_place: Place,
) -> Position {
  spec meant = starting_spot(phrase, choices, context, usual_place)
  claim if succeeds { meant == result.spot() } else { meant fails :refused }
  claim if succeeds { identical(result.offices, context.offices) }

  if phrase.origin == :that {
    above = context.above else fail unanswerable("“That” needs an answer on the line above.")
    return Position.of_answer(above, context.offices, choices, "The line above gives")
  }

  place = phrase.first_place() else usual_place
  var position = Position(context.offices, place, context.now, choices)
  if phrase.day is some(:date(date, _)) and date.year is not none { return position }
  office = context.offices[place]
  position.note(
    "It’s now {local_text(office.clock.local(context.now))} in {office.name}.",
    office.clock.lines_during(minute_at(context.now)),
  )
  position
}

fn follow(phrase: Phrase, edit position: Position) -> Outcome {
  spec meant = (old position).spot().through(old position.offices, phrase)
  claim if succeeds { meant == told(position.place, result) and meant != :refused }
  claim if fails Flagged(flagged) {
    meant == told(position.place, flagged.outcome) and meant != :refused
  }

  claim if fails Unanswerable(_) { meant == :refused }

  go_to_written(phrase, edit position)
  for done, move in phrase.moves {
    invariant position.spot().carried_on(position.offices, phrase, done) == meant

    make_move(move, phrase, edit position)
  }

  if phrase.shown_in is some(place) { position.go_to(place) }
  position.outcome()
}

fn go_to_written(phrase: Phrase, edit position: Position) {
  spec meant = (old position).spot().as_written(old position.offices, phrase)
  claim if succeeds { meant == position.spot() }
  claim if fails Flagged(flagged) {
    meant fails stop and stop == told(position.place, flagged.outcome)
  }

  claim if fails Unanswerable(_) { meant fails :refused }

  if phrase.first_place() is some(place) { position.go_to(place) }
  if phrase.day is some(words) {
    position.set_time(phrase.time else :during(:whole))
    position.set_day(day_meant(words, position.day()))

    // A day and time that were both written are flagged even if the answer lies on another day.
    if phrase.time is some(:at(_)) and not phrase.moves.is_empty() { position.confirm() }
  } else if phrase.time is some(time) {
    position.set_time(time)
  }
}

fn make_move(move: Move, phrase: Phrase, edit position: Position) {
  spec meant = (old position).spot().after(old position.offices, move, phrase)
  claim if succeeds { meant == position.spot() }
  claim if fails Flagged(flagged) {
    meant fails stop and stop == told(position.place, flagged.outcome)
  }

  claim if fails Unanswerable(_) { meant fails :refused }

  if place_of(move, phrase) is some(place) { position.go_to(place) }
  match move.unit {
    :minutes => move_minutes(move, edit position)
    :days => move_days(move, edit position)
    :working_minutes => move_working_minutes(move, edit position)
    :working_days => move_working_days(move, edit position)
  }
}

// Working time with no place beside it is counted where the phrase starts.
fn place_of(move: Move, phrase: Phrase) -> Place? {
  if move.unit is :minutes | :days { return move.place }
  move.place else phrase.first_place()
}

// A date with no year may have passed this many days ago.
pub const days_looked_back = 60

pub fn day_meant(words: DayWords, today: Day) -> Day {
  claim day_named(words, today) == if succeeds { some(result) } else { none }
  claim if succeeds {
    match words {
      :from_today(days) => result == today + days
      :coming(weekday) => weekday_of(result) == weekday and today <= result < today + 7
      :next(weekday) => weekday_of(result) == weekday and today < result <= today + 7
      :last(weekday) => weekday_of(result) == weekday and today - 7 <= result < today
      :in_week(weekday, weeks) =>
        result == today - Int(weekday_of(today)) + 7 * weeks + Int(weekday)
      :date(date, weekday) => (weekday is none or weekday == weekday_of(result))
        and (date.year is not none or result >= today - 60)
    }
  }

  match words {
    :from_today(days) => today + days
    :coming(weekday) => on_or_after(today, weekday)
    :next(weekday) => on_or_after(today + 1, weekday)
    :last(weekday) => on_or_after(today - 7, weekday)
    :in_week(weekday, weeks) => on_or_after(monday_of(today) + 7 * weeks, weekday)
    :date(date, weekday) => date_meant(date, weekday, today - days_looked_back, today)
  }
}

// A date with no year is its first from `earliest` on. If the weekday beside it doesn't match that,
// it's the first from `today` on.
pub fn date_meant(date: DateRule, weekday: Weekday?, earliest: Day, today: Day) -> Day {
  require earliest <= today
  claim (date_from(date, weekday, earliest) else date_from(date, weekday, today))
    == if succeeds { some(result) } else { none }

  first =
    occurrence_from(date, earliest) else fail unanswerable("That date doesn’t come round again.")
  written = weekday else return first
  if written == weekday_of(first) { return first }
  coming = occurrence_from(date, today) else first
  if written == weekday_of(coming) { return coming }

  (year, title) = (date_of(first).year, weekday_of(first).title)
  if coming == first {
    fail unanswerable("In {year} that date is a {title}, not a {written.title}.")
  }

  fail unanswerable(
    "That date is a {title} in {year} and a {weekday_of(coming).title} in {date_of(coming).year}, not a {written.title}."
  )
}

fn occurrence_from(date: DateRule, start: Day) -> Day? {
  if date.year is none { date.first_from(start) } else { date.days().first() }
}

fn way_of(move: Move) -> Str {
  if move.direction == :forward { "later" } else { "earlier" }
}

// Hours and minutes are time that passes, whatever the clock does meanwhile.
fn move_minutes(move: Move, edit position: Position) {
  proved require move.unit == :minutes
  spec meant = (old position).spot().moved(old position.offices, move)
  claim if succeeds { meant == position.spot() }
  claim if fails Flagged(flagged) {
    meant fails stop and stop == told(position.place, flagged.outcome)
  }

  claim if fails Unanswerable(_) { meant fails :refused }

  position.set_instant(
    position.instant() + move.count * move.direction.sign,
    "{duration_text(move.count)} {way_of(move)}",
  )
}

// Days keep the time on the clock, however long they last.
fn move_days(move: Move, edit position: Position) {
  proved require move.unit == :days
  spec meant = (old position).spot().moved(old position.offices, move)
  claim if succeeds { meant == position.spot() } else { meant fails :refused }

  position.set_day(position.day() + move.count * move.direction.sign)
  position.note(
    "{move.count.with_noun("day", "days")} {way_of(move)} is {day_text(position.day())}.",
    [],
  )
}

fn move_working_minutes(move: Move, edit position: Position) {
  proved require move.unit == :working_minutes
  spec meant = (old position).spot().moved(old position.offices, move)
  claim if succeeds { meant == position.spot() }
  claim if fails Flagged(flagged) {
    meant fails stop and stop == told(position.place, flagged.outcome)
  }

  claim if fails Unanswerable(_) { meant fails :refused }

  start = position.instant()
  office = position.office_with_hours()
  if not all_years.has(start) { fail out_of_range() }
  end = count_working_minutes(office, start, move.count, move.direction) else fail out_of_range()
  check_within_years(office, span_between(start, end))

  tally = tally_of(office, position.place, start, end)
  task = "Count {duration_text(move.count)} of working time {move.direction.name}"
  position.reasons += tally_reasons(office, tally, task)
  position.tallies.push(tally)
  position.set_instant(end, "When the count ends")
}

// A longer count only gives the day that it ends on.
const most_days_listed = 5

fn move_working_days(move: Move, edit position: Position) {
  proved require move.unit == :working_days
  spec meant = (old position).spot().moved(old position.offices, move)
  claim if succeeds { meant == position.spot() } else { meant fails :refused }

  office = position.office_with_hours()
  calendar = office.calendar
  start = position.day()
  check_range(start)
  end = calendar.count_working_days(start, move.count, move.direction) else fail out_of_range()
  position.set_day(end)

  passed = List.filled_by((end - start).abs(), step => start + (step + 1) * move.direction.sign)
  counted = passed.filter(day => calendar.is_working_day(day))
  ending = if counted.size <= most_days_listed {
    list_text(counted.map(day_text))
  } else {
    "the last is {long_day_text(end)}"
  }

  position.note(
    "Count {move.count.with_noun("working day", "working days")} {move.direction.name} on {office.name}’s calendar: {ending}.",
    counted.flat_map(day => calendar.shifts_on(day).map(shift => shift.line)),
  )
  position.reasons += holiday_reasons(office, passed.filter(day => calendar.usually_works(day)))
}
