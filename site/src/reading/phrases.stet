// Reads a phrase that names a time, such as "two working days after Friday noon in Honolulu".
import ../timekeeping/calendar { Direction }
import ../timekeeping/dates { DateRule, Weekday }
import ../timekeeping/moments { minutes_per_hour }
import ./days { eat_date, eat_weekday }
import ./places { Place, Places }
import ./reader { Reader, Unreadable, unreadable }
import ./times { ClockTime, eat_count, eat_count_of, eat_duration, eat_time }

pub type DayWords =
  | from_today(days: Int)
  | coming(Weekday)
  | next(Weekday)
  | last(Weekday)
  | in_week(weekday: Weekday, weeks: Int)
  | date(date: DateRule, weekday: Weekday?)

pub table DayPart | from: ClockTime | until: ClockTime {
  whole           | 0               | 1440
  morning         | 360             | 720
  afternoon       | 720             | 1080
  evening         | 1080            | 1440
}

pub type TimeWords = at(ClockTime) | during(DayPart) | opening | closing

pub type Unit = minutes | days | working_minutes | working_days

// A move with a place is made on that place's clock and calendar.
pub data Move { count: Int, unit: Unit, direction: Direction = :forward, place: Place? = none }

// Whether it moves by hours and minutes, and not by days.
pub fn Move.is_of_time(self) -> Bool { @unit is :minutes | :working_minutes }

// "That" is the answer on the line above.
pub type Origin = now | that

pub data Phrase {
  origin: Origin? = none,
  place: Place? = none,
  day: DayWords? = none,
  time: TimeWords? = none,
  moves: List<Move> = [],  // These are in the order that they're made.
  shown_in: Place? = none,
}

// Where the phrase's day and time are read, if it says.
pub fn Phrase.first_place(self) -> Place? {
  @place else @moves.filter_map(move => move.place).first()
}

pub fn Phrase.names(self, place: Place) -> Bool {
  @place == place or @moves.any(move => move.place == place)
}

fn Phrase.has_day(self) -> Bool { @day is not none or @origin is not none }

// A token's key has no apostrophe, so "when its" matches "when it's", and "whats" matches "what's".
pub const when_it_is: [Str] = ["when it is", "when its"]

const what_time_is_it_in: [Str] = [
  "what time is it in",
  "whats the time in",
  "what is the time in",
  "what time in",
]

// Turns "on Monday what's the time in Honolulu at 9am" into "on Monday at 9am to Honolulu", and
// leaves the reader at the start of the line.
pub fn reword_as_conversion(edit reader: Reader, places: Places) {
  while not reader.is_done() {
    // What's left is a line like any other, so it may ask the question again.
    was_moved = move_to_end(edit reader, places, what_time_is_it_in)
    reader.position = if was_moved { 0 } else { reader.position + 1 }
  }

  // These only count at the start, since "the closing time in Honolulu" isn't a conversion.
  reader.position = 0
  _ = move_to_end(edit reader, places, ["time in", "the time in"])
}

// If one of the wordings and a place come next, they give way to "to" that place at the line's end.
// A line with no other words has nothing to convert, and is left as it is.
fn move_to_end(edit reader: Reader, places: Places, wordings: [Str]) -> Bool {
  start = reader.position
  name_start = reader.attempt(rest => {
    if not rest.eat(wordings) { return none }
    after_wording = rest.position
    if places.eat(edit rest) is none or (start == 0 and rest.is_done()) { return none }
    after_wording
  }) else return false

  reader.imply_at_end("to", name_start)
  reader.drop_since(start)
  true
}

const fillers: [Str] = [
  "at", "on", "by", "the", "what", "whats", "when its", "when", "time", "is", "it",
]

pub data WordedPhrase {
  phrase: Phrase,
  counts_on: Bool,  // Like "2 days later" and "the day after", it doesn't say what it counts from.
}

pub fn read_phrase(edit reader: Reader, places: Places) -> Phrase {
  read_worded_phrase(edit reader, places).phrase
}

// Reads the rest of the line, or as far as the word `up_to`. Its parts can come in any order.
pub fn read_worded_phrase(edit reader: Reader, places: Places, up_to: Str? = none) -> WordedPhrase {
  var phrase = Phrase {}, written = List<WrittenMove>()
  while not reader.is_done() and up_to != reader.peek() {
    if reader.attempt(rest => eat_closing_question(edit rest, places)) is some(asked) {
      phrase.show_in(asked)
    } else if eat_move(edit reader, places) is some(move) {
      written.push(WrittenMove {
        ..move,
        follows_day: phrase.has_day(),
        follows_time: phrase.time is not none,
        is_set_off: is_at_pause(edit reader, places),
      })

      // In "+ 2 hours in Honolulu in Apia", the move has the first of the two places.
      if places.was_just_eaten(reader) and places.eat_after(edit reader, ["in"]) is some(second) {
        phrase.show_in(second)
      }
    } else if not phrase.eat_place(edit reader, places) and not phrase.eat_when(edit reader) {
      if not reader.eat(fillers) { fail puzzled(edit reader) }
    }
  }

  if phrase.time is some(:opening | :closing) { mark_offsets(edit written, phrase.has_day()) }
  phrase.moves = in_order_made(written, phrase.has_day())
  if phrase == Phrase {} { fail reader.expected("a day or a time") }
  if phrase.origin is not none and phrase.day is not none { fail named_twice("days") }
  if phrase.origin == :now and phrase.time is not none { fail named_twice("times") }
  WordedPhrase { phrase, counts_on: not phrase.has_day() and counts_on(written) }
}

// Finds the first place that the rest of the line names, which isn't one after "to". Unless that
// belongs to a move or follows "when it is", the reader goes on as if it had never been typed.
pub fn take_first_place(edit reader: Reader, places: Places) -> Place? {
  start = reader.position
  var found: Place? = none, passed = Phrase {}
  while found is none {
    part_start = reader.position
    if eat_move(edit reader, places) is some(written) {
      found = written.move.place
    } else if places.eat_named(edit reader) is some(place) {
      found = place
      if not reader.has_eaten(when_it_is) { reader.drop_since(part_start) }
    } else if places.eat_after(edit reader, ["to"]) is none and not passed.eat_when(edit reader) {
      if not reader.eat(fillers) { break }
    }
  }

  reader.position = start
  found
}

// After "when it is", the question can be in other words, such as "what is Honolulu time". This
// gives its place.
fn eat_closing_question(edit reader: Reader, places: Places) -> Place? {
  if reader.peek() is not "what" | "whats" or not reader.has_eaten(when_it_is) { return none }
  while reader.eat(fillers) {
    if places.eat_named(edit reader) is some(asked) { return asked }
  }

  none
}

fn puzzled(edit reader: Reader) -> Unreadable {
  wants_place = reader.eat(["in", "to"])
  if reader.is_past_typing() { return reader.expected("a place") }
  if reader.peek_number() is some(number) {
    return unreadable("What is “{number}”? Write a time as 9am or 9:00, and a length as 3 days.")
  }

  if wants_place { return unknown_place(reader) }
  unreadable("The notepad can’t make sense of “{reader.next_as_typed()}” here.")
}

pub fn unknown_place(reader: Reader) -> Unreadable {
  if reader.is_past_typing() { return reader.expected("a place") }
  unreadable("“{reader.next_as_typed()}” isn’t one of your offices. You can add it at the top.")
}

pub fn only_counts_convert() -> Unreadable {
  unreadable("This can’t be converted to another place. Click its answer to see it in each office.")
}

fn named_twice(things: Str) -> Unreadable { unreadable("This line names two {things}.") }

fn set_once<T>(edit part: T?, take value: T, things: Str) {
  if part is not none { fail named_twice(things) }
  part = value
}

// The first place is where the phrase is read, and a second is where its answer is shown. So is one
// that follows "to", or comes before "when it is".
fn Phrase.eat_place(edit self, edit reader: Reader, places: Places) -> Bool {
  target = places.eat_after(edit reader, ["to"])
  place = target else places.eat_named(edit reader) else return false
  is_shown = target is not none or @place is not none or reader.has_ahead(when_it_is)
  if is_shown { @show_in(place) } else { @place = place }
  true
}

fn Phrase.show_in(edit self, place: Place) {
  set_once(edit @shown_in, place, "places to show the answer in")
}

fn Phrase.eat_when(edit self, edit reader: Reader) -> Bool {
  if Origin.from_name(reader.peek()) is some(origin) {
    reader.position += 1
    set_once(edit @origin, origin, "times")
  } else if eat_time_words(edit reader) is some(time) {
    set_once(edit @time, time, "times")
  } else {
    set_once(edit @day, eat_day_words(edit reader) else return false, "days")
  }

  true
}

fn eat_time_words(edit reader: Reader) -> TimeWords? {
  if reader.eat(["opening", "open", "start of business"]) { return :opening }
  if reader.eat(["close of business", "end of business", "closing", "close", "cob"]) {
    return :closing
  }

  for part in DayPart.all[1..] {
    if reader.eat([part.name, "this {part.name}"]) { return :during(part) }
  }

  :at(try eat_time(edit reader))
}

fn eat_day_words(edit reader: Reader) -> DayWords? {
  if reader.eat(["today"]) { return :from_today(0) }
  if reader.eat(["tomorrow"]) { return :from_today(1) }
  if reader.eat(["yesterday"]) { return :from_today(-1) }
  if eat_date(edit reader) is some(date) { return :date(date, none) }

  reader.attempt(rest => {
    if rest.eat(["next"]) { return DayWords.next(try eat_weekday(edit rest)) }
    if rest.eat(["last"]) { return DayWords.last(try eat_weekday(edit rest)) }
    rest.eat(["this"])
    weekday = try eat_weekday(edit rest)
    if eat_week(edit rest) is some(weeks) { return DayWords.in_week(weekday, weeks) }
    if eat_date(edit rest) is some(date) { return DayWords.date(date, weekday) }
    DayWords.coming(weekday)
  })
}

// Gives how many weeks the one that's named is from this one.
pub fn eat_week(edit reader: Reader) -> Int? {
  if reader.eat(["last week"]) { return -1 }
  if reader.eat(["this week"]) { return 0 }
  if reader.eat(["next week"]) { 1 } else { none }
}

// How a move is worded, which decides when it's made.
type Wording =
  | after
  | before
  | from
  | later
  | earlier
  | nearest   // "next working day" or "previous working day"
  | from_now  // "in 2 days" or "2 days ago"
  | sum       // "+ 2 days" or "minus 2 days"

fn Wording.is_leading(self) -> Bool { self is :after | :before | :from }

fn Wording.is_step(self) -> Bool { self is :later | :earlier | :nearest }

data WrittenMove {
  move: Move,
  wording: Wording,
  follows_day: Bool = false,
  follows_time: Bool = false,
  is_set_off: Bool = false,  // As in "the day after, at noon", it doesn't count from what follows.
  is_offset: Bool = false,   // It's the hour in "Thursday + 1 day, 1 hour before closing".
}

// Whether the line ends here, or goes on with a comma, "at", "by" or a sum. Places and other
// fillers are looked past.
fn is_at_pause(edit reader: Reader, places: Places) -> Bool {
  start = reader.position
  var is_pause = true
  while not reader.is_done() and not reader.is_at_comma() and not reader.eat(pauses) {
    if places.eat_named(edit reader) is none and not reader.eat(fillers) {
      is_pause = false
      break
    }
  }

  reader.position = start
  is_pause
}

const pauses: [Str] = ["at", "by", "plus", "+", "minus", "-"]

// Whether the moves say "later", or "after" with nothing to count from, and none names a day.
fn counts_on(written: [WrittenMove]) -> Bool {
  written.any(it => it.wording == :later or (it.wording == :after and it.is_set_off))
    and not written.any(it => it.wording is :from_now | :nearest)
}

// Marks the hours and minutes that lead up to an opening or a closing, if they follow the day. They
// aren't marked if a count starts from them, as in "1 working day after 1 hour before closing".
fn mark_offsets(edit written: List<WrittenMove>, has_day: Bool) {
  after_day = if has_day { written.count(it => not it.follows_day) } else { 0 }
  before_time = written.count(it => not it.follows_time)
  var first = before_time
  while first > after_day and written[first - 1].wording.is_leading() {
    previous = written[first - 1]
    if not previous.move.is_of_time() {
      if previous.is_set_off { break }
      return
    }

    first -= 1
  }

  for index in first..before_time { written[index].is_offset = true }
}

// A leading move counts from the day that follows it, so it waits for any moves that name that day,
// as in "the day before next working day". A step only names the day if no other words do. In "2
// hours before 3 days after Friday", the move that's nearest to Friday is made first.
fn in_order_made(written: [WrittenMove], has_day: Bool) -> List<Move> {
  leading = written.filter(it => it.wording.is_leading())
  others = written.filter(it => not it.wording.is_leading())
  last_naming =
    others.find_last_where(it => it.wording == :from_now or (it.wording.is_step() and not has_day))
  named = (last_naming else -1) + 1
  var made = others[..named] + leading.reversed() + others[named..]

  // Closing time differs from day to day, so its offsets wait for the days typed in front of them.
  reached =
    (made.find_last_where(it => not it.follows_time and not it.move.is_of_time()) else -1) + 1
  made[..reached].sort_by(it => it.is_offset)
  made.map(it => it.move)
}

fn eat_move(edit reader: Reader, places: Places) -> WrittenMove? {
  if reader.attempt(rest => eat_signed_move(edit rest, places)) is some(signed) { return signed }
  if reader.attempt(rest => eat_nearest_working_day(edit rest, places)) is some(move) {
    leading: Wording = if move.direction == :forward { :after } else { :before }
    return move.worded(if reader.eat([leading.name]) { leading } else { :nearest })
  }

  amount = try eat_amount(edit reader, places)
  written = match reader.peek() {
    "after" => amount.worded(:after)
    "from" => amount.worded(:from)
    "before" => amount.reversed().worded(:before)
    "later" => amount.worded(:later)
    "earlier" => amount.reversed().worded(:earlier)
    "ago" => amount.reversed().worded(:from_now)
    else => fail reader.expected("“after”, “before” or “ago”")
  }

  reader.position += 1
  written
}

fn Move.reversed(self) -> Move { Move { ..self, direction: :back } }

fn Move.worded(self, wording: Wording) -> WrittenMove { WrittenMove { move: self, wording } }

fn eat_signed_move(edit reader: Reader, places: Places) -> WrittenMove? {
  if reader.eat(["in"]) { return eat_amount(edit reader, places)?.worded(:from_now) }
  if reader.eat(["plus", "+"]) { return eat_amount(edit reader, places)?.worded(:sum) }
  if not reader.eat(["minus", "-"]) { return none }
  eat_amount(edit reader, places)?.reversed().worded(:sum)
}

fn eat_nearest_working_day(edit reader: Reader, places: Places) -> Move? {
  direction: Direction = if reader.eat(["next"]) {
    :forward
  } else if reader.eat(["previous"]) {
    :back
  } else {
    return none
  }

  if not reader.eat(working_day_words) { return none }
  Move { count: 1, unit: :working_days, direction, place: places.eat_after(edit reader, ["in"]) }
}

const working_day_words: [Str] = [
  "working days", "working day", "business days", "business day", "workdays", "workday",
]

const working_hour_words: [Str] = [
  "working hours", "working hour", "business hours", "business hour",
]

const working_minute_words: [Str] = [
  "working minutes", "working minute", "business minutes", "business minute",
]

// Reads "90 minutes", "2 weeks", "two Auckland working days" or "4 working hours in Auckland".
fn eat_amount(edit reader: Reader, places: Places) -> Move? {
  amount = if eat_duration(edit reader) is some(count) {
    Move { count, unit: :minutes }
  } else if eat_count_of(edit reader, ["days", "day"]) is some(count) {
    Move { count, unit: :days }
  } else if eat_count_of(edit reader, ["weeks", "week"]) is some(count) {
    Move { count: 7 * count, unit: :days }
  } else if reader.eat(["day"]) {
    Move { count: 1, unit: :days }
  } else {
    try reader.attempt(rest => eat_working_time(edit rest, places))
  }

  Move { ..amount, place: amount.place else places.eat_after(edit reader, ["in"]) }
}

fn eat_working_time(edit reader: Reader, places: Places) -> Move? {
  if reader.eat(["working day", "business day"]) { return Move { count: 1, unit: :working_days } }
  count = try eat_count(edit reader)
  place = places.eat(edit reader)
  (move, name) = if reader.eat(working_day_words) {
    (Move { count, unit: :working_days, place }, "day")
  } else if reader.eat(working_hour_words) {
    (Move { count: count * minutes_per_hour, unit: :working_minutes, place }, "hour")
  } else if reader.eat(working_minute_words) {
    (Move { count, unit: :working_minutes, place }, "minute")
  } else {
    return none
  }

  if count == 0 { fail unreadable("Count at least one working {name}.") }
  move
}
