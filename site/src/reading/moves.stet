// Reads one move, such as "2 days after", "+ 90 minutes" or "next working day".
import ../timekeeping/calendar { Direction }
import ../timekeeping/moments { minutes_per_hour }
import ./fillers { fillers }
import ./phrases { Move }
import ./places { Places }
import ./reader { Reader, unreadable }
import ./times { eat_count, eat_count_of, eat_duration }

// How a move is worded, which decides when it's made.
pub type Wording =
  | after
  | before
  | from
  | later
  | earlier
  | nearest   // "next working day" or "previous working day"
  | from_now  // "in 2 days" or "2 days ago"
  | sum       // "+ 2 days" or "minus 2 days"

// A leading move stands in front of what it counts from.
pub fn Wording.is_leading(self) -> Bool { self is :after | :before | :from }

pub data WrittenMove {
  move: Move,
  wording: Wording,
  is_set_off: Bool = false,  // As in "the day after, at noon", it doesn't count from what follows.
}

pub fn eat_move(edit reader: Reader, places: Places) -> WrittenMove? {
  written = try eat_move_words(edit reader, places)
  WrittenMove {
    ..written,
    is_set_off: written.wording.is_leading() and is_at_pause(edit reader, places),
  }
}

fn eat_move_words(edit reader: Reader, places: Places) -> WrittenMove? {
  if reader.attempt(rest => eat_signed_move(edit rest, places)) is some(signed) { return signed }
  if reader.attempt(rest => eat_nearest_working_day(edit rest, places)) is some(move) {
    leading: Wording = if move.direction == :forward { :after } else { :before }
    return WrittenMove {
      move,
      wording: if reader.eat([leading.name]) { leading } else { :nearest },
    }
  }

  amount = try eat_amount(edit reader, places)
  written = match reader.peek() {
    "after" => forward(amount, :after)
    "from" => forward(amount, :from)
    "before" => back(amount, :before)
    "later" => forward(amount, :later)
    "earlier" => back(amount, :earlier)
    "ago" => back(amount, :from_now)
    else => fail reader.expected("“after”, “before” or “ago”")
  }

  reader.position += 1
  written
}

fn forward(move: Move, wording: Wording) -> WrittenMove { WrittenMove { move, wording } }

fn back(move: Move, wording: Wording) -> WrittenMove {
  WrittenMove { move: Move { ..move, direction: :back }, wording }
}

fn eat_signed_move(edit reader: Reader, places: Places) -> WrittenMove? {
  if reader.eat(["in"]) {
    return forward(try eat_amount(edit reader, places), :from_now)
  }

  if reader.eat(["plus", "+"]) { return forward(try eat_amount(edit reader, places), :sum) }
  if not reader.eat(["minus", "-"]) { return none }
  back(try eat_amount(edit reader, places), :sum)
}

fn eat_nearest_working_day(edit reader: Reader, places: Places) -> Move? {
  direction: Direction = if reader.eat(["next"]) {
    :forward
  } else if reader.eat(["previous"]) {
    :back
  } else {
    return none
  }

  if not reader.eat(working_day_words) { return none }
  Move { count: 1, unit: :working_days, direction, place: places.eat_after(edit reader, ["in"]) }
}

const working_day_words: [Str] = [
  "working days", "working day", "business days", "business day", "workdays", "workday",
]

const working_hour_words: [Str] = [
  "working hours", "working hour", "business hours", "business hour",
]

const working_minute_words: [Str] = [
  "working minutes", "working minute", "business minutes", "business minute",
]

// Reads "90 minutes", "2 weeks", "two Auckland working days" or "4 working hours in Auckland".
fn eat_amount(edit reader: Reader, places: Places) -> Move? {
  amount = if eat_duration(edit reader) is some(count) {
    Move { count, unit: :minutes }
  } else if eat_count_of(edit reader, ["days", "day"]) is some(count) {
    Move { count, unit: :days }
  } else if eat_count_of(edit reader, ["weeks", "week"]) is some(count) {
    Move { count: 7 * count, unit: :days }
  } else if reader.eat(["day"]) {
    Move { count: 1, unit: :days }
  } else {
    try reader.attempt(rest => eat_working_time(edit rest, places))
  }

  Move { ..amount, place: amount.place else places.eat_after(edit reader, ["in"]) }
}

fn eat_working_time(edit reader: Reader, places: Places) -> Move? {
  if reader.eat(["working day", "business day"]) { return Move { count: 1, unit: :working_days } }
  count = try eat_count(edit reader)
  place = places.eat(edit reader)
  (move, name) = if reader.eat(working_day_words) {
    (Move { count, unit: :working_days, place }, "day")
  } else if reader.eat(working_hour_words) {
    (Move { count: count * minutes_per_hour, unit: :working_minutes, place }, "hour")
  } else if reader.eat(working_minute_words) {
    (Move { count, unit: :working_minutes, place }, "minute")
  } else {
    return none
  }

  if count == 0 { fail unreadable("Count at least one working {name}.") }
  move
}

// Whether the line ends here, or goes on with a comma, "at", "by" or a sum. Places and other
// fillers are looked past.
fn is_at_pause(edit reader: Reader, places: Places) -> Bool {
  start = reader.position
  var is_pause = true
  while not reader.is_done() and not reader.is_at_comma() and not reader.eat(pauses) {
    if places.eat_named(edit reader) is none and not reader.eat(fillers) {
      is_pause = false
      break
    }
  }

  reader.position = start
  is_pause
}

const pauses: [Str] = ["at", "by", "plus", "+", "minus", "-"]
