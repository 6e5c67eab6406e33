import ../timekeeping/calendar { Direction }
import ./phrases { Move, Unit }
import ./setup { read_setup }

fn phrase_in(line: Str) -> Phrase {
  setup = read_setup("Apia is UTC+13\nAuckland is UTC+12\nAuckland Airport is UTC+12")
  var reader = Reader(line)
  read_phrase(edit reader, Places(setup.offices))
}

test "a day, a time and a place can come in any order" {
  line =
    each("Friday noon in Auckland", "12pm auckland time on Fri", "in Auckland this Friday at 12:00")
  expect phrase_in(line) == Phrase { place: 1, day: :coming(:friday), time: :at(720) }
}

test "the longest name wins, and a second place is where the answer is shown" {
  phrase = phrase_in(each("9am Auckland Airport to Apia", "9am in Auckland Airport in Apia"))
  expect phrase.place == 2 and phrase.shown_in == 0
}

test "moves are made outward from the day, and then from left to right" {
  expect phrase_in("2 hours before a week after Friday + 3 Apia business days").moves == [
    Move { count: 7, unit: :days },
    Move { count: 120, unit: :minutes, direction: :back },
    Move { count: 3, unit: :working_days, place: 0 },
  ]
}

// Each way to write a move, with "_" for its amount. Some go in front of the day, and some after
// it.
table Form   | words: Str  | is_leading: Bool | direction: Direction {
  after      | "_ after"   | true             | :forward
  from       | "_ from"    | true             | :forward
  before     | "_ before"  | true             | :back
  plus_sign  | "+ _"       | false            | :forward
  plus       | "plus _"    | false            | :forward
  within     | "in _"      | false            | :forward
  later      | "_ later"   | false            | :forward
  minus_sign | "- _"       | false            | :back
  minus      | "minus _"   | false            | :back
  ago        | "_ ago"     | false            | :back
  earlier    | "_ earlier" | false            | :back
}

table Amount   | words: Str                         | count: Int | unit: Unit       | place: Place? {
  hours        | "2 hours"                          | 120        | :minutes         | none
  hours_there  | "an hour in Auckland"              | 60         | :minutes         | 1
  days         | "three days"                       | 3          | :days            | none
  weeks_there  | "2 weeks in Apia"                  | 14         | :days            | 0
  working      | "4 working days"                   | 4          | :working_days    | none
  workdays     | "5 workdays"                       | 5          | :working_days    | none
  one_working  | "working day"                      | 1          | :working_days    | none
  one_business | "business day in Auckland"         | 1          | :working_days    | 1
  named_first  | "6 Auckland Airport business days" | 6          | :working_days    | 2
  work_hours   | "4 working hours"                  | 240        | :working_minutes | none
  work_minutes | "90 Auckland business minutes"     | 90         | :working_minutes | 1
  work_hour    | "a business hour in Apia"          | 60         | :working_minutes | 0
  named_last   | "7 working days in Auckland"       | 7          | :working_days    | 1
}

test "any run of moves reads back with its own places, in the order that it's made" (
  written: List<(Form, Amount)>,
) {
  var line = "Friday noon", naming = List<Move>(), leading = List<Move>(), trailing = List<Move>()
  for (form, amount) in written {
    words = form.words.replace("_", amount.words)
    move = Move {
      count: amount.count,
      unit: amount.unit,
      direction: form.direction,
      place: amount.place,
    }

    if form.is_leading {
      line = "{words} {line}"
      leading.push(move)
    } else {
      line = "{line} {words}"
      trailing.push(move)
    }

    // In "Friday noon in 2 weeks", all the words so far say which Friday the others count from.
    if form is :within | :ago { naming += replace(edit trailing, []) }
  }

  expect phrase_in(line)
    == Phrase { day: :coming(:friday), time: :at(720), moves: naming + leading + trailing }
}

test "the next or previous working day keeps its place, and its turn among the moves" {
  day = Move { count: 1, unit: :working_days, place: 1 }
  hour = Move { count: 60, unit: :minutes }
  expect phrase_in("1 hour after next working day in Auckland after noon").moves == [day, hour]
  expect phrase_in("noon in Apia + 1 hour next working day in Auckland").moves == [hour, day]
  expect phrase_in("1 hour after previous working day in Auckland before noon").moves
    == [Move { ..day, direction: :back }, hour]
}

test "“next working day” follows the other moves if the line names a day already" {
  moves = phrase_in("30 days after {each("Friday", "now", "that")} next working day").moves
  expect moves.map(move => move.unit) == [:days, :working_days]
}

test "a place in front of “working days” is the one that they're counted in" {
  phrase = phrase_in("noon + 2 Auckland working days in Apia")
  expect phrase.moves == [Move { count: 2, unit: :working_days, place: 1 }] and phrase.place == 0
}

expect phrase_in("last Friday").day == :last(:friday)
expect phrase_in("last Friday of May").day is some(:date(_, none))
expect phrase_in("Friday next week").day == :in_week(:friday, 1)

test "a phrase that's unfinished, or says two things, is refused" {
  line = each(
    "Friday at 9",
    "noon 3pm",
    "Monday Tuesday",
    "now tomorrow",
    "now noon",
    "noon in Oslo",
    "3 days",
    "0 working days after today",
    "the",
    "noon in",
  )
  expect phrase_in(line) fails Unreadable { .. }
}
