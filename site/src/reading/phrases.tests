import ./setup { read_setup }

fn phrase_in(line: Str) -> Phrase {
  setup = read_setup("Apia is UTC+13\nAuckland is UTC+12\nAuckland Airport is UTC+12")
  var reader = Reader(line)
  read_phrase(edit reader, Places(setup.offices))
}

test "a day, a time and a place can come in any order" {
  line =
    each("Friday noon in Auckland", "12pm auckland time on Fri", "in Auckland this Friday at 12:00")
  expect phrase_in(line) == Phrase { place: 1, day: :coming(:friday), time: :at(720) }
}

test "the longest name wins, and a second place is where the answer is shown" {
  phrase = phrase_in(each("9am Auckland Airport to Apia", "9am in Auckland Airport in Apia"))
  expect phrase.place == 2 and phrase.shown_in == 0
}

test "moves are made outward from the day, and then from left to right" {
  expect phrase_in("2 hours before a week after Friday + 3 Apia business days").moves == [
    Move { count: 7, unit: :days },
    Move { count: 120, unit: :minutes, direction: :back },
    Move { count: 3, unit: :working_days, place: 0 },
  ]
}

expect phrase_in("last Friday").day == :last(:friday)
expect phrase_in("last Friday of May").day is some(:date(_, none))
expect phrase_in("Friday next week").day == :in_week(:friday, 1)

test "a phrase that's unfinished, or says two things, is refused" {
  line = each(
    "Friday at 9",
    "noon 3pm",
    "Monday Tuesday",
    "now tomorrow",
    "now noon",
    "noon in Oslo",
    "3 days",
    "0 working days after today",
    "the",
    "noon in",
  )
  expect phrase_in(line) fails Unreadable { .. }
}
