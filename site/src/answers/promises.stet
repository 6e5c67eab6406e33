// The brief's rules, from the side of the person who types a phrase. Each is about `meaning_of`,
// which `answer_phrase` is proved to match. The two could share a mistake, so these describe no
// steps, and only say what must never go wrong.
part of meaning

import ../reading/phrases { DayWords }
import ../reading/places { home }
import ../reading/times { ClockTime }
import ../rules/dates { DateRule, date_of, is_in_range }

// Converting the line above never changes its minute, and never flags it, even in a repeated hour.
// So converting it there and back again returns the same minute.
pub proof fn that_keeps_its_minute(
  context: Context,
  above: Answer,
  instant: Instant,
  place: Place,
  phrase: Phrase,
  choices: [Choice],
) {
  require context.above is some(given)
    and identical(given, above)
    and above.outcome == :moment(instant)
  require above.place < context.offices.size and is_covered(context, place, instant)
  require phrase == Phrase { origin: :that, place }
    or phrase == Phrase { origin: :that, shown_in: place }
  claim meaning_of(phrase, choices, context, home) == :moment(place, instant)
}

// Whether there's such a place, and the instant falls within the notepad's years there.
spec fn is_covered(context: Context, place: Place, instant: Instant) -> Bool {
  place < context.offices.size and is_in_range(context.offices[place].clock.local(instant).day)
}

// Typing in the date and time that one place shows, and converting that to another, gives the
// minute that it was read at. If the first place repeats that time, it's flagged until the line
// says which.
pub proof fn typed_back_in(context: Context, instant: Instant, from: Place, to: Place) {
  require is_covered(context, from, instant) and is_covered(context, to, instant)

  spec clock = context.offices[from].clock
  spec local = clock.local(instant)
  spec phrase = Phrase {
    place: from,
    day: date_words(local.day),
    time: :at(local.minute),
    shown_in: to,
  }

  claim match meaning_of(phrase, [], context, home) {
    :moment(place, back) => place == to and back == instant and clock.shows_only_at(instant, local)
    :repeated(place, _, earlier, later) => place == from
      and earlier <= instant <= later
      and not clock.shows_only_at(instant, local)
      and (if instant == earlier {
        meaning_of(phrase, [:earlier], context, home) == :moment(to, instant)
      })
      and (if instant == later {
        meaning_of(phrase, [:later], context, home) == :moment(to, instant)
      })
    else => false
  }
}

// A day as it's read from "2027-01-15" or "15 Jan 2027".
spec fn date_words(day: Day) -> DayWords {
  require is_in_range(day)

  date = date_of(day)
  :date(DateRule { yearly: :fixed(date.month, date.day), year: date.year }, none)
}

// A day and time that were typed are flagged, whatever moves and conversions follow them.
pub proof fn typed_time_is_flagged(
  phrase: Phrase,
  choices: [Choice],
  context: Context,
  day: Day,
  minute: ClockTime,
) {
  spec place = starting_place(phrase) else home

  require phrase.origin is none and place < context.offices.size and is_in_range(day)

  spec clock = context.offices[place].clock

  require phrase.day is some(words)
    and day_meant(words, clock.local(context.now).day) returns meant
    and meant == day
  require phrase.time == :at(minute)

  spec reading = day * minutes_per_day + minute
  spec answer = meaning_of(phrase, choices, context, home)
  claim if every t: Instant { clock.reading(t) != reading } { answer == :skipped(place, reading) }
  claim every one: Instant {
    every other: Instant {
      if one < other
          and clock.reading(one) == reading == clock.reading(other)
          and choices.is_empty() {
        answer is :repeated(flagged_place, flagged, _, _)
          and flagged_place == place
          and flagged == reading
      }
    }
  }
}
