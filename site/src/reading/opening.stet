// Reads a question about whether an office is open, such as "Is Seattle open at 9am?" or "Is it
// open in Seattle?"
import ./phrase_reader { only_counts_convert, read_phrase, take_first_place }
import ./phrases { Phrase }
import ./places { Place, Places }
import ./reader { Reader }
import ./time_in { when_it_is }

pub data Opening {
  place: Place?,  // This is none if the line names no office.
  moment: Phrase,
  says_when_it_is: Bool,  // If so, a moment that names no place is home's, and not that office's.
}

// A line with a day and no time isn't this question, unless it says "when it is". It's a phrase for
// that day's opening time. `is_that_a_day` says whether the line above gives such a day.
pub fn read_opening(take reader: Reader, places: Places, is_that_a_day: Bool) -> Opening? {
  if not reader.eat(["is"]) { return none }
  var place = places.eat_named(edit reader)
  if not reader.eat([if place is none { "it open" } else { "open" }]) { return none }
  if place is none { place = take_first_place(edit reader, places) }
  says_when_it_is = reader.has_ahead(when_it_is)
  moment = if reader.is_done() { Phrase { origin: :now } } else { read_phrase(edit reader, places) }
  if not says_when_it_is and has_day_but_no_time(moment, is_that_a_day) { return none }
  if moment.shown_in is not none { fail only_counts_convert() }
  Opening { place, moment, says_when_it_is }
}

// "In 2 days" names a day, but "in 2 hours" and "2 days from now" name a moment.
fn has_day_but_no_time(phrase: Phrase, is_that_a_day: Bool) -> Bool {
  if phrase.time is not none { return false }
  match phrase.origin {
    some(:now) => false
    some(:that) => is_that_a_day
    none => phrase.day is not none
      or (not phrase.moves.is_empty() and not phrase.moves.any(move => move.is_of_time()))
  }
}
