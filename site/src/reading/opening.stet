// Reads a question about whether an office is open, such as "Is Seattle open at 9am?"
import ./phrases { Phrase, only_counts_convert, read_phrase }
import ./places { Place, Places }
import ./reader { Reader }

pub data Opening { place: Place, moment: Phrase }

// This is none if the line asks something else. With a day and no time, it asks when the office
// opens on that day. `is_that_a_day` says whether the line above gives one.
pub fn read_opening(edit reader: Reader, places: Places, is_that_a_day: Bool) -> Opening? {
  reader.attempt(rest => {
    if not rest.eat(["is"]) { return none }
    place = try places.eat_named(edit rest)
    if not rest.eat(["open"]) { return none }
    moment = if rest.is_done() { Phrase { origin: :now } } else { read_phrase(edit rest, places) }
    if has_day_but_no_time(moment, is_that_a_day) { return none }
    if moment.shown_in is not none { fail only_counts_convert() }
    Opening { place, moment }
  })
}

// "In 2 days" names a day, but "in 2 hours" and "2 days from now" name a moment.
fn has_day_but_no_time(phrase: Phrase, is_that_a_day: Bool) -> Bool {
  if phrase.time is not none { return false }
  match phrase.origin {
    some(:now) => false
    some(:that) => is_that_a_day
    none => phrase.day is not none
      or (not phrase.moves.is_empty() and not phrase.moves.any(move => move.is_of_time()))
  }
}
