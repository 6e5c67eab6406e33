// Reads a question about a length of working time, such as "working hours since Monday 9am".
import ./choices { choice_in }
import ./move_order { moves_among }
import ./phrase_reader { Draft, only_counts_convert, read_draft }
import ./phrases { Phrase }
import ./places { Place, Places, unknown_place }
import ./reader { Reader, unreadable }

// Which end, if either, doesn't find its day in the usual way, from today on.
pub type Dating = as_usual | start_looks_back | end_follows_start | end_counts_from_start

pub data Measure {
  place: Place?,  // This is none if the line names no office.
  start: Phrase,
  end: Phrase,
  dating: Dating,
  start_choices: Size = 0,  // How many times "(earlier)" or "(later)" stands before "and" or "to".
}

pub fn read_measure(take reader: Reader, places: Places) -> Measure? {
  reader.eat(["how many"])
  before = places.eat_named(edit reader)
  if not reader.eat(["working hours", "business hours"]) { return none }

  after = places.eat_named(edit reader)
  if after is none and reader.eat(["in"]) { fail unknown_place(reader) }
  if before is not none and after is not none {
    fail unreadable("This line names two offices to measure in.")
  }

  rest = copy reader
  measure = read_ends(edit reader, places)
  Measure { ..measure, place: before else after else first_named(rest, places, measure) }
}

fn read_ends(edit reader: Reader, places: Places) -> Measure {
  now = Phrase { origin: :now }
  if reader.eat(["until"]) {
    return Measure {
      place: none,
      start: now,
      end: read_end(edit reader, places),
      dating: :as_usual,
    }
  }

  if reader.eat(["since"]) {
    start = read_end(edit reader, places)
    return Measure { place: none, start, end: now, dating: :start_looks_back }
  }

  link = if reader.eat(["between"]) {
    "and"
  } else if reader.eat(["from"]) {
    "to"
  } else {
    fail reader.expected("“between”, “from”, “until” or “since”")
  }

  start = read_end(edit reader, places, up_to: link)
  start_choices = reader.notes_passed().count(note => choice_in(note) is not none)
  if not reader.eat([link]) { fail reader.expected("“{link}” and an end") }

  // "This afternoon" is today's, whichever day the measure starts on.
  says_this = reader.has_ahead(["this"])
  draft = read_draft(edit reader, places)
  end = as_end(draft, reader)
  dating: Dating = if says_this {
    :as_usual
  } else if counts_on(draft) {
    :end_counts_from_start
  } else {
    :end_follows_start
  }

  Measure { place: none, start, end: end, dating, start_choices }
}

fn read_end(edit reader: Reader, places: Places, up_to: Str? = none) -> Phrase {
  as_end(read_draft(edit reader, places, up_to: up_to), reader)
}

fn as_end(draft: Draft, reader: Reader) -> Phrase {
  phrase = draft.finished(reader)
  if phrase.shown_in is not none { fail only_counts_convert() }
  if phrase == Phrase { place: phrase.place } { fail reader.expected("a day or a time") }
  phrase
}

// Whether an end says "later", or "after" with nothing to count from, and names no day of its own.
fn counts_on(end: Draft) -> Bool {
  moves = moves_among(end.terms)
  moves.any(it => it.wording == :later or (it.wording == :after and it.is_set_off))
    and not end.terms.has(:day)
    and not moves.any(it => it.wording is :from_now | :nearest)
}

// A phrase doesn't keep its places in the order that they were typed, so this looks for them again.
fn first_named(take reader: Reader, places: Places, measure: Measure) -> Place? {
  while not reader.is_done() {
    if places.eat(edit reader) is some(place) {
      if measure.start.names(place) or measure.end.names(place) { return place }
    } else {
      reader.position += 1
    }
  }

  none
}
