// Reads a phrase from its places, its day, its time and its moves.
import ./days { eat_date, eat_weekday }
import ./fillers { fillers }
import ./move_order { Term, in_order_made }
import ./moves { eat_move }
import ./phrases { DayPart, DayWords, Origin, Phrase, TimeWords }
import ./places { Place, Places, unknown_place }
import ./reader { Reader, Unreadable, unreadable }
import ./time_in { eat_closing_question, when_it_is }
import ./times { eat_time }

// A phrase that's being read. Its moves are kept among its terms, as they were written, since their
// order can't be known until it's finished.
pub type Draft { phrase: Phrase = Phrase {}, pub readonly terms: List<Term> = [] }

pub fn read_phrase(edit reader: Reader, places: Places) -> Phrase {
  read_draft(edit reader, places).finished(reader)
}

// Reads the rest of the line, or as far as the word `up_to`. Its parts can come in any order.
pub fn read_draft(edit reader: Reader, places: Places, up_to: Str? = none) -> Draft {
  var draft = Draft {}
  while not reader.is_done() and up_to != reader.peek() {
    if reader.attempt(rest => eat_closing_question(edit rest, places)) is some(asked) {
      draft.show_in(asked)
    } else if eat_move(edit reader, places) is some(move) {
      draft.terms.push(:move(move))

      // In "+ 2 hours in Honolulu in Apia", the move has the first of the two places.
      if places.was_just_eaten(reader) and places.eat_after(edit reader, ["in"]) is some(second) {
        draft.show_in(second)
      }
    } else if not draft.eat_place(edit reader, places) and not draft.eat_when(edit reader) {
      if not reader.eat(fillers) { fail puzzled(edit reader) }
    }
  }

  draft
}

// The reader is where the draft ended, so that a refusal can say what was found there.
pub fn Draft.finished(self, reader: Reader) -> Phrase {
  phrase = Phrase { ..@phrase, moves: in_order_made(@terms) }
  if phrase == Phrase {} { fail reader.expected("a day or a time") }
  if phrase.origin is not none and phrase.day is not none { fail named_twice("days") }
  if phrase.origin == :now and phrase.time is not none { fail named_twice("times") }
  phrase
}

// Finds the first place that the rest of the line names, which isn't one after "to". Unless that
// belongs to a move or follows "when it is", the reader goes on as if it had never been typed.
pub fn take_first_place(edit reader: Reader, places: Places) -> Place? {
  start = reader.position
  var found: Place? = none, passed = Draft {}
  while found is none {
    part_start = reader.position
    if eat_move(edit reader, places) is some(written) {
      found = written.move.place
    } else if places.eat_named(edit reader) is some(place) {
      found = place
      if not reader.has_eaten(when_it_is) { reader.drop_since(part_start) }
    } else if places.eat_after(edit reader, ["to"]) is none and not passed.eat_when(edit reader) {
      if not reader.eat(fillers) { break }
    }
  }

  reader.position = start
  found
}

fn puzzled(edit reader: Reader) -> Unreadable {
  wants_place = reader.eat(["in", "to"])
  if reader.is_past_typing() { return reader.expected("a place") }
  if reader.peek_number() is some(number) {
    return unreadable("What is “{number}”? Write a time as 9am or 9:00, and a length as 3 days.")
  }

  if wants_place { return unknown_place(reader) }
  unreadable("The notepad can’t make sense of “{reader.next_as_typed()}” here.")
}

pub fn only_counts_convert() -> Unreadable {
  unreadable("This can’t be converted to another place. Click its answer to see it in each office.")
}

fn named_twice(things: Str) -> Unreadable { unreadable("This line names two {things}.") }

fn set_once<T>(edit part: T?, take value: T, things: Str) {
  if part is not none { fail named_twice(things) }
  part = value
}

// The first place is where the phrase is read, and a second is where its answer is shown. So is one
// that follows "to", or comes before "when it is".
fn Draft.eat_place(edit self, edit reader: Reader, places: Places) -> Bool {
  target = places.eat_after(edit reader, ["to"])
  place = target else places.eat_named(edit reader) else return false
  is_shown = target is not none or @phrase.place is not none or reader.has_ahead(when_it_is)
  if is_shown { @show_in(place) } else { @phrase.place = place }
  true
}

fn Draft.show_in(edit self, place: Place) {
  set_once(edit @phrase.shown_in, place, "places to show the answer in")
}

fn Draft.eat_when(edit self, edit reader: Reader) -> Bool {
  if Origin.from_name(reader.peek()) is some(origin) {
    reader.position += 1
    set_once(edit @phrase.origin, origin, "times")
    @terms.push(:day)
  } else if eat_time_words(edit reader) is some(time) {
    set_once(edit @phrase.time, time, "times")
    if time is :opening | :closing { @terms.push(:edge) }
  } else {
    set_once(edit @phrase.day, eat_day_words(edit reader) else return false, "days")
    @terms.push(:day)
  }

  true
}

fn eat_time_words(edit reader: Reader) -> TimeWords? {
  if reader.eat(["opening", "open", "start of business"]) { return :opening }
  if reader.eat(["close of business", "end of business", "closing", "close", "cob"]) {
    return :closing
  }

  for part in DayPart.all[1..] {
    if reader.eat([part.name, "this {part.name}"]) { return :during(part) }
  }

  :at(try eat_time(edit reader))
}

fn eat_day_words(edit reader: Reader) -> DayWords? {
  if reader.eat(["today"]) { return :from_today(0) }
  if reader.eat(["tomorrow"]) { return :from_today(1) }
  if reader.eat(["yesterday"]) { return :from_today(-1) }
  if eat_date(edit reader) is some(date) { return :date(date, none) }

  reader.attempt(rest => {
    if rest.eat(["next"]) { return DayWords.next(try eat_weekday(edit rest)) }
    if rest.eat(["last"]) { return DayWords.last(try eat_weekday(edit rest)) }
    rest.eat(["this"])
    weekday = try eat_weekday(edit rest)
    if eat_week(edit rest) is some(weeks) { return DayWords.in_week(weekday, weeks) }
    if eat_date(edit rest) is some(date) { return DayWords.date(date, weekday) }
    DayWords.coming(weekday)
  })
}

// Gives how many weeks the one that's named is from this one.
pub fn eat_week(edit reader: Reader) -> Int? {
  if reader.eat(["last week"]) { return -1 }
  if reader.eat(["this week"]) { return 0 }
  if reader.eat(["next week"]) { 1 } else { none }
}
