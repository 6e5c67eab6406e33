// Reads a question about shared working hours, such as "next shared hour with Auckland".
import ../timekeeping/moments { minutes_per_hour }
import ../timekeeping/starts { Starts }
import ./phrase_reader { eat_week, read_phrase }
import ./phrases { Phrase }
import ./places { Place, Places, home, unknown_place }
import ./reader { Reader, unreadable }
import ./search_words { WrittenStarts, misplaced_starts, refuse_deadline }
import ./times { eat_count_of, eat_duration }

pub type Period = ahead | week(from_this: Int) | on(Phrase) | from(Phrase) | after(Phrase)

pub fn Period.shown_in(self) -> Place? {
  if self is :on(phrase) | :from(phrase) | :after(phrase) { phrase.shown_in } else { none }
}

pub type SlotLength = Int where it > 0

// The next slot is one that can still be booked, and the first may have gone by.
pub type Wanted =
  | every_stretch
  | next(minutes: SlotLength, starts: Starts)
  | first(minutes: SlotLength, starts: Starts)

pub fn Wanted.minutes(self) -> Int? {
  match self {
    :every_stretch => none
    :next(minutes, _) | :first(minutes, _) => minutes
  }
}

pub fn Wanted.starts(self) -> Starts {
  if self is :next(_, starts) | :first(_, starts) { starts } else { :any_minute }
}

pub data Search {
  wanted: Wanted,
  places: List<Place>,  // This is empty if the question is about everyone.
  period: Period,
}

// `written` is any "on the hour" that has been taken out of the line.
pub fn read_search(take reader: Reader, places: Places, written: WrittenStarts?) -> Search? {
  wanted: Wanted = if reader.eat(["shared hours", "shared time", "overlap"]) {
    :every_stretch
  } else {
    try eat_slot(edit reader, written?.starts else :any_minute)
  }

  refuse_deadline(reader, places)
  if written is not none and wanted == :every_stretch { fail misplaced_starts() }
  named = read_party(edit reader, places)
  if written is some(words) and words.position != reader.position {
    if not is_at_end(reader, words.position, places) { fail misplaced_starts() }
  }

  Search { wanted, places: named, period: read_period(edit reader, places) }
}

// "To" and a place may still follow, since that converts whatever line it's added to.
fn is_at_end(take reader: Reader, position: Size, places: Places) -> Bool {
  reader.position = position
  _ = places.eat_after(edit reader, ["to"])
  reader.is_done()
}

// Reads "next shared hour", "shared 90 minutes" or "the first two shared hours".
fn eat_slot(edit reader: Reader, starts: Starts) -> Wanted? {
  reader.eat(["when is the", "the"])
  says_first = reader.peek() == "first"
  reader.eat(["next", "first"])
  minutes = SlotLength.of(try eat_slot_length(edit reader))
    else fail unreadable("Ask for at least one minute.")
  if says_first { :first(minutes, starts) } else { :next(minutes, starts) }
}

fn eat_slot_length(edit reader: Reader) -> Int? {
  if eat_count_of(edit reader, ["shared hours", "shared hour"]) is some(hours) {
    return hours * minutes_per_hour
  }

  if eat_count_of(edit reader, ["shared minutes"]) is some(minutes) { return minutes }
  if not reader.eat(["shared"]) { return none }
  if reader.eat(["hour"]) { return minutes_per_hour }
  eat_duration(edit reader) else fail reader.expected("a length such as “hour” or “90 minutes”")
}

// "Between" and "for" leave home out. "With", or a name by itself, includes it.
fn read_party(edit reader: Reader, places: Places) -> List<Place> {
  includes_home = reader.eat(["with"]) or places.is_next(reader)
  if not includes_home and not reader.eat(["between", "for"]) { return [] }
  if reader.eat(["everyone", "everybody", "all offices", "all"]) { return [] }

  var party: List<Place> = if includes_home { [home] } else { [] }
  var is_name_due = true
  while places.eat(edit reader) is some(place) {
    if not party.has(place) { party.push(place) }
    is_name_due = reader.eat(["and", "&"])
  }

  if is_name_due { fail unknown_place(reader) }
  party
}

fn read_period(edit reader: Reader, places: Places) -> Period {
  if reader.is_done() { return :ahead }
  if reader.eat(["from"]) { return :from(read_phrase(edit reader, places)) }
  if reader.eat(["after"]) { return :after(read_phrase(edit reader, places)) }
  weeks = eat_week(edit reader) else return :on(read_phrase(edit reader, places))
  if reader.is_past_typing() and not reader.is_done() {
    fail unreadable("A week can’t be converted. Start from a day, as in “from Monday”.")
  }

  reader.finish()
  :week(weeks)
}
