// Finds the names of places in a line.
import ../timekeeping/office { Office }
import ./choices { choice_in }
import ./reader { Reader, Unreadable, unreadable }
import ./tokens { place_key }

// An office's position in the list of offices.
pub type Place = Size

pub const home: Place = 0

pub fn places_with_hours(offices: [Office]) -> List<Place> {
  claim result == range_list(0, offices.size).filter(place => offices[place].has_hours())

  var places = List<Place>()
  for place, office in offices {
    if office.has_hours() { places.push(place) }
  }

  places
}

pub type Places { keys: List<Text> }

pub fn Places.new(offices: [Office]) -> Places {
  Places { keys: offices.map(office => place_key(office.name)) }
}

pub fn Places.is_empty(self) -> Bool { @keys.is_empty() }

// Takes the longest name that fits, so that "Auckland Airport" isn't read as "Auckland".
pub fn Places.eat(self, edit reader: Reader) -> Place? {
  start = reader.position
  var best: Place? = none, end = start
  for place, name in @keys {
    reader.position = start
    if reader.eat([name]) and reader.position > end { (best, end) = (some(place), reader.position) }
  }

  reader.position = end
  best
}

// Gives "in honolulu" for a note that only says "Honolulu" or "Honolulu time".
pub fn Places.words_for_note(self, note: Str) -> Text? {
  if choice_in(note) is not none { return none }  // That's so even if an office is called Later.
  key = place_key(note)
  name = if @keys.has(key) { key[..] } else { key.trim_suffix(" time") }
  if @keys.has(name) { "in {name}" } else { none }
}

pub fn Places.is_next(self, take reader: Reader) -> Bool { @eat(edit reader) is not none }

// Whether the rest of the line has one of these words, other than in a place's name.
pub fn Places.has_outside_names(self, reader: Reader, words: [Str]) -> Bool {
  if not reader.has_ahead(words) { return false }
  var rest = copy reader
  while not rest.is_done() {
    if @eat(edit rest) is not none { continue }
    if rest.eat(words) { return true }
    rest.position += 1
  }

  false
}

pub fn Places.was_just_eaten(self, reader: Reader) -> Bool {
  @keys.any(name => reader.has_just_eaten(name))
}

// Eats "in Auckland", or just "Auckland".
pub fn Places.eat_named(self, edit reader: Reader) -> Place? {
  @eat_after(edit reader, ["in"]) else @eat(edit reader)
}

// Eats a place only if one of these words leads up to it.
pub fn Places.eat_after(self, edit reader: Reader, words: [Str]) -> Place? {
  reader.attempt(rest => if rest.eat(words) { @eat(edit rest) } else { none })
}

pub fn unknown_place(reader: Reader) -> Unreadable {
  if reader.is_past_typing() { return reader.expected("a place") }
  unreadable("“{reader.next_as_typed()}” isn’t one of your offices. You can add it at the top.")
}
