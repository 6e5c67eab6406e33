// Reads the ways to ask for the time in a place, such as "what time is it in Honolulu".
import ./fillers { fillers }
import ./places { Place, Places }
import ./reader { Reader }

// A token's key has no apostrophe, so "when its" matches "when it's", and "whats" matches "what's".
pub const when_it_is: [Str] = ["when it is", "when its"]

const what_time_is_it_in: [Str] = [
  "what time is it in",
  "whats the time in",
  "what is the time in",
  "what time in",
]

// Turns "on Monday what's the time in Honolulu at 9am" into "on Monday at 9am to Honolulu", and
// leaves the reader at the start of the line.
pub fn reword_as_conversion(edit reader: Reader, places: Places) {
  while not reader.is_done() {
    // What's left is a line like any other, so it may ask the question again.
    was_moved = move_to_end(edit reader, places, what_time_is_it_in)
    reader.position = if was_moved { 0 } else { reader.position + 1 }
  }

  // These only count at the start, since "the closing time in Honolulu" isn't a conversion.
  reader.position = 0
  _ = move_to_end(edit reader, places, ["time in", "the time in"])
}

// If one of the wordings and a place come next, they give way to "to" that place at the line's end.
// A line with no other words has nothing to convert, and is left as it is.
fn move_to_end(edit reader: Reader, places: Places, wordings: [Str]) -> Bool {
  start = reader.position
  name_start = reader.attempt(rest => {
    if not rest.eat(wordings) { return none }
    after_wording = rest.position
    if places.eat(edit rest) is none or (start == 0 and rest.is_done()) { return none }
    after_wording
  }) else return false

  reader.imply_at_end("to", name_start)
  reader.drop_since(start)
  true
}

// After "when it is", the question can be in other words, such as "what is Honolulu time". This
// gives its place.
pub fn eat_closing_question(edit reader: Reader, places: Places) -> Place? {
  if reader.peek() is not "what" | "whats" or not reader.has_eaten(when_it_is) { return none }
  while reader.eat(fillers) {
    if places.eat_named(edit reader) is some(asked) { return asked }
  }

  none
}
