// Words that are looked for all through a line, since a phrase would misread them: "on the hour",
// which only a slot can have, and "by", which a search can't.
import ../timekeeping/starts { Starts }
import ./places { Places }
import ./reader { Reader, Unreadable, unreadable }

// `position` is that of the token which followed the words.
pub data WrittenStarts { starts: Starts, position: Size }

// Takes "on the hour" or "on the half hour" out of the line before the rest is read, or else "on
// the half hour after 2pm" would be read as 2:30pm. No line can have two of them.
pub fn take_starts(edit reader: Reader) -> WrittenStarts? {
  line_start = reader.position
  var found: WrittenStarts? = none
  while not reader.is_done() {
    position = reader.position
    if eat_starts(edit reader) is some(starts) {
      if found is not none { fail misplaced_starts() }
      found = WrittenStarts { starts, position }
      reader.drop_since(position)
    } else {
      reader.position += 1
    }
  }

  reader.position = line_start
  found
}

fn eat_starts(edit reader: Reader) -> Starts? {
  if reader.peek() != "on" { return none }
  if reader.eat(["on the hour"]) { return :on_the_hour }
  if reader.eat(["on the half hour", "on the half - hour"]) { :on_the_half_hour } else { none }
}

// This is for a line that wasn't read as a search. That may only be because it begins with its
// deadline, as "by Monday, next shared hour" does, and then it needs the same advice as a search.
pub fn refuse_search_words(reader: Reader, places: Places, starts: WrittenStarts?) {
  if places.has_outside_names(reader, ["shared", "overlap"]) { refuse_deadline(reader, places) }
  if starts is not none { fail misplaced_starts() }
}

// A phrase would pass over "by", and so take a deadline for the only day to look at.
pub fn refuse_deadline(reader: Reader, places: Places) {
  if not places.has_outside_names(reader, ["by"]) { return }
  fail unreadable(
    "A search can’t say “by”: “on” picks a day, and a “next” slot is already the earliest."
  )
}

pub fn misplaced_starts() -> Unreadable {
  unreadable(
    "Only a “next” or “first” shared slot can be “on the hour” or “on the half hour”. Say one of them once, at the end of the line or just before its period."
  )
}
