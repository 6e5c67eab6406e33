// Reads a line of the questions, as whichever kind it is.
import ./choices { Choice, choice_in }
import ./measure { Measure, read_measure }
import ./opening { Opening, read_opening }
import ./phrase_reader { read_phrase }
import ./phrases { Phrase }
import ./places { Places }
import ./reader { Reader, unreadable }
import ./search { Search, read_search }
import ./search_words { refuse_search_words, take_starts }
import ./statements { is_statement }
import ./time_in { reword_as_conversion }

pub type Question =
  | phrase(phrase: Phrase, choices: List<Choice>)
  | search(search: Search, choices: List<Choice>)
  | measure(measure: Measure, choices: List<Choice>)
  | opening(opening: Opening, choices: List<Choice>)

// This is none for a line that's blank, or only a comment.
pub fn read_question(line: Str, places: Places, is_that_a_day: Bool) -> Question? {
  var reader = Reader(line, ignored: [",", "?"])
  reader.spell_out_notes(note => places.words_for_note(note))
  choices = reader.take_notes().filter_map(choice_in)
  if reader.is_done() { return none }
  if is_statement(line) {
    fail unreadable("This line describes an office, so it belongs at the top.")
  }

  if places.is_empty() { fail unreadable("Add an office at the top first.") }

  reword_as_conversion(edit reader, places)
  starts = take_starts(edit reader)

  // Each of these readers gets its own copy of the line, and gives none if it's another's question.
  if read_search(reader, places, starts) is some(search) { return :search(search, choices) }
  refuse_search_words(reader, places, starts)
  if read_measure(reader, places) is some(measure) { return :measure(measure, choices) }
  if read_opening(reader, places, is_that_a_day) is some(opening) {
    return :opening(opening, choices)
  }

  :phrase(read_phrase(edit reader, places), choices)
}
