// Cuts a line into pieces to color. It goes by single words, so a half-typed line has colors too.
import ./days { eat_date, eat_weekday }
import ./places { Place, Places }
import ./reader { Reader }
import ./statements { is_statement }
import ./times { eat_time, read_offset }
import ./tokens { tokens_of }

pub type Ink = plain | place(Place) | value | remark

pub data Piece { text: Text, ink: Ink }

// Which of the notepad's two texts a line is from.
pub type Section = offices | questions

pub fn pieces_of(line: Str, section: Section, places: Places) -> List<Piece> {
  tokens = tokens_of(line)
  is_question = section == :questions and not is_statement(line)
  var reader = Reader(line), pieces = List<Piece>(), reached = 0
  while not reader.is_done() {
    first = reader.position
    ink = eat_colored(edit reader, places) catch _ { Ink.plain }
    if ink == :plain {
      reader.position = first + 1
      continue
    }

    pieces.push(Piece { text: line[reached..tokens[first].start], ink: :plain })
    typed = reader.typed_since(first)
    if ink == :remark and is_question and places.words_for_note(tokens[first].key) is not none {
      // These parentheses aren't ignored, so their words are colored like any others.
      pieces += [Piece { text: "(", ink: :plain }] + pieces_of(typed[1..], section, places)
    } else {
      pieces.push(Piece { text: typed, ink })
    }

    reached = tokens[reader.position - 1].end
  }

  comment_start = tokens.first_where(token => token.kind == :comment)?.start else line.size
  pieces.push(Piece { text: line[reached..comment_start], ink: :plain })
  pieces.push(Piece { text: line[comment_start..], ink: :remark })
  pieces.filter(piece => not piece.text.is_empty())
}

fn eat_colored(edit reader: Reader, places: Places) -> Ink {
  if places.eat(edit reader) is some(place) { return :place(place) }
  if reader.eat_note() is not none { return :remark }
  if reader.peek() is "utc" | "gmt" {
    _ = read_offset(edit reader)
    return :value
  }

  is_value = eat_time(edit reader) is not none
    or eat_date(edit reader) is not none
    or eat_weekday(edit reader) is not none
  if is_value { :value } else { :plain }
}
