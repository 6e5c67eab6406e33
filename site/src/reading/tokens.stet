// Splits a line into its words, numbers and signs.
import text_search

// A note is whatever stands in parentheses, and a comment runs from # to the end of the line.
pub type Kind = word | number | sign | note | comment

// `key` is what a token is compared by, and ignores case and accents. A note's is its text as it
// was typed. `start` and `end` count the line's bytes.
pub data Token { kind: Kind, key: Text, start: Size, end: Size }

pub fn tokens_of(line: Str) -> List<Token> {
  var tokens = List<Token>(), start: Size = 0
  while char_at(line, start) is some((first, after_first)) {
    if is_space(first) {
      start = after_first
      continue
    }

    kind = kind_begun_by(first)
    end = match kind {
      :word => end_of_run(line, start, c => c == '.' or is_letter(c))
      :number => end_of_run(line, start, c => c.is_digit())
      :sign => after_first
      :note => min(end_of_run(line, start, c => c != ')') + 1, line.size)
      :comment => line.size
    }

    tokens.push(Token { kind, key: key_of(kind, line[start..end]), start, end })
    start = end
  }

  tokens
}

// What a place's name is compared by, so that "sao  paulo" is "São Paulo".
pub fn place_key(name: Str) -> Text { tokens_of(name).map(token => token.key).join(" ") }

fn kind_begun_by(first: Char) -> Kind {
  match first {
    '#' => :comment
    '(' => :note
    '0'..='9' => :number
    else => if is_letter(first) { :word } else { :sign }
  }
}

fn key_of(kind: Kind, text: Str) -> Text {
  match kind {
    :word =>
      text_search.fold(text.replace(".", "").replace("’", "").replace("ʻ", "").replace("'", ""))
    :note => text.trim_prefix("(").trim_suffix(")").trim()
    :sign if text is "–" | "—" | "−" => "-"
    else => text
  }
}

// Times that are pasted from a calendar often have no-break spaces in them.
fn is_space(c: Char) -> Bool { c.is_space() or c is '\u{a0}' | '\u{2009}' | '\u{202f}' }

fn is_letter(c: Char) -> Bool {
  if c is '–' | '—' | '−' or is_space(c) { return false }
  c is 'a'..='z' | 'A'..='Z' | '\'' or c > '\u{7f}'
}

// The character at a position, and where the next one starts.
fn char_at(line: Str, position: Size) -> (Char, Size)? {
  var rest = line[position..]
  found = try rest.next_char()
  (found, line.size - rest.size)
}

fn end_of_run(line: Str, start: Size, belongs: fn(Char) -> Bool) -> Size {
  var end = start
  while char_at(line, end) is some((found, after)) and belongs(found) { end = after }
  end
}

test "words lose their case, accents and dots, and every dash is the same" {
  expect tokens_of("São  Paulo 9A.M.–5\u{202f}pm ( King’s Day ) # hi").map(token => token.key)
    == ["sao", "paulo", "9", "am", "-", "5", "pm", "King’s Day", "# hi"]
}

test "tokens are in order, and never cut a character in two" (line: Text) {
  var reached = 0
  for token in tokens_of(line) {
    expect reached <= token.start < token.end and line.slice(token.start, token.end) is not none
    reached = token.end
  }
}
