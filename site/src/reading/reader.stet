// A cursor over a line's tokens. Each `eat` moves past what it finds, and otherwise stays put.
import text_search
import ./tokens { Token, tokens_of }

// Why a line can't be read, in a sentence for the person who typed it.
pub data Unreadable { message: Text }

pub fn unreadable(message: Str) -> Unreadable { Unreadable { message } }

pub type Reader { line: Text, tokens: List<Token>, pub position: Size = 0 }

// Comments are left out, and so is any token whose key is in `ignored`.
pub fn Reader.new(line: Str, ignored: [Str] = []) -> Reader {
  tokens = tokens_of(line).filter(token => token.kind != :comment and not ignored.has(token.key))
  Reader { line, tokens }
}

pub fn Reader.is_done(self) -> Bool { @position >= @tokens.size }

// Whether all that was typed has been eaten, though implied words may be left.
pub fn Reader.is_past_typing(self) -> Bool { @next_as_typed().is_empty() }

// The key of a token that's still to come. It's empty for a note, and past the end of the line.
pub fn Reader.peek(self, ahead: Size = 0) -> Text {
  token = @tokens.get(@position + ahead) else return ""
  if token.kind == :note { "" } else { token.key }
}

// Eats the first of the choices that's there. A choice can have several words.
pub fn Reader.eat(edit self, choices: [Str]) -> ignorable Bool {
  for choice in choices {
    words = choice.words().list()
    if @is_at(words) {
      @position += words.size
      return true
    }
  }

  false
}

fn Reader.is_at(self, words: [Str]) -> Bool {
  for ahead, word in words {
    if @peek(ahead: ahead) != word { return false }
  }

  not words.is_empty()
}

// Whether one of the choices is anywhere in the rest of the line.
pub fn Reader.has_ahead(self, choices: [Str]) -> Bool { has_any(@tokens[@position..], choices) }

pub fn Reader.has_eaten(self, choices: [Str]) -> Bool { has_any(@tokens[..@position], choices) }

fn has_any(tokens: [Token], choices: [Str]) -> Bool {
  keys = " {tokens.map(token => token.key).join(" ")} "
  choices.any(choice => keys.contains(" {choice} "))
}

pub fn Reader.has_just_eaten(self, choice: Str) -> Bool {
  count = choice.words().list().size
  0 < count <= @position
    and @tokens[@position - count..@position].map(token => token.key).join(" ") == choice
}

// Whether a comma was typed just after the last token eaten, even if commas are ignored.
pub fn Reader.is_at_comma(self) -> Bool {
  @position > 0 and @line[@tokens[@position - 1].end..].trim_start().starts_with(",")
}

// Digits from other keyboards make a word, whose key can gain a sign or lose a point. So this goes
// by what was typed.
pub fn Reader.peek_number(self) -> Int? { text_search.fold(@next_as_typed()).parse_digits(10) }

pub fn Reader.eat_number(edit self) -> Int? {
  claim if result is some(number) { number >= 0 }

  number = try @peek_number()
  @position += 1
  number
}

pub fn Reader.eat_note(edit self) -> Text? {
  token = try @tokens.get(@position)
  if token.kind != :note { return none }
  @position += 1
  token.key
}

// Puts words in the place of each note that `words_for` has some for.
pub fn Reader.spell_out_notes(edit self, words_for: fn(Str) -> Text?) {
  @tokens = @tokens.flat_map(token => {
    words = if token.kind == :note { words_for(token.key) } else { none }
    if words is some(text) {
      text.words().list().map(word => Token { ..token, kind: :word, key: word })
    } else {
      [token]
    }
  })
}

// Removes the notes, wherever in the line they stand.
pub fn Reader.take_notes(edit self) -> List<Text> {
  notes = @tokens.filter(token => token.kind == :note).map(token => token.key)
  @tokens.retain(token => token.kind != :note)
  notes
}

// Goes on as if the line ended with `word`, and then the tokens eaten since `start`.
pub fn Reader.imply_at_end(edit self, word: Str, start: Size) {
  end = @line.size
  repeated = @tokens[start..@position].map(token => Token { ..token, start: end, end })
  @tokens.push(Token { kind: :word, key: word, start: end, end })
  @tokens += repeated
}

// Goes on as if the tokens eaten since `start` had never been typed.
pub fn Reader.drop_since(edit self, start: Size) {
  @tokens.remove_range(start, @position)
  @position = start
}

// Runs `read_part`, and goes back to where it began if that finds nothing.
pub fn Reader.attempt<T>(edit self, read_part: fn(edit Reader) -> T? fails Unreadable) -> T? {
  start = @position
  found = read_part(edit self)
  if found is none { @position = start }
  found
}

// What was typed, from the token at `start` up to the last one eaten.
pub fn Reader.typed_since(self, start: Size) -> Text {
  if start >= @position { return "" }
  @line[@tokens[start].start..@tokens[@position - 1].end]
}

// The notes that were typed before the next token, even if they've been taken out.
pub fn Reader.notes_passed(self) -> List<Text> {
  passed = @line[..@tokens.get(@position)?.start else @line.size]
  tokens_of(passed).filter(token => token.kind == :note).map(token => token.key)
}

pub fn Reader.next_as_typed(self) -> Text {
  token = @tokens.get(@position) else return ""
  @line[token.start..token.end]
}

pub fn Reader.expected(self, what: Str) -> Unreadable {
  if @is_past_typing() { return unreadable("The line ends where it needs {what}.") }
  unreadable("Expected {what}, but found “{@next_as_typed()}”.")
}

pub fn Reader.finish(self) {
  if not @is_done() { fail @expected("the end of the line") }
}
