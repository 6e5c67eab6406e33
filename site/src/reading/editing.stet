// The edits that the page's buttons make to its texts. Lines count from 0 here.
import ./tokens { tokens_of }

pub fn line_at(text: Str, index: Int) -> Text { text.split('\n').list().get(index) else "" }

pub fn through_line(text: Str, index: Size) -> Text {
  lines = text.split('\n').list()
  lines[..min(index + 1, lines.size)].join("\n")
}

pub fn with_lines_added(text: Str, lines: Str) -> Text {
  if text.is_blank() { lines } else { "{text.trim_end()}\n{lines}" }
}

// The note goes at the end of the line, but before a comment or an open parenthesis, which would
// swallow it.
pub fn with_note(text: Str, index: Int, note: Str) -> Text {
  var lines: List<Text> = text.split('\n').list().map(line => "{line}")
  line = copy (lines.get(index) else return text)
  end = tokens_of(line)
      .first_where(
        token => token.kind == :comment or (token.kind == :note and line[token.end - 1] != ')')
      )?.start
    else line.size
  lines[index] = "{line[..end].trim_end()} ({note}) {line[end..]}".trim_end()
  lines.join("\n")
}

expect line_at("a\nb", 1) == "b" and line_at("a", 1) == ""
expect with_lines_added("a\n\n", "b") == "a\nb" and with_lines_added("", "b") == "b"
expect through_line("a\nb\nc", 1) == "a\nb"
expect with_note("a\nb (later) \nc", 1, "earlier") == "a\nb (later) (earlier)\nc"
expect with_note("a # why", 0, "later") == "a (later) # why"
expect with_note("a (ask", 0, "later") == "a (later) (ask"
