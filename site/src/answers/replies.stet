// Answers each line of the notepad's questions.
import ../reading/phrases { read_phrase, reword_as_conversion }
import ../reading/places { Places }
import ../reading/reader { Reader, Unreadable, unreadable }
import ../reading/sharing { read_sharing }
import ../reading/statements { read_statement }
import ../rules/moments { Instant }
import ../rules/office { Office }
import ./answer { Answer, Unanswerable, unanswerable }
import ./meetings { answer_sharing }
import ./positions { Choice }
import ./walk { Context, answer_phrase }

pub type Reply = blank | refused(Text) | answered(Answer)

pub fn Reply.answer(self) -> Answer? {
  if self is :answered(found) { found } else { none }
}

// There's one reply for each line, including the empty one after a last line break.
pub fn reply_to_all(text: Str, offices: [Office], now: Instant) -> List<Reply> {
  places = Places(offices)
  var replies = List<Reply>(), context = Context { offices, now }
  for line in text.split('\n') {
    reply = reply_to(line, places, context) catch e {
      match e {
        Unreadable(mistake) => Reply.refused(mistake.message)
        Unanswerable(mistake) => Reply.refused(mistake.message)
      }
    }

    if reply != :blank { context.above = reply.answer() }
    replies.push(reply)
  }

  replies
}

fn reply_to(line: Str, places: Places, context: Context) -> Reply {
  var reader = Reader(line, ignored: [",", "?"])
  choices = reader.take_notes().filter_map(note => Choice.from_name(note.lower_ascii()))
  if reader.is_done() { return :blank }
  if (read_statement(line) catch _ { none }) is not none {
    fail unreadable("This line describes an office, so it belongs at the top.")
  }

  if context.offices.is_empty() { fail unanswerable("Add an office at the top first.") }

  reword_as_conversion(edit reader, places)
  if read_sharing(edit reader, places) is some(sharing) {
    return :answered(answer_sharing(sharing, choices, context))
  }

  :answered(answer_phrase(read_phrase(edit reader, places), choices, context))
}
