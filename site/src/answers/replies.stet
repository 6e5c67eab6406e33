// Answers each line of the notepad's questions.
import ../reading/places { Places, home }
import ../reading/questions { read_question }
import ../timekeeping/moments { Instant }
import ../timekeeping/office { Office }
import ./answer { Answer }
import ./meaning { meaning_of, said }
import ./measures { answer_measure }
import ./openings { answer_opening }
import ./search_meaning { is_answer_to }
import ./searches { answer_search }
import ./walk { Context, answer_phrase }
import ./working_time_meaning { is_length_of, is_status_of }

pub type Reply = blank | refused(Text) | answered(Answer)

pub fn Reply.answer(self) -> Answer? {
  if self is :answered(found) { found } else { none }
}

// There's one reply for each line, including the empty one after a last line break.
pub fn reply_to_all(text: Str, offices: [Office], now: Instant) -> List<Reply> {
  spec typed = text.split('\n').list()
  claim result.size == typed.size
  claim every i in 0..typed.size {
    result[i].fits(typed[i], Context { offices, now, above: answer_above(result[..i]) })
  }

  places = Places(offices)
  var replies = List<Reply>(), context = Context { offices, now }
  for done, line in text.split('\n').list() {
    invariant replies.size == done
      and identical(context, Context { offices, now, above: answer_above(replies) })
    invariant every i in 0..done {
      replies[i].fits(typed[i], Context { offices, now, above: answer_above(replies[..i]) })
    }

    reply = reply_to(line, places, context)
    if reply != :blank { context.above = reply.answer() }
    replies.push(reply)
  }

  replies
}

// "That" passes over blank lines, but not over one that was refused.
spec fn answer_above(replies: [Reply]) -> Answer? {
  match try replies.last() {
    :blank => answer_above(replies[..replies.size - 1])
    :refused(_) => none
    :answered(answer) => answer
  }
}

// Whatever the line is read as, the reply says what that means, be it a flag or a refusal.
spec fn Reply.fits(self, line: Str, context: Context) -> Bool {
  opaque
  question = read_question(line, Places(context.offices), context.is_that_a_day()) catch _ {
    return self is :refused(_)
  }

  match question {
    none => self is :blank
    some(:phrase(phrase, choices)) => self is not :blank
      and meaning_of(phrase, choices, context, home)
        == if self is :answered(answer) { said(answer) } else { :refused }
    some(:search(search, choices)) =>
      self is not :blank and is_answer_to(search, choices, context, @answer())
    some(:measure(measure, choices)) =>
      self is not :blank and is_length_of(measure, choices, context, @answer())
    some(:opening(opening, choices)) =>
      self is not :blank and is_status_of(opening, choices, context, @answer())
  }
}

fn reply_to(line: Str, places: Places, context: Context) -> Reply {
  proved require places == Places(context.offices)
  claim result.fits(line, context)

  question = read_question(line, places, context.is_that_a_day()) catch e {
    return :refused(e.message)
  }

  match question {
    none => Reply.blank
    some(:phrase(phrase, choices)) => :answered(answer_phrase(phrase, choices, context))
    some(:search(search, choices)) => :answered(answer_search(search, choices, context))
    some(:measure(measure, choices)) => :answered(answer_measure(measure, choices, context))
    some(:opening(opening, choices)) => :answered(answer_opening(opening, choices, context))
  } catch e {
    :refused(e.message)
  }
}
