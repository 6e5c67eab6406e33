// The notepad's state. Only its two texts are saved, and everything else is worked out from them.
import json { Json }
import storage
import ./answers/replies { Reply, reply_to_all }
import ./reading/choices { Choice }
import ./reading/editing { line_at, with_lines_added, with_note }
import ./reading/places { Places }
import ./reading/setup { read_setup }
import ./sample { sample_questions, sample_rules }
import ./timekeeping/moments { Instant }

// The rules are the office lines at the top of the page. They're saved under that name.
data Notes { rules: Text, questions: Text }
Notes is Json

const sample_notes = Notes { rules: sample_rules, questions: sample_questions }
const ms_per_minute = 60_000

live notes = storage.slot("notes", sample_notes)
pub live rules = @notes.value.rules
pub live questions = @notes.value.questions

pub var now = this_minute()

pub live setup = read_setup(@rules)
pub live places = Places(@setup.offices)
pub live replies = reply_to_all(@questions, @setup.offices, @now)

// The question that's shown in full, counting from 0. An edit may leave this past the last line.
pub var chosen = 0
pub live chosen_question = line_at(@questions, @chosen)
pub live chosen_reply = @replies.get(@chosen) else Reply.blank
pub live lines_used: List<Int> = @chosen_reply.answer()?.lines_used() else []

pub fn choose(index: Int) { @chosen = index }

// Writes into the chosen question which of a repeated time's two instants it means.
pub fn settle(choice: Choice) { set_questions(with_note(@questions, @chosen, choice.name)) }

pub fn add_question(line: Str) {
  text = with_lines_added(@questions, line)
  set_questions("{text}\n")
  @chosen = text.count("\n")
}

pub fn add_blank_question() {
  text = with_lines_added(@questions, "")
  set_questions(text)
  @chosen = text.count("\n")
}

pub fn restore_sample() {
  @notes.set(sample_notes)
  @chosen = 0
}

pub fn add_rules(lines: Str) { set_rules(with_lines_added(@rules, lines)) }

pub fn set_rules(text: Str) { @notes.change(it => it.rules = text) }

pub fn set_questions(text: Str) { @notes.change(it => it.questions = text) }

fn this_minute() -> Instant { Clock.now().ms().floor_div(ms_per_minute) }

// The clock is read every few seconds, so that the page soon catches up after a laptop has slept.
task keep_time {
  loop {
    await sleep(5s)
    @now = this_minute()
  }
}
