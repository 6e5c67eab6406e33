// The questions, each with its answer beside it.
import icons { Icon }
import ../answers/answer { Answer }
import ../answers/replies { Reply }
import ../answers/summary { summary_of }
import ../answers/years { place_beside_line }
import ../notepad
import ./pad { Pad, color_of }

fn begin_question() {
  notepad.add_blank_question()
  Window.focus("questions")
  Window.place_caret("questions", notepad.questions)
  Window.scroll_into_view("questions-end")
}

pub view QuestionsPad() {
  <section class="questions" aria-labelledby="questions-title">
    <header>
      <h2 id="questions-title">"Questions"</h2>
      <p>"One to a line. Click an answer to see what it used."</p>
      <button type="button" class="small primary" on.click={begin_question()}>
        "New question"
      </button>
    </header>
    <Pad
      id="questions"
      label="Question lines"
      section={:questions}
      text={notepad.questions}
      on.edit={notepad.set_questions(value)}
      on.visit={notepad.choose(value)}
    >
      view beside(index) {
        <ReplyButton index={index} reply={notepad.replies.get(index) else :blank}/>
      }
    </Pad>
    <div id="questions-end"></div>
  </section>
}

// This is where style.css puts the answer under the paper.
const one_column = "(width < 62rem)"

fn show_answer(index: Int) {
  notepad.choose(index)
  if Window.matches_media(one_column) {
    Window.scroll_to("answer")
  } else {
    Window.scroll("answer", 0, 0)
  }
}

view ReplyButton(index: Int, reply: Reply) {
  if reply == :blank { return }
  <button
    type="button"
    class="plain reply"
    aria-current={index == notepad.chosen}
    on.click={show_answer(index)}
  >
    match reply {
      :blank => {}
      :refused(message) => <small class="refusal">{message}</small>
      :answered(answer) => <ShortAnswer answer={answer}/>
    }
  </button>
}

view ShortAnswer(answer: Answer) {
  office = notepad.setup.offices.get(answer.place) else return
  summary = summary_of(answer.outcome, office.clock)
  (first_row, second_row) = summary.rows()

  <strong class.flag={answer.is_flagged()} class.two-rows={summary is :until(_, _, _)}>
    <span>
      if answer.is_flagged() { <Icon name={icons.flag}/> }
      {first_row}
    </span>
    if second_row is some(words) { <span>{words}</span> }
  </strong>
  <small class="ink-place place-{color_of(answer.place)}">
    {place_beside_line(answer.outcome, office, notepad.now)}
  </small>
}
