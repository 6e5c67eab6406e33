// The chosen line's answer in full.
import icons { Icon }
import widgets/toasts
import ../answers/answer { Answer }
import ../answers/readings { text_to_copy }
import ../answers/summary { summary_of }
import ../answers/wording {
  change_text, days_text, long_day_text, long_moment_text, offset_text, time_text,
}
import ../answers/years { place_in_heading }
import ../notepad
import ../reading/choices { Choice }
import ../reading/places { home }
import ../timekeeping/moments { Instant }
import ../timekeeping/office { Office }
import ./chart { Chart }
import ./pad { color_of }
import ./reasons { Reasons }

pub view AnswerPanel() {
  // While a line has no answer, the strips show the present.
  live drawn = notepad.chosen_reply.answer()
    else Answer { outcome: :moment(notepad.now), place: home, involved: [], reasons: [] }

  <section id="answer" class="dark panel" aria-label="The chosen answer" tabindex="-1">
    <button type="button" class="small ghost back" on.click={Window.scroll_to("questions-title")}>
      <Icon name={icons.arrow_up}/>"Back to the questions"
    </button>
    match notepad.chosen_reply {
      :blank => <hgroup>
        <p class="asked">"Type a question, or click an answer."</p>
        <h2>"Right now"</h2>
      </hgroup>
      :refused(message) => <hgroup>
        <p class="asked">{notepad.chosen_question}</p>
        <h2>"No answer yet"</h2>
        <p class="verdict">{message}</p>
        <p>"Meanwhile, the strips show the present."</p>
      </hgroup>
      :answered(answer) => <Headline answer={answer}/>
    }
    if not notepad.setup.problems.is_empty() {
      <p class="alert warning caution">
        "This may be wrong, since it leaves out {notepad.setup.problems.size.with_noun("faulty line", "faulty lines")} at the top."
      </p>
    }
    if not notepad.setup.offices.is_empty() {
      <Chart key={notepad.chosen_question} answer={@drawn} offices={notepad.setup.offices}/>
    }
    if notepad.chosen_reply is :answered(answer) { <Reasons answer={answer}/> }
  </section>
}

action copy_answer(answer: Answer) {
  skip if running

  if await Clipboard.write(text_to_copy(answer, notepad.setup.offices, notepad.now)) {
    toasts.show("Copied, with a line for each office.", kind: :success)
  } else {
    toasts.show("This browser wouldn’t copy it.", kind: :error)
  }
}

view Headline(answer: Answer) {
  office = notepad.setup.offices.get(answer.place) else return

  <hgroup>
    <p class="asked">{notepad.chosen_question}</p>
    <h2 class.flag={answer.is_flagged()}>
      if answer.is_flagged() { <Icon name={icons.flag}/> }
      "{summary_of(answer.outcome, office.clock).text()} "
      if place_in_heading(answer.outcome, office, notepad.now) is some(place) {
        <small class="ink-place place-{color_of(answer.place)}">"in {place}"</small>
      }
    </h2>
    match answer.outcome {
      :skipped(time, change) => <p class="verdict">
        "Clocks go {change_text(change)}, so {long_day_text(time.day)} has no {time_text(time.minute)}. Choose another time."
      </p>
      :repeated(time, change, _, _) => <p class="verdict">
        "Clocks go {change_text(change)}, so {long_day_text(time.day)} has two of them. Which do you mean?"
      </p>
      :shared(_, window) => <p class="verdict">
        "This covers {days_text(office.clock, window)} in {office.name}."
      </p>
      :length(_, span) => <p class="verdict">
        "From {long_moment_text(office.clock, span.from)} to {long_moment_text(office.clock, span.until)}."
      </p>
      else => {}
    }
  </hgroup>
  <button type="button" class="small ghost copy" on.click={copy_answer(answer)}>
    <Icon name={icons.clipboard}/>"Copy"
  </button>
  if answer.outcome is :repeated(_, _, earlier, later) {
    <div class="row choices">
      <ChoiceButton choice={:earlier} office={office} instant={earlier}/>
      <ChoiceButton choice={:later} office={office} instant={later}/>
    </div>
  }
}

view ChoiceButton(choice: Choice, office: Office, instant: Instant) {
  <button type="button" class="small" on.click={notepad.settle(choice)}>
    "The {choice.name}, at {offset_text(office.clock.offset_at(instant))}"
  </button>
}
