// How an answer was worked out, and which of the top lines that took.
import ../answers/answer { Answer }
import ../notepad
import ../reading/editing { line_at, through_line }
import ./pad { ColoredLine }

pub view Reasons(answer: Answer) {
  <section class="working">
    <h3>"How it was worked out"</h3>
    <ol>
      for index, reason in answer.reasons key index {
        <li>
          <span>{reason.text}</span>
          for line in reason.lines { <LineButton line={line}/> }
        </li>
      }
    </ol>
  </section>
  <section class="used-lines">
    <h3>"Lines it used"</h3>
    <ul>
      for line in answer.lines_used() {
        <li>
          <LineButton line={line}/>
          <ColoredLine line={line_at(notepad.rules, line - 1)} section={:offices}/>
        </li>
      }
    </ul>
  </section>
}

fn edit_line(line: Int) {
  Window.focus("rules")
  Window.place_caret("rules", through_line(notepad.rules, line - 1))
}

pub view LineButton(line: Int) {
  <button
    type="button"
    class="plain line-button"
    aria-label="Edit line {line}"
    on.click={edit_line(line)}
  >
    "{line}"
  </button>
}
