// The lines at the top, which describe the offices.
import ../notepad
import ./pad { Pad }

pub view RulesPad() {
  <section class="rules" aria-labelledby="rules-title">
    <header>
      <h2 id="rules-title">"Offices"</h2>
      <p>"Clocks, hours and holidays. The first place is home."</p>
    </header>
    <Pad
      id="rules"
      aria-label="Office lines"
      placeholder="Apia is UTC+13"
      text={notepad.rules}
      on.edit={notepad.set_rules(value)}
    >
      view beside(index) { <LineNumber line={index + 1}/> }
    </Pad>
    <ul class="problems" aria-live="polite">
      for problem in notepad.setup.problems {
        <li><strong>"Line {problem.line} is left out. "</strong>{problem.message}</li>
      }
    </ul>
  </section>
}

view LineNumber(line: Int) {
  live is_faulty = notepad.setup.problems.any(problem => problem.line == line)

  <span
    class="line-number"
    class.faulty={@is_faulty}
    class.used={notepad.lines_used.has(line)}
    aria-hidden="true"
  >
    "{line}"
  </span>
}
