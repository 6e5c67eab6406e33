// The lines at the top, which describe the offices.
import widgets/combobox { Combobox }
import ../answers/wording { offset_text }
import ../cities { cities_to_add }
import ../notepad
import ./pad { Pad }

pub view RulesPad() {
  <section class="rules" aria-labelledby="rules-title">
    <header>
      <h2 id="rules-title">"Offices"</h2>
      <p>"Clocks, hours and holidays. The first place is home."</p>
      <AddOffice/>
    </header>
    <Pad
      id="rules"
      label="Office lines"
      placeholder="Apia is UTC+13"
      section={:offices}
      text={notepad.rules}
      on.edit={notepad.set_rules(value)}
    >
      view beside(index) { <LineNumber line={index + 1}/> }
    </Pad>
    <ul class="problems" aria-live="polite">
      for problem in notepad.setup.problems {
        <li><strong>"Line {problem.line} is left out. "</strong>{problem.message}</li>
      }
    </ul>
  </section>
}

view AddOffice() {
  var search = ""

  <div class="add-office">
    <Combobox
      aria-label="Add a city"
      placeholder="Add a city…"
      mode={:auto_highlight}
      text={@search}
      options={cities_to_add(@search, notepad.setup)}
      no_options="There’s no such city to add, but you can type the lines for any place."
      on.input={@search = value}
      on.pick={
        notepad.add_rules(value.lines())
        @search = ""
      }
    >
      view row(city) {
        "{city.title} " <small class="muted">{offset_text(city.standard)}</small>
      }
    </Combobox>
  </div>
}

view LineNumber(line: Int) {
  live is_faulty = notepad.setup.problems.any(problem => problem.line == line)

  <span
    class="line-number"
    class.faulty={@is_faulty}
    class.used={notepad.lines_used.has(line)}
    aria-hidden="true"
  >
    "{line}"
  </span>
}
