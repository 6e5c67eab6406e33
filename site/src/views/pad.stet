// A text to edit, with something beside each line. A textarea with clear text lies over a colored
// copy that wraps in the same way, so typing, pasting and undo are all the browser's own.
import browser
import ../notepad
import ../reading/coloring { Section, pieces_of }
import ../reading/places { Place }

// style.css has this many colors for places.
const place_colors = 6

pub fn color_of(place: Place) -> Int { place % place_colors }

fn caret_line(field: HTMLTextAreaElement) -> Int {
  String.slice(field.value, 0, field.selection_start).count("\n")
}

// `on.visit` is given the index of the line that the caret has gone to.
pub view Pad(
  id: HtmlName,
  label: Str,
  placeholder: Str = "",
  section: Section,
  text: Str,
  on.edit: Text,
  on.visit: Int,
  beside: view(Int),
) {
  // A click's event doesn't say where the caret went, so the field itself is asked.
  fn follow_caret(field: HTMLTextAreaElement) {
    field.on_click(_ => on.visit(caret_line(field)))
    field.on_keyup(_ => on.visit(caret_line(field)))
  }

  <div class="pad">
    <textarea
      id={id}
      aria-label={label}
      placeholder={placeholder}
      spellcheck="false"
      autocapitalize="off"
      autocomplete="off"
      value={text}
      on.input={
        on.edit(value)
        if event.selection is some((caret, _)) { on.visit(value.first_bytes(caret).count("\n")) }
      }
      on.mount={follow_caret(element)}
    ></textarea>
    for index, line in text.split('\n').list() key index {
      <div class="pad-line">
        <ColoredLine line={line} section={section} aria-hidden="true"/>
        beside(index)
      </div>
    }
  </div>
}

pub view ColoredLine(line: Str, section: Section, ...span) {
  <span class="ink" ...>
    for index, piece in pieces_of(line, section, notepad.places) key index {
      match piece.ink {
        :plain => "{piece.text}"
        :place(place) => <span class="ink-place place-{color_of(place)}">{piece.text}</span>
        :value => <span class="ink-value">{piece.text}</span>
        :remark => <span class="ink-remark">{piece.text}</span>
      }
    }
  </span>
}
