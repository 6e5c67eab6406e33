// The gold bars of the strips in words, as each of the offices reads them.
import ../answers/wording { duration_text, list_text, span_text }
import ../drawing/strips { has_both_ends, unending_text }
import ../reading/places { Place }
import ../timekeeping/moments { Span }
import ../timekeeping/office { Office }
import ./pad { color_of }

pub view SharedList(offices: [Office], compared: [Place], spans: [Span], window: Span) {
  <section class="overlap">
    <h3>"Shared hours on these strips"</h3>
    if compared.size < 2 {
      <p>"An overlap takes two ticked offices that have working hours."</p>
    } else if spans.is_empty() {
      <p>
        "{list_text(compared.map(place => offices[place].name))} aren’t open together on these days."
      </p>
    }
    <ul>
      for span in spans key span.from {
        <li>
          <strong>
            if has_both_ends(span, window) {
              {duration_text(span.minutes())}
            } else {
              "Over a week"
            }
          </strong>
          <div>
            for place in compared {
              clock = offices[place].clock
              <span>
                <small class="ink-place place-{color_of(place)}">"{offices[place].name} "</small>
                {unending_text(clock, span, window) else span_text(clock, span)}
              </span>
            }
          </div>
        </li>
      }
    </ul>
  </section>
}
