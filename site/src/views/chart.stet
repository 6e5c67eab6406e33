// An answer on parallel day strips, with the hours that the offices share.
import ../answers/answer { Answer }
import ../answers/wording { duration_text, list_text, offset_text, span_text, time_text }
import ../drawing/marks { day_gap, marks_of, reading_in, usual_zoom, usually_compared }
import ../drawing/strips { Zoom, open_spans, window_around }
import ../notepad
import ../reading/places { Place }
import ../rules/moments { Span }
import ../rules/office { Office }
import ./day_strip { Band, DayStrip, Pin }
import ./pad { color_of }

pub view Chart(answer: Answer, offices: [Office]) {
  live zoom = usual_zoom(answer)
  live window = window_around(answer.outcome.extent(), @zoom, 0)
  live compared = usually_compared(answer, offices)
  live shared: List<Span> = if @compared.size < 2 {
    []
  } else {
    open_spans(@compared.map(place => offices[place]), @window)
  }

  <section class="chart" aria-label="Day strips">
    for place, office in offices key place {
      <div class="office place-{color_of(place)}">
        <header>
          <strong class="ink-place">{office.name}</strong>
          <Reading answer={answer} offices={offices} place={place}/>
        </header>
        <div class="strip" aria-hidden="true">
          <DayStrip office={office} window={@window} zoom={@zoom}/>
          if @compared.has(place) {
            for span in @shared key span.from {
              <Band class="shared" span={span} window={@window}/>
            }
          }
          <Pin class="now" at={notepad.now} window={@window}/>
          <Marks answer={answer} window={@window}/>
        </div>
      </div>
    }
    <footer><Legend/></footer>
  </section>
  <SharedList offices={offices} compared={@compared} spans={@shared}/>
}

view Reading(answer: Answer, offices: [Office], place: Place) {
  office = offices.get(place) else return

  <small class="offset">{offset_text(office.clock.offset_at(answer.outcome.extent().from))}</small>
  if day_gap(offices, place, answer) is some(gap) { <small class="day-gap">{gap}</small> }
  <span class="reading">{reading_in(office, place, answer)}</span>
}

view Marks(answer: Answer, window: Span) {
  for span in marks_of(answer.outcome) key span.from {
    if span.minutes() == 0 {
      <Pin class="mark point" class.doubtful={answer.is_flagged()} at={span.from} window={window}/>
    } else if span.overlaps(window) {
      <Band class="mark" span={span} window={window}/>
    }
  }
}

view Legend() {
  <ul class="legend" aria-hidden="true">
    <li class="key-mark">"Answer"</li>
    <li class="key-open">"Open"</li>
    <li class="key-shared">"Shared"</li>
    <li class="key-now">"Now"</li>
  </ul>
}

view SharedList(offices: [Office], compared: [Place], spans: [Span]) {
  <section class="overlap">
    <h3>"Shared hours on these strips"</h3>
    if compared.size < 2 {
      <p>"An overlap takes two ticked offices that have working hours."</p>
    } else if spans.is_empty() {
      <p>
        "{list_text(compared.map(place => offices[place].name))} aren’t open together on these days."
      </p>
    }
    <ul>
      for span in spans key span.from {
        <li>
          <strong>{duration_text(span.minutes())}</strong>
          <div>
            for place in compared {
              <span>
                <small class="ink-place place-{color_of(place)}">"{offices[place].name} "</small>
                {span_text(offices[place].clock, span)}
              </span>
            }
          </div>
        </li>
      }
    </ul>
  </section>
}
