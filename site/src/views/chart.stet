// An answer on parallel day strips, with the hours that the offices share.
import icons { Icon }
import ../answers/answer { Answer }
import ../answers/readings { day_gap, reading_in }
import ../answers/wording { moment_text, offset_text }
import ../drawing/marks {
  all_marks, counted_in, marks_of, subject_of, usual_zoom, usually_compared,
}
import ../drawing/strips { Zoom, instant_across, open_spans, window_around }
import ../notepad
import ../reading/places { Place, places_with_hours }
import ../timekeeping/moments { Span, minute_at }
import ../timekeeping/office { Office }
import ./day_strip { Band, DayStrip, Pin }
import ./pad { color_of }
import ./reasons { LineButton }
import ./shared_list { SharedList }

pub view Chart(answer: Answer, offices: [Office]) {
  var chosen_zoom: Zoom? = none
  var pan = 0

  // The boxes that the person has changed go by name, since an edit can reorder the offices.
  var ticked = Map<Text, Bool>()

  // How far across the strips the pointer is, from 0 to 1.
  var pointer: F64? = none

  live zoom = @chosen_zoom else usual_zoom(answer)
  live window = window_around(subject_of(answer, @zoom), @zoom, @pan)
  live usual = usually_compared(answer, offices)
  live compared = places_with_hours(offices)
    .filter(place => @ticked.get(offices[place].name) else @usual.has(place))
  live shared: List<Span> = if @compared.size < 2 {
    []
  } else {
    open_spans(@compared.map(place => offices[place]), @window)
  }

  live probe = @pointer.map(share => instant_across(@window, share))

  <section class="chart" aria-label="Day strips">
    for place, office in offices key place {
      <div class="office place-{color_of(place)}">
        <header>
          <label class="ink-place">
            <input
              type="checkbox"
              aria-label="Compare {office.name}"
              disabled={not office.has_hours()}
              checked={@compared.has(place)}
              on.change={@ticked[office.name] = checked}
            />
            {office.name}
          </label>
          <OfficeReading answer={answer} offices={offices} place={place}/>
        </header>
        <div
          class="strip"
          aria-hidden="true"
          on.pointermove={@pointer = event.x / event.width}
          on.pointerleave={@pointer = none}
        >
          <DayStrip office={office} window={@window} zoom={@zoom}/>
          if @compared.has(place) {
            for span in @shared key span.from {
              <Band class="shared" span={span} window={@window}/>
            }
          }
          for index, span in counted_in(answer, place, @window) key index {
            <Band class="counted" span={span} window={@window}/>
          }
          <Pin class="now" at={notepad.now} window={@window}/>
          <Marks answer={answer} window={@window}/>
          if @probe is some(at) {
            <Pin class="probe" at={at} window={@window} label={moment_text(office.clock, at)}/>
          }
        </div>
      </div>
    }
    <footer>
      <Legend answer={answer}/>
      <Controls zoom={@zoom} pan={edit @pan} on.zoom={@chosen_zoom = value}/>
    </footer>
  </section>
  <SharedList offices={offices} compared={@compared} spans={@shared} window={@window}/>
}

view Controls(zoom: Zoom, edit pan: Int, on.zoom: Zoom) {
  <div class="row controls">
    <div class="segmented" role="group" aria-label="Move the strips">
      <button type="button" aria-label="Earlier" on.click={@pan -= zoom.step()}>
        <Icon name={icons.chevron_left}/>
      </button>
      <button
        type="button"
        aria-label="Back to the answer"
        disabled={@pan == 0}
        on.click={@pan = 0}
      >
        <Icon name={icons.locate_fixed}/>
      </button>
      <button type="button" aria-label="Later" on.click={@pan += zoom.step()}>
        <Icon name={icons.chevron_right}/>
      </button>
    </div>
    <div class="segmented" role="group" aria-label="Length of the strips">
      for choice in Zoom.all {
        <button type="button" aria-pressed={choice == zoom} on.click={on.zoom(choice)}>
          {choice.title}
        </button>
      }
    </div>
  </div>
}

view OfficeReading(answer: Answer, offices: [Office], place: Place) {
  office = offices.get(place) else return

  start = answer.outcome.start()
  reading = reading_in(office, place, answer)

  <small class="offset">{offset_text(office.clock.offset_at(start))}</small>
  for line in office.clock.lines_during(minute_at(start)) { <LineButton line={line}/> }
  if day_gap(offices, place, answer) is some(gap) { <small class="day-gap">{gap}</small> }
  <span class="reading">
    <Unbroken pieces={reading.main}/>
    if not reading.aside.is_empty() {
      " "
      <small><Unbroken pieces={reading.aside}/></small>
    }
  </span>
}

view Unbroken(pieces: [Text]) {
  for index, piece in pieces key index {
    if index > 0 { " " }
    <span>{piece}</span>
  }
}

view Marks(answer: Answer, window: Span) {
  for span in all_marks(answer) key span.from {
    if span.minutes() == 0 {
      <Pin class="mark point" class.doubtful={answer.is_flagged()} at={span.from} window={window}/>
    } else if span.overlaps(window) {
      <Band class="mark" span={span} window={window}/>
    }
  }
}

view Legend(answer: Answer) {
  <ul class="legend" aria-hidden="true">
    if marks_of(answer.outcome).first() is some(span) {
      <li class="key-mark">
        <span
          class="mark"
          class.point={span.minutes() == 0}
          class.doubtful={answer.is_flagged()}
        ></span>
        if answer.tallies.is_empty() { "Answer" } else { "Start and end" }
      </li>
    }
    if not answer.tallies.is_empty() { <li class="key-counted">"Counted"</li> }
    <li class="key-open">"Open"</li>
    <li class="key-shared">"Shared"</li>
    <li class="key-now">"Now"</li>
  </ul>
}
