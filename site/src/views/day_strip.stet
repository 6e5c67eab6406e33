// The parts that a strip is drawn from. Each is placed by where its span lies in the window.
import ../answers/wording { change_text, date_text, hours_text }
import ../drawing/strips { DayCell, Zoom, percent_across, strip_of, unending_text }
import ../timekeeping/dates { date_of, weekday_of }
import ../timekeeping/moments { Instant, Span }
import ../timekeeping/office { Office }

pub view DayStrip(office: Office, window: Span, zoom: Zoom) {
  live strip = strip_of(office, window, zoom)

  for cell in @strip.days key cell.span.from { <DayBox cell={cell} window={window} zoom={zoom}/> }
  for span in @strip.open key span.from {
    <Band class="open" span={span} window={window}>
      <span>{unending_text(office.clock, span, window) else hours_text(office.clock, span)}</span>
    </Band>
  }
  for tick in @strip.ticks key tick.at {
    <Pin class="tick" at={tick.at} window={window} label={tick.hour.zero_pad(2)}/>
  }
  for change in @strip.changes key change.at {
    <Pin class="change" at={change.at} window={window} label="Clocks go {change_text(change)}"/>
  }
}

// A date has the same shade on every strip, so that the eye can follow it over the date line.
view DayBox(cell: DayCell, window: Span, zoom: Zoom) {
  weekday = weekday_of(cell.day).title

  <Band
    class="day shade-{cell.day.floor_mod(3)}"
    class.holiday={cell.holiday is not none}
    span={cell.span}
    window={window}
  >
    <span class="day-name">
      {weekday[..3]}
      <span class="weekday-ending">{weekday[3..]}</span>
      if zoom == :week {
        <span class="day-date">" {date_text(cell.day)}"</span>
      } else {
        <span class="day-number">" {date_of(cell.day).day}"</span>
      }
    </span>
    if cell.holiday is some(name) { <span class="holiday-name">{name}</span> }
  </Band>
}

pub view Band(span: Span, window: Span, children: view(), ...div) {
  (left, right) = (percent_across(window, span.from), percent_across(window, span.until))
  <div ... style.left="{left}%" style.width="{right - left}%">children()</div>
}

// A label that's this many percent from an end of the strip slides inward, so it isn't cut off.
const near_edge = 15.0

pub view Pin(at: Instant, window: Span, label: Str = "", ...div) {
  if not window.has(at) { return }
  across = percent_across(window, at)
  overhang = across - across.clamp(near_edge, 100.0 - near_edge)
  <div ... style.left="{across}%">
    <span class="pin-label" style.translate="{-50.0 - 50.0 * overhang / near_edge}%">{label}</span>
  </div>
}
