import ../answers/helpers { pacific, utc }
import ../reading/setup { read_setup }

test "a window centers what fits, and starts with what doesn't" {
  expect window_around(Span { from: 1000, until: 1060 }, :day, 0) == Span { from: 310, until: 1750 }
  expect window_around(Span { from: 1000, until: 9000 }, :day, 5)
    == Span { from: 1005, until: 2445 }
}

expect [0, 150, 999].map(at => percent_across(Span { from: 100, until: 300 }, at))
  == [0.0, 25.0, 100.0]

test "at every point, a strip shows the day and the doors as they are" (
  zoom: Zoom,
  pan: i16,
  point: u16,
) {
  auckland = copy read_setup(pacific).offices[1]
  change = utc(each("2027-04-03T14:00", "2027-09-25T14:00"))
  window = window_around(Span { from: change, until: change }, zoom, Int(pan) / 2)
  strip = strip_of(auckland, window, zoom)
  at = window.from + Int(point) % window.minutes()
  expect strip.days.filter(cell => cell.span.has(at)).map(cell => cell.day)
    == [auckland.clock.local(at).day]
  expect strip.open.any(span => span.has(at)) == auckland.is_open(at)
  expect strip.ticks.all(tick => auckland.clock.local(tick.at).minute == tick.hour * 60)
}
