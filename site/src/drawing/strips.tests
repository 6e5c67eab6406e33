import ../answers/wording { day_text }
import ../reading/setup { read_setup }
import ../tests/helpers/settings { pacific, utc }

test "a window centers what fits, and starts with what doesn't" {
  expect window_around(Span { from: 1000, until: 1060 }, :day, 0) == Span { from: 310, until: 1750 }
  expect window_around(Span { from: 1000, until: 9000 }, :day, 5)
    == Span { from: 1005, until: 2445 }
}

expect [0, 150, 999].map(at => percent_across(Span { from: 100, until: 300 }, at))
  == [0.0, 25.0, 100.0]

test "at every point, a strip shows the day and the doors as they are" (
  zoom: Zoom,
  pan: i16,
  point: u16,
) {
  auckland = pacific.offices[1]
  change = utc(each("2027-04-03T14:00", "2027-09-25T14:00"))
  window = window_around(Span { from: change, until: change }, zoom, Int(pan) / 2)
  strip = strip_of(auckland, window, zoom)
  at = window.from + Int(point) % window.minutes()
  expect strip.days.filter(cell => cell.span.has(at)).map(cell => cell.day)
    == [auckland.clock.local(at).day]
  expect strip.open.any(span => span.has(at)) == auckland.is_open(at)
  expect strip.ticks.all(tick => auckland.clock.local(tick.at).minute == tick.hour * 60)
}

test "a strip has no gap even if its clock goes back by more than a day" {
  rules = "Far is UTC+14\nFar is UTC-14 from 10 Jan 2027 1:00"
  change = utc("2027-01-09T11:00")
  window = Span { from: change - 30, until: change + 1410 }
  strip = strip_of(read_setup(rules).offices[0], window, :day)
  expect strip.days.filter(cell => cell.span.has(change)).map(cell => day_text(cell.day))
    == ["Friday 8 Jan"]
}
