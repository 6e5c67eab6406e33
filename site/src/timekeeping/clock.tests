// A clock on UTC+12 that goes forward at 02:00 on day 10, and back at 03:00 on day 20.
const summer = Span { from: 10 * 1440 + 120 - 720, until: 20 * 1440 + 180 - 780 }

const southern = WallClock {
  standard: 720,
  line: 1,
  seasons: [Season { span: summer, offset: 780, line: 2 }],
}

test "one instant falls on different days on each side of the date line" {
  expect WallClock { standard: 780, line: 1 }.local(1200) == LocalTime { day: 1, minute: 540 }
  expect WallClock { standard: -600, line: 1 }.local(1200) == LocalTime { day: 0, minute: 600 }
  expect WallClock { standard: -600, line: 1 }.local(0) == LocalTime { day: -1, minute: 840 }
}

test "going forward skips exactly one hour" {
  expect southern.find(LocalTime { day: 10, minute: 119 }) == :once(summer.from - 1)
  expect southern.find(LocalTime { day: 10, minute: each(120, 179) }) == :skipped
  expect southern.find(LocalTime { day: 10, minute: 180 }) == :once(summer.from)
}

test "going back repeats exactly one hour" {
  end = summer.until
  expect southern.find(LocalTime { day: 20, minute: 119 }) == :once(end - 61)
  expect southern.find(LocalTime { day: 20, minute: 120 }) == :repeated(end - 60, end)
  expect southern.find(LocalTime { day: 20, minute: 179 }) == :repeated(end - 1, end + 59)
  expect southern.find(LocalTime { day: 20, minute: 180 }) == :once(end + 60)
}

test "the days of a change last 23 and 25 hours" {
  expect [9, 10, 20].map(day => southern.spans_showing(day, 0, 1440).map(span => span.minutes()))
    == [[1440], [1380], [1500]]
}

test "part of a skipped hour never shows, and part of a repeated one shows twice" {
  expect southern.spans_showing(10, 130, 140).is_empty()
  expect southern.spans_showing(20, 130, 140).map(span => span.from - summer.until) == [-50, 10]
}

test "a time is skipped or repeated just when a change jumps over it" (minute: u8) {
  time = LocalTime { day: each(10, 20), minute }
  expect (southern.change_over(time) is none) == (southern.find(time) is :once(_))
}
