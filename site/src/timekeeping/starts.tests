import ./clock { Season }

fn first_start(starts: Starts, clock: WallClock, from: Instant) -> Instant {
  starts.trim(clock, Span { from, until: from + 1440 }).from
}

const kathmandu = WallClock { standard: 345, line: 1 }

test "a start that's on the mark is kept, and any other waits for the clock's next one" {
  expect Starts.all.map(starts => first_start(starts, kathmandu, 15)) == [15, 15, 15]
  expect Starts.all.map(starts => first_start(starts, kathmandu, 16)) == [16, 45, 75]
  expect Starts.all.map(starts => first_start(starts, kathmandu, -400)) == [-400, -375, -345]
}

test "nothing is left of a span with no mark in it" {
  expect Starts.on_the_hour.trim(kathmandu, Span { from: 16, until: each(16, 74, 75) }).minutes()
    == 0
}

test "a clock change of half an hour moves the hour's marks" {
  // The clock goes forward from 02:00 to 02:30, and back from 10:00 to 09:30.
  season = Season { span: Span { from: 120, until: 570 }, offset: 30, line: 2 }
  clock = WallClock { standard: 0, line: 1, seasons: [season] }
  expect [61, 511].map(from => first_start(:on_the_hour, clock, from)) == [150, 600]
  expect [91, 541].map(from => first_start(:on_the_half_hour, clock, from)) == [120, 570]
}
