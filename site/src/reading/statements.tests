import ./reader { Unreadable }

fn fact_in(line: Str) -> Fact? { read_statement(line)?.fact }

fn hours_in(line: Str) -> List<Text> {
  some(:works(week)) = fact_in(line) else return []
  week.map(hours => "{hours.weekday.name} {hours.opens}-{hours.closes}")
}

expect read_statement(each("", "  ", "# Pacific")) is none

expect read_statement("St. John’s is UTC-3:30 # NST")
  == Statement { place: "St. John’s", fact: :standard(-210) }

test "a season has a start, and usually an end" {
  start = Change { date: DateRule { yearly: :last(:sunday, 9) }, time: 120 }
  end = Change { date: DateRule { yearly: :nth(1, :sunday, 4) }, time: 180 }
  expect fact_in("A is UTC+13 from the last Sun of Sep at 2am to first Sun of Apr 3:00")
    == :season(780, start, end)
  expect fact_in("A is UTC+14 from 30 Dec 2011 0:00") is some(:season(840, _, none))
}

test "a week can wrap round, break for lunch, have a short day or run overnight" {
  expect hours_in("A works Sun-Mon 9am-noon, 13:00-17:00, Fri 9:00 to 10:00")
    == ["sunday 540-720", "monday 540-720", "sunday 780-1020", "monday 780-1020", "friday 540-600"]
  expect hours_in("A works Mon, Wed 22:00-6:00 overnight")
    == ["monday 1320-1800", "wednesday 1320-1800"]
  expect hours_in("A works daily 0:00-24:00").size == 7
}

test "a line can list several closures" {
  some(:closes(closures)) = fact_in(
    "A closes 6 Feb, 2027-02-08, Good Friday, 25 Dec to 2 Jan (Break)"
  ) else panic("those are closures")
  expect closures.map(closure => closure.name) == ["Holiday", "Holiday", "Good Friday", "Break"]
  expect closures[0].first.year is none and closures[3].last.yearly == :fixed(1, 2)
}

test "a half-written or doubtful line is refused" {
  line = each(
    "Apia",
    "is UTC+1",
    "Apia, Samoa is UTC+13",
    "Apia is",
    "Apia is UTC 13",
    "Apia is UTC+14 from 1 Oct",
    "Apia works",
    "Apia works Mon-Fri",
    "Apia works Mon-Fri 9-5",
    "Apia works Mon-Fri 9:00-5:00",
    "Apia works Mon-Fri 9:00-9:00",
    "Apia works Mon-Fri 24:00-6:00 overnight",
    "Apia closes",
  )
  expect read_statement(line) fails Unreadable { .. }
}

fn on_the_dial(minute: Int) -> Text { "{(minute / 60 + 11) % 12 + 1}:{(minute % 60).zero_pad(2)}" }

test "hours that end in “pm” open when they were meant to, or ask which half of the day that is" {
  edges = [0, 59, 60, 61, 300, 540, 718, 719]
  opens = each(0, 720) + each(edges)
  for closes in edges.map(edge => 720 + edge).filter(minute => minute > opens) {
    end = "{on_the_dial(closes)}{if closes % 2 == 0 { "pm" } else { " P.M." }}"
    meant: List<Text> = ["monday {opens}-{closes}"]
    expect hours_in("A works Mon {on_the_dial(opens)}{if opens < 720 { "am" } else { "pm" }}-{end}")
      == meant
    expect hours_in(
      "A works Mon {opens / 60}:{(opens % 60).zero_pad(2)}-{closes / 60}:{(closes % 60).zero_pad(2)}"
    ) == meant

    // A bare "12:30" is in the afternoon, so the first hour of the day is written "0:30".
    start = if opens < 60 { "0:{opens.zero_pad(2)}" } else { on_the_dial(opens) }
    line = "A works Mon {start}-{end}"
    could_be_either = 60 <= opens % 720 and opens % 720 + 720 < closes
    found = hours_in(line) catch e {
      if e.message.contains("“am” or “pm”") { [] } else { [e.message] }
    }

    expect (line, found) == (line, if could_be_either { [] } else { meant })
  }
}
