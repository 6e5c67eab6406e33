import ../tests/helpers/settings { utc }
import ../timekeeping/dates { Weekday, YearlyDay, date_of, day_of }

fn problem_lines(text: Str) -> List<Int> { read_setup(text).problems.map(problem => problem.line) }

test "a place's lines can come in any order and any case" {
  setup = read_setup("sao paulo works Mon 9:00-17:00\n\nSão Paulo is UTC-3\nApia is UTC+13")
  expect setup.problems.is_empty()
  expect setup.offices.map(office => office.name) == ["São Paulo", "Apia"]
  expect setup.offices[0].clock.line == 3 and setup.offices[0].calendar.shifts[0].line == 1
}

test "a southern summer runs over New Year, and ends by the summer clock" {
  setup = read_setup("A is UTC+12\nA is UTC+13 from last Sun of Sep 2:00 to first Sun of Apr 3:00")
  summer = Span { from: utc("2026-09-26T14:00"), until: utc("2027-04-03T14:00") }
  expect setup.offices[0].clock.seasons.has(Season { span: summer, offset: 780, line: 2 })
}

test "a season holds to both ends of the notepad's years, and a change for good past them" {
  summer = "A is UTC+12\nA is UTC+13 from last Sun of Sep 2:00 to first Sun of Apr 3:00"
  at = each(utc("1970-01-01T00:00"), utc("2099-12-31T23:00"))
  expect read_setup(summer).offices[0].clock.offset_at(at) == 780
  for_good = read_setup("A is UTC-10\nA is UTC-11 from 1 Jan 2030 0:00").offices[0].clock
  expect for_good.offset_at(utc("2100-01-01T11:00")) == -660
}

test "a second season is added beside the first" {
  setup = read_setup(
    "A is UTC\nA is UTC+1 from 1 Mar 1:00 to 1 May 2:00\nA is UTC+2 from 1 Jul 1:00 to 1 Sep 2:00"
  )
  expect [2, 4, 6, 8, 10].map(
    month => setup.offices[0].clock.offset_at(utc("2027-{month.zero_pad(2)}-01T00:00"))
  ) == [0, 60, 0, 120, 0]
}

test "a closure has every day between its ends, for its own office alone" {
  setup =
    read_setup("A is UTC\nB is UTC\nB closes 25 Dec (Christmas)\nB closes 24 Dec to 4 Jan (Break)")
  expect setup.offices[0].calendar.holidays.is_empty()

  // A day that's closed twice keeps its first line.
  holidays = copy setup.offices[1].calendar.holidays
  for year in [1969, 2027, 2099] {
    eve = utc("{year}-12-24T00:00") / 1440
    expect List.filled_by(14, index => holidays.get(eve - 1 + index)?.line else 0)
      == [0, 4, 3, 4, 4, 4, 4, 4, 4, 4, 4, 4, 4, 0]
  }
}

test "a closure with a year on either end happens once" {
  dates = each("31 Dec 2027 to 1 Jan", "31 Dec to 1 Jan 2028")
  holidays = read_setup("A is UTC\nA closes {dates}").offices[0].calendar.holidays
  expect holidays.keys().map(day => "{date_of(day)}") == ["2027-12-31", "2028-01-01"]
}

test "a line that contradicts another, or itself, is reported and left out whole" {
  sound = "A is UTC\nA is UTC+1 from 1 Mar 1:00 to 1 Oct 2:00"
  line = each(
    "A is UTC+2",
    "B closes 1 Jan",
    "A is UTC+2 from 1 Sep 1:00 to 1 Nov 2:00",
    "A is UTC+2 from 1 Nov 1:00",
    "A is UTC+2 from 1 Nov 1:00 to 1 Nov 2:00",
    "A closes 1 May, 2 Jan 2028 to 1 Jan 2028",
    "A closes 20 Feb to 29 Feb",
    "A opens",
  )
  expect problem_lines("{sound}\n{line}") == [3]
  expect read_setup("{sound}\n{line}").offices == read_setup(sound).offices
}

test "a few days' closure that would end before it starts is refused, and doesn't last a year" {
  dates = each(
    "first Mon of Jun to first Fri of Jun",
    "fourth Thu of Nov to fourth Fri of Nov",
    "1 Apr to Easter Monday",
    "20 Feb 2027 to 29 Feb",
    "29 Feb to 2 Mar 2027",
    "26 Dec to 24 Dec",
  )
  expect problem_lines("A is UTC\nA closes {dates}") == [2]
}

// No two days of one month can have a closure between them that runs over New Year.
table End      | words: Str          | month: Int | yearly: YearlyDay {
  third        | "3 Feb"             | 2          | :fixed(2, 3)
  twenty_fifth | "25 Feb"            | 2          | :fixed(2, 25)
  leap_day     | "29 Feb"            | 2          | :fixed(2, 29)
  first_monday | "first Mon of Feb"  | 2          | :nth(1, :monday, 2)
  first_friday | "first Fri of Feb"  | 2          | :nth(1, :friday, 2)
  last_monday  | "last Mon of Feb"   | 2          | :last(:monday, 2)
  ides         | "15 Mar"            | 3          | :fixed(3, 15)
  month_end    | "31 Mar"            | 3          | :fixed(3, 31)
  fourth       | "fourth Thu of Mar" | 3          | :nth(4, :thursday, 3)
  good_friday  | "Good Friday"       | 3          | :easter(-2)
  easter       | "Easter Monday"     | 3          | :easter(1)
}

type Year = Int where 2024 <= it <= 2035

test "a closure has the days between its ends in the same year, or else is refused" (
  one: End,
  other: End,
  year: Year,
) {
  (start, end) = if one.month <= other.month { (one, other) } else { (other, one) }
  (dates, first_year, last_year) = each(
    ("{start.words} to {end.words}", 1969, 2100),
    ("{start.words} {year} to {end.words}", Int(year), Int(year)),
    ("{start.words} to {end.words} {year}", Int(year), Int(year)),
  )

  var days = List<Int>(), is_sound = true
  for each_year in first_year..=last_year {
    first = start.yearly.in_year(each_year) else continue
    last = end.yearly.in_year(each_year) else (first - 1)
    if last < first { is_sound = false }
    for day in first..=last { days.push(day) }
  }

  setup = read_setup("A is UTC\nA closes {dates}")
  found = if setup.problems.is_empty() {
    some(setup.offices[0].calendar.holidays.keys())
  } else {
    none
  }

  expect (dates, found) == (dates, if is_sound and not days.is_empty() { some(days) } else { none })
}

type Hour = Int where 0 <= it < 24
type Length = Int where 1 <= it <= 24
type Extra = Int where 0 <= it <= 2

// A stretch of hours, on a day and the few that follow it.
data Worked { weekday: Weekday, more_days: Extra, opens: Hour, hours: Length }

fn Worked.words(self) -> Text {
  days = "{@weekday.title}-{Weekday.all[(Int(@weekday) + @more_days) % 7].title}"
  closes = @opens + @hours
  "{days} {@opens}:00-{if closes > 24 { "{closes - 24}:00 overnight" } else { "{closes}:00" }}"
}

// These count from the start of Monday.
fn Worked.hours_of_week(self) -> List<Int> {
  var hours = List<Int>()
  for day in Int(@weekday)..=Int(@weekday) + @more_days {
    for hour in @opens..@opens + @hours { hours.push((day * 24 + hour) % 168) }
  }

  hours
}

test "a line of hours is left out just if it shares an hour with one that's in use there" (
  lines: List<(Bool, Worked)>,
) {
  // For each of the two offices, this has the line that each hour of the week is worked by.
  var text = "A is UTC\nB is UTC", taken = Map<(Bool, Int), Int>(), clashes = Map<Int, List<Int>>()
  for index, (is_for_b, worked) in lines {
    text.add("\n{if is_for_b { "B" } else { "A" }} works {worked.words()}")
    hours = worked.hours_of_week().map(hour => (is_for_b, hour))
    earlier = hours.filter_map(hour => taken.get(hour))
    if earlier.is_empty() {
      for hour in hours { taken[hour] = index + 3 }
    } else {
      clashes[index + 3] = earlier
    }
  }

  problems = read_setup(text).problems
  expect (text, problems.map(problem => problem.line)) == (text, clashes.keys())
  for problem in problems {
    expect clashes[problem.line].any(line => problem.message.contains("on line {line}."))
  }
}

test "a line is left out just if it gives an hour twice, and the day that's named has such an hour" (
  stretches: List<(Bool, Worked)>,
) {
  // Each stretch is tried at one end of a line that has all those that fitted before it.
  var kept = List<Text>(), taken = Set<Int>()
  for (goes_first, worked) in stretches {
    tried = if goes_first { [worked.words()] + kept } else { kept + [worked.words()] }
    text = "A is UTC\nA works {tried.join(", ")}"
    setup = read_setup(text)
    days =
      worked.hours_of_week().filter(hour => taken.has(hour)).map(hour => Weekday.all[hour / 24])
    expect (text, setup.offices[0].has_hours()) == (text, days.is_empty())
    if days.is_empty() {
      expect setup.problems.is_empty()
      kept = tried
      for hour in worked.hours_of_week() { taken.add(hour) }
    } else {
      expect days.any(day => setup.problems[0].message.contains("overlap on {day.title}."))
    }
  }
}

test "hours that could start in the morning or the afternoon are left out" {
  hours = each("1:00-5:00pm", "8:00-12:00, 1:00-5:00pm")
  setup = read_setup("Suva is UTC+12\nSuva works Mon-Fri {hours}")
  expect setup.problems == [
    Problem { line: 2, message: "“1:00” could be morning or afternoon here. Add “am” or “pm”." },
  ]
  expect not setup.offices[0].has_hours()
}

test "hours that can only start at one time need no “am” or “pm”" {
  (hours, opens) =
    each(("9:00-5:00pm", 540), ("12:00-5:00pm", 720), ("1:00pm-5:00pm", 780), ("1:00-17:00", 60))
  setup = read_setup("Suva is UTC+12\nSuva works Mon-Fri {hours}")
  expect setup.offices[0].calendar.shifts.map(shift => Int(shift.opens)) == List.filled(5, opens)
}

test "a line whose own hours overlap is left out, and a day on which they do is named" {
  (hours, day) = each(
    ("Mon-Fri 9:00-17:00, Fri 9:00-12:00", "Friday"),
    ("Mon-Fri 9:00-17:00, Sun 22:00-10:00 overnight", "Monday"),
    ("Sun 22:00-10:00 overnight, Mon-Fri 9:00-17:00", "Monday"),
    ("Mon-Fri 9:00-13:00, 12:00-17:00", "Monday"),
    ("Mon-Fri, Wed 9:00-17:00", "Wednesday"),
  )
  setup = read_setup("Suva is UTC+12\nSuva works {hours}")
  expect setup.problems
    == [Problem { line: 2, message: "These hours overlap on {day}. Give {day}’s hours only once." }]
  expect not setup.offices[0].has_hours()
}

test "the first place is home, even if its offset comes below another's" {
  (hours, order) = each(("Mon-Fri", "Apia, Honolulu"), ("Mon-Fri, Wed", "Honolulu, Apia"))
  setup = read_setup("Apia works {hours} 8:00-16:30\nHonolulu is UTC-10\nApia is UTC+13")
  expect setup.offices.map(office => office.name).join(", ") == order
}

type Town = ash | birch | cedar

// Whether each of these is left out depends on the others, except for the last two.
table Saying | words: Str {
  offset     | "is UTC+1"
  season     | "is UTC+2 from 1 Mar 2027 1:00 to 1 Oct 2:00"
  hours      | "works Mon-Fri 9:00-17:00"
  holiday    | "closes 25 Dec 2027"
  twice      | "works Mon-Fri, Wed 9:00-17:00"
  nonsense   | "opens"
}

test "the offices are in the order that the lines in use first name them" (
  said: List<(Town, Saying, Bool)>,
) {
  lines = said.map(((town, saying, is_loud)) => {
    "{if is_loud { town.name.upper_ascii() } else { town.name }} {saying.words}"
  })

  setup = read_setup(lines.join("\n"))
  var named = List<Text>(), in_use = ""
  for index, (town, _, _) in said {
    is_left_out = setup.problems.any(problem => problem.line == index + 1)
    in_use.add(if is_left_out { "\n" } else { "{lines[index]}\n" })
    if not is_left_out and not named.has(town.name) { named.push(town.name) }
  }

  expect (lines, setup.offices.map(office => office.name.lower_ascii())) == (lines, named)
  expect read_setup(in_use).offices == setup.offices
}
