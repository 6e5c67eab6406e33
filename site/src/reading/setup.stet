// Builds the offices from the lines at the top of the notepad.
import ../timekeeping/calendar {
  Calendar, Holiday, Shift, are_shifts_apart, day_given_twice, share_a_minute,
}
import ../timekeeping/clock { Season, WallClock, are_seasons_apart }
import ../timekeeping/dates { DateRule, date_of, last_day }
import ../timekeeping/moments { Day, Offset, Span, minutes_per_day }
import ../timekeeping/office { Office }
import ./reader { unreadable }
import ./statements { Change, Closure, Hours, Statement, read_statement }
import ./tokens { place_key }

// A line that has a problem is left out as a whole.
pub data Problem { key line: Int, message: Text }

// The offices are in the order that the lines in use first name them, and the first is home.
pub data Setup { offices: List<Office> = [], problems: List<Problem> = [] }

const days_per_leap_year = 366

pub fn read_setup(text: Str) -> Setup {
  claim have_one_offset(result.offices)
  claim have_hours_apart(result.offices)

  var setup = Setup {}, numbered = List<(Int, Statement)>()
  for index, line in text.lines() {
    found = read_statement(line) catch e {
      setup.problems.push(Problem { line: index + 1, message: e.message })
      continue
    }

    if found is some(statement) { numbered.push((index + 1, statement)) }
  }

  // A place exists once it has an offset, and its other lines may stand above that one.
  numbered.sort_by(((_, statement)) => statement.fact is not :standard(_))
  var first_lines = Map<Text, Int>()
  for (line, statement) in numbered {
    setup.apply(statement, line) catch e {
      setup.problems.push(Problem { line, message: e.message })
      continue
    }

    edit first = first_lines.get_or_insert(place_key(statement.place), line)
    first = min(first, line)
  }

  setup.offices.sort_by(office => first_lines[place_key(office.name)])
  setup.problems.sort_by(problem => problem.line)
  setup
}

spec fn have_one_offset(offices: [Office]) -> Bool {
  every office in offices { are_seasons_apart(office.clock.seasons) }
}

spec fn have_hours_apart(offices: [Office]) -> Bool {
  every office in offices { are_shifts_apart(office.calendar.shifts) }
}

pub fn Setup.find(self, place: Str) -> Size? {
  wanted = place_key(place)
  @offices.find_where(office => place_key(office.name) == wanted)
}

fn Setup.apply(edit self, statement: Statement, line: Int) {
  claim if have_one_offset(old @offices) { have_one_offset(@offices) }
  claim if have_hours_apart(old @offices) { have_hours_apart(@offices) }

  // A line only changes the office that it names, and one that has a problem changes nothing.
  claim if fails { identical(self, old self) }
  claim every place, before in old @offices {
    place < @offices.size
      and (place == (old self).find(statement.place) or identical(@offices[place], before))
  }

  name = statement.place
  index = @find(name) else {
    :standard(standard) = statement.fact
      else fail unreadable("{name} has no clock yet. Add a line such as “{name} is UTC+12”.")
    @offices.push(Office { name, clock: WallClock { standard, line } })
    return
  }

  edit office = @offices[index]
  match statement.fact {
    :standard(_) => fail unreadable(
      "Line {office.clock.line} already gives {office.name} an offset. A change needs “from” and a date."
    )
    :season(offset, start, end) => add_seasons(edit office.clock, offset, start, end, line)
    :works(week) => add_shifts(edit office.calendar, shifts_of(week, line))
    :closes(closures) => for (day, holiday) in holidays_of(closures, line) {
      if not office.calendar.holidays.has(day) { office.calendar.holidays[day] = holiday }
    }
  }
}

fn shifts_of(week: [Hours], line: Int) -> List<Shift> {
  claim every shift in result { shift.line == line }

  week.map(hours => Shift {
    weekday: hours.weekday,
    opens: hours.opens,
    closes: hours.closes,
    line,
  })
}

fn add_shifts(edit calendar: Calendar, added: [Shift]) {
  spec overlaps_a_line = any shift in added {
    any earlier in old calendar.shifts { share_a_minute(earlier, shift) }
  }

  claim fails == (overlaps_a_line or not are_shifts_apart(added))

  claim if fails { identical(calendar, old calendar) }
  claim if succeeds { calendar.shifts == old calendar.shifts + added }

  if day_given_twice(added)?.title is some(day) {
    fail unreadable("These hours overlap on {day}. Give {day}’s hours only once.")
  }

  if calendar.shifts.first_where(earlier => added.any(shift => earlier.overlaps(shift)))
      is some(clash) {
    day = clash.weekday.title
    fail unreadable(
      "These hours overlap {day}’s on line {clash.line}. Take {day} out of that line."
    )
  }

  calendar.shifts += added
}

fn add_seasons(edit clock: WallClock, offset: Offset, start: Change, end: Change?, line: Int) {
  claim if fails { identical(clock, old clock) }
  claim if are_seasons_apart(old clock.seasons) { are_seasons_apart(clock.seasons) }

  var seasons = copy clock.seasons
  for span in season_spans(clock.standard, offset, start, end) {
    if span.minutes() <= 0 { fail unreadable("This season doesn’t end after it starts.") }
    if seasons.first_where(season => season.span.overlaps(span)) is some(other) {
      fail unreadable(
        "This overlaps a season on line {other.line}, so the clock would have two offsets."
      )
    }

    seasons.push(Season { span, offset, line })
  }

  clock.seasons = seasons
}

// A season starts by the standard clock, and ends by its own.
fn season_spans(standard: Offset, offset: Offset, start: Change, end: Change?) -> List<Span> {
  ranges = if end is some(change) {
    ranges_between(start.date, change.date)
  } else {
    for_good(start.date)
  }

  ranges.map(((first, last)) => Span {
    from: first * minutes_per_day + start.time - standard,
    until: last * minutes_per_day + (end?.time else 0) - offset,
  })
}

fn for_good(start: DateRule) -> List<(Day, Day)> {
  if start.year is none {
    fail unreadable(
      "Say when this season ends with “to”, or give a year if the change is for good."
    )
  }

  start.days().map(first => (first, last_day + days_per_leap_year))
}

fn holidays_of(closures: [Closure], line: Int) -> List<(Day, Holiday)> {
  var holidays = List<(Day, Holiday)>()
  for closure in closures {
    for (first, last) in ranges_between(closure.first, closure.last) {
      for day in first..=last { holidays.push((day, Holiday { name: closure.name, line })) }
    }
  }

  holidays
}

// Pairs each start with the end in its own year, or in the next if that's in an earlier month. A
// year on either date makes that the only pair.
fn ranges_between(start: DateRule, end: DateRule) -> List<(Day, Day)> {
  years_later = if end.yearly.is_in_month_before(start.yearly) { 1 } else { 0 }
  only_year = start.year else end.year.map(year => year - years_later)
  no_leap_day = unreadable("Most years have no 29 February, so use the 28th, or give a leap year.")
  var ranges = List<(Day, Day)>()
  for first in DateRule { ..start, year: only_year }.days() {
    last =
      end.yearly.in_year(end.year else (date_of(first).year + years_later)) else fail no_leap_day
    if last < first {
      fail unreadable(
        if only_year is none {
          "In some years, or all, these dates end before they start. Give them a year."
        } else {
          "These dates end before they start."
        }
      )
    }

    ranges.push((first, last))
  }

  if ranges.is_empty() { fail no_leap_day }
  ranges
}
