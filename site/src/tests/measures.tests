// Measures of working time, such as “working hours between Monday and Friday”.
import ../timekeeping/dates { date_of }
import ../timekeeping/moments { Span }
import ./helpers/generators { Count, Landmark, Nudge }
import ./helpers/pacific_model { City, busy_desks }
import ./helpers/settings {
  Setting, night_desk, out_of_years, pacific, sample, sample_at_seven_past, utc,
}

test "a measure gives the working time between its ends, however they're worded" {
  (line, reply) = each(
    ("working hours between Friday 3pm and Tuesday 10am in Honolulu", "Honolulu: 13 hours"),
    ("How many Honolulu working hours from 11 Jan to 22 Jan?", "Honolulu: 81 hours"),
    ("working hours between Monday and Friday", "Apia: 42 hours 30 minutes"),
    ("working hours between yesterday 9am and 2pm", "Apia: 5 hours"),
    ("working hours since Monday 9am", "Apia: 40 hours"),
    ("working hours in Seattle until Monday 9am in Apia", "Seattle: 8 hours"),
    ("working hours from Saturday to Sunday", "Apia: 0 minutes"),
    (
      "4 working hours after Friday 3pm in Honolulu\nworking hours until that",
      "Honolulu: 12 hours",
    ),
    ("business hours (Seattle) from Monday morning to afternoon", "Seattle: 8 hours"),
  )
  expect sample.ask(line) == reply
}

test "a measure starts on a date that has just passed, and not on next year's" {
  (ends, length, year) = each(
    ("between 7 Jan 3pm and 8 Jan 10am", "3 hours 30 minutes", 2027),
    ("between Thursday 7 Jan 3pm and Friday 8 Jan 10am", "3 hours 30 minutes", 2027),
    ("between 4 Jan 9am and now", "40 hours", 2027),
    ("from 1 Jan to 31 Jan", "170 hours", 2027),
    ("between 24 Dec and 5 Jan", "68 hours", 2026),
    ("since 1 Sep", "789 hours", 2026),
    ("from 3 Jan 2028 to 7 Jan", "42 hours 30 minutes", 2028),
    ("from 1 Sep to 30 Sep", "187 hours", 2027),
  )
  expect sample.ask_with_year("working hours {ends}") == ("Apia: {length}", year)
  expect sample.lines_used("working hours from 1 Jan to 31 Jan") == [1, 2, 3]
}

test "“until” a date that has just passed ends before it starts" {
  expect sample.ask("working hours until 7 Jan")
    == "The end, Thursday 7 Jan in Apia, is before the start, Friday 8 Jan, 15:00 in Apia."
}

test "a weekday doesn't move a date after “since”, “and” or “to” into another year" {
  expect sample.ask("working hours since Friday 24 Dec")
    == "In 2026 that date is a Thursday, not a Friday."
  expect sample.ask("working hours from 4 Jan to Thursday 24 Dec")
    == "In 2027 that date is a Friday, not a Thursday."
  expect sample.ask("working hours from 4 Jan to Friday 7 Jan")
    == "In 2027 that date is a Thursday, not a Friday."
}

// Both ends of the measure, on its office's clock.
fn ends_of(lines: Str) -> Text {
  line = sample.answer(lines).reasons.first_where(it => it.text.starts_with("Measure"))?.text
  (line else "").trim_prefix("Measure the working time in ")
    .replace(" 2027", "")
    .replace("uary", "")
}

test "with no office beside “working hours”, it's the first that the line names" {
  expect ends_of("working hours between Monday 9am in Seattle and Thursday 9am in Auckland")
    == "Seattle, from Monday 11 Jan, 09:00 to Wednesday 13 Jan, 12:00."
  expect ends_of("working hours until 1 Auckland working day after Monday noon in Honolulu")
    == "Auckland, from Friday 8 Jan, 15:00 to Wednesday 13 Jan, 11:00."
  expect sample.ask("noon in Seattle\nworking hours between that and 3pm") == "Seattle: 3 hours"
  expect sample.ask("noon in Seattle\nworking hours until 4pm") == "Apia: 1 hour"
}

test "after “since”, a weekday or a date with no year is the latest one up to today" {
  (start, meant) = each(
    ("Friday", "Friday 8 Jan, 00:00"),
    ("Saturday noon", "Saturday 2 Jan, 12:00"),
    ("8 Jan 9am", "Friday 8 Jan, 09:00"),
    ("9 Jan", "Friday 9 Jan 2026, 00:00"),
    ("Thursday 29 Feb", "Thursday 29 Febr 2024, 00:00"),
    ("last Friday", "Friday 1 Jan, 00:00"),
    ("Friday noon in Honolulu", "Saturday 2 Jan, 11:00"),  // It's still Thursday there.
    ("2 days before Monday", "Saturday 2 Jan, 00:00"),
  )
  expect ends_of("Apia working hours since {start}") == "Apia, from {meant} to Friday 8 Jan, 15:00."
}

test "an end is looked for from the start's day, unless its own words name a day" {
  (end, meant) = each(
    ("Monday 3pm", "Monday 4 Jan, 15:00"),
    ("Tuesday", "Wednesday 6 Jan, 00:00"),
    ("5 Jan noon", "Tuesday 5 Jan, 12:00"),
    ("3 Jan noon", "Monday 3 Jan 2028, 12:00"),
    ("afternoon", "Monday 4 Jan, 18:00"),
    ("1 hour before closing", "Monday 4 Jan, 15:30"),
    ("Sunday 5pm in Honolulu", "Monday 4 Jan, 16:00"),  // The start is on Sunday there.
    ("this afternoon", "Friday 8 Jan, 18:00"),
    ("next Monday noon", "Monday 11 Jan, 12:00"),
    ("noon 2 days ago", "Wednesday 6 Jan, 12:00"),
    ("now", "Friday 8 Jan, 15:00"),
  )
  words = each("between last Monday 9am and {end}", "from last Monday 9am to {end}")
  expect ends_of("Apia working hours {words}") == "Apia, from Monday 4 Jan, 09:00 to {meant}."
}

test "a whole day is the start's day in any place, though it begins on another there" {
  expect sample.ask("working hours from Monday in Seattle to Sunday in Honolulu")
    == "Seattle: 40 hours"
}

test "“and” or “to” within a name or a length doesn't end the start" {
  rules = "Trinidad and Tobago is UTC-4\nTrinidad and Tobago works daily 9:00-17:00"
  line = "working hours between 1 hour and 30 minutes after noon in Trinidad and Tobago and 3pm"
  expect Setting(rules).ask(line) == "Trinidad and Tobago: 1 hour 30 minutes"
}

test "“that” is the whole of a day, but the start of a slot or a morning" {
  expect sample.ask("Monday\nworking hours until that") == "Apia: 10 hours"
  expect sample.ask("Monday afternoon\nworking hours until that") == "Apia: 5 hours 30 minutes"
  expect sample.ask("next shared hour with Auckland from Monday\nworking hours until that")
    == "Apia: 2 hours 30 minutes"
}

test "a shift is longer or shorter when the clocks change during it" {
  asking = "working hours in Auckland between"
  expect night_desk.ask("{asking} 3 Apr noon and 4 Apr noon") == "Auckland: 9 hours"
  expect night_desk.ask("{asking} 25 Sep noon and 26 Sep noon") == "Auckland: 7 hours"
}

test "a time in doubt is flagged at either end, and each end needs its own choice" {
  (ends, reply) = each(
    ("between 3 Apr noon and 4 Apr 2:30", "02:30 happens twice"),
    ("between 3 Apr noon and 4 Apr 2:30 (later)", "5 hours 30 minutes"),
    ("between 26 Sep 2:30 and noon", "02:30 never happens"),
    ("between 26 Sep 1:00 and 2:30", "02:30 never happens"),
    ("until 26 Sep 2:30", "02:30 never happens"),
    ("since 5 Apr 2:30", "02:30 happens twice"),
    ("between 4 Apr 2:15 and 2:45", "02:15 happens twice"),
    ("between 4 Apr 2:15 and 2:45 (earlier)", "02:45 happens twice"),
    ("between 4 Apr 2:15 (earlier) and 2:45 (later)", "1 hour 30 minutes"),
    ("between 4 Apr 2:45 and 2:15 (earlier) (later)", "30 minutes"),
  )
  expect night_desk.ask("working hours in Auckland {ends}") == "Auckland: {reply}"
}

test "an end that's before the start is refused, with both of them" {
  expect sample.ask("working hours between Monday 3pm and Monday noon")
    == "The end, Monday 11 Jan, 12:00 in Apia, is before the start, Monday 11 Jan, 15:00 in Apia."
  expect sample.ask("working hours until yesterday noon")
    == "The end, Thursday 7 Jan, 12:00 in Apia, is before the start, Friday 8 Jan, 15:00 in Apia."
  expect sample.ask("working hours from 1 Jan 2027 to 31 Dec 2026")
    == "The end, Thursday 31 Dec 2026 in Apia, is before the start, Friday 1 Jan in Apia."
  expect sample.ask("working hours between noon and noon") == "Apia: 0 minutes"
}

test "a length can't be converted, or gone on from" {
  line = each(
    "working hours until Monday noon to Seattle",
    "working hours from Monday to Friday noon to Seattle",
    "working hours between Monday noon to Seattle and Friday",
    "What time is it in Seattle working hours until Monday noon?",
  )
  expect sample.ask(line).starts_with("This can’t be converted to another place.")
  expect sample.ask(
    "working hours until Monday\n{each("that to Apia", "that", "working hours since that")}"
  ) == "“That” needs a time, but the line above gives a length."
}

test "a measure that can't be read or made says why" {
  expect pacific.ask("working hours in Niue until Monday").starts_with("Niue has no working hours.")
  expect pacific.ask("working hours in Oslo until Monday")
    .starts_with("“Oslo” isn’t one of your offices.")
  expect pacific.ask("Apia working hours in Riyadh until Monday")
    == "This line names two offices to measure in."
  expect pacific.ask("working hours").starts_with("The line ends where it needs “between”")
  expect pacific.ask("working hours from Monday") == "The line ends where it needs “to” and an end."
  expect pacific.ask("working hours from Monday noon to Riyadh")
    == "The line ends where it needs a day or a time."
}

test "a measure stays within the notepad's years, on its office's clock" {
  expect sample.ask("working hours from 31 Dec 2099 to 31 Dec") == "Apia: 8 hours 30 minutes"
  expect sample.ask("working hours from 31 Dec 2099 to Friday") == out_of_years
  expect sample.ask("Apia working hours until 31 Dec 2099 noon in Honolulu") == out_of_years
  expect sample.ask("Honolulu working hours since 1 Jan 1970 in Apia") == out_of_years
}

test "the working gives both ends of a measure, its stretches and the holidays in the way" {
  line = "How many Honolulu working hours from 11 Jan to 22 Jan?"
  expect sample.reasons(line) == [
    "It’s now Thursday 7 Jan, 16:00 in Honolulu.",
    "The whole day is Monday 11 Jan, 00:00–24:00 in Honolulu.",
    "Look for the end from the start’s day, Monday 11 Jan in Honolulu.",
    "The whole day is Friday 22 Jan, 00:00–24:00 in Honolulu.",
    "Measure the working time in Honolulu, from Monday 11 January 2027, 00:00 to Saturday 23 January 2027, 00:00.",
    "That takes in 9 stretches. The first is Monday 11 Jan, 08:00–17:00, and the last is Friday 22 Jan, 08:00–17:00.",
    "Pass over Monday 18 Jan (MLK Day), when Honolulu is closed.",
  ]
  expect sample.lines_used(line) == [8, 9, 10]
}

test "a choice beside the start never settles the end" {
  line = "working hours in Auckland between 4 Apr 1:30 (earlier) and 2:30"
  expect night_desk.ask(line) == "Auckland: 02:30 happens twice"
  expect night_desk.ask("{line} (later)") == "Auckland: 2 hours"
}

test "an end that says “later”, or “after” with nothing to count from, counts from the start" {
  (ends, length) = each(
    ("from Monday 9am to 2 weeks later", "85 hours"),
    ("between Monday 9am and 3 days later", "25 hours 30 minutes"),
    ("between Monday and 2 working days later", "25 hours 30 minutes"),
    ("between 4 Jan 9am and the day after", "8 hours 30 minutes"),
    ("between Monday 3pm and 4 working hours later", "4 hours"),
    ("between Monday 9am and the next working day after", "8 hours 30 minutes"),
    ("between Monday 9am and 1 hour before 2 days later", "16 hours"),
    ("between Monday 9am and noon the day after", "11 hours 30 minutes"),
    ("between Monday 9am and the day after at noon", "11 hours 30 minutes"),
    ("between Monday 9am and 1 day later, 1 hour before closing", "15 hours"),
    ("between Monday 9am and the day after, 1 hour before closing", "15 hours"),
  )
  expect sample_at_seven_past.ask("working hours {ends}") == "Apia: {length}"
}

test "an end with a move that doesn't count on from the start is counted from its own day, or from now" {
  (end, length) = each(
    ("3 days from now", "6 hours 7 minutes"),
    ("in 3 days", "6 hours 7 minutes"),
    ("in 3 days, 1 hour later", "7 hours 7 minutes"),
    ("1 hour after next working day", "7 hours 7 minutes"),
    ("next working day, 1 hour later", "7 hours 7 minutes"),
    ("Wednesday 9am, 3 days later", "41 hours 30 minutes"),
    ("tomorrow noon, 2 days later", "3 hours"),
    ("this morning, 3 days later", "3 hours"),
    ("2 hours after noon", "5 hours"),
    ("3 days after noon", "3 hours"),
  )
  expect sample_at_seven_past.ask("working hours between Monday 9am and {end}") == "Apia: {length}"
  expect sample_at_seven_past.ask("working hours between today 9am and 2 hours ago")
    == "Apia: 4 hours 7 minutes"
}

test "a “later” end keeps to the start's place and calendar, and the working says so" {
  // Monday 18 January is a holiday in Honolulu, but not in Apia.
  line = "Apia working hours from 15 Jan noon in Honolulu to 1 working day later"
  expect ends_of(line) == "Apia, from Saturday 16 Jan, 11:00 to Wednesday 20 Jan, 11:00."
  expect sample.reasons(line).has("Count the end from the start, Friday 15 Jan, 12:00 in Honolulu.")
  expect sample.lines_used(line) == [1, 2, 8, 9, 10]
}

test "a “later” end doesn't bring in the line above, and needs a time of day for its hours" {
  expect sample.ask("noon in Seattle\nworking hours from Monday to 1 day later") == "Apia: 17 hours"
  expect sample.ask("noon in Seattle\nworking hours from that to 1 day later") == "Seattle: 8 hours"
  expect sample.ask("working hours from Monday to 2 hours later")
    == "This needs a time of day, such as noon or 9:00."
}

test "a “later” end is flagged if it's in doubt, and can be settled" {
  line = "working hours in Auckland from 3 Apr 2:30 to 1 day later"
  expect night_desk.ask(line) == "Auckland: 02:30 happens twice"
  expect night_desk.ask("{line} (later)") == "Auckland: 5 hours 30 minutes"
}

// Each end that counts on from a measure's start, with "_" for its amount and "@" for a place.
// `spelled_out` says the same from "that".
table OnwardEnd | words: Str                       | spelled_out: Str {
  later         | "_ later"                        | "_ after that"
  after         | "_ after"                        | "_ after that"
  day_after     | "the day after"                  | "the day after that"
  next_working  | "next working day after"         | "next working day after that"
  there         | "_ in @ later"                   | "_ in @ after that"
  read_there    | "_ later in @"                   | "_ after that in @"
  timed         | "2:30 _ later"                   | "_ after that at 2:30"
  timed_after   | "_ after at closing"             | "_ after that at closing"
  two_moves     | "1 hour before _ later"          | "1 hour before _ after that"
  summed        | "_ after + 1 week"               | "_ after that + 1 week"
  offset        | "_ later, 1 hour before closing" | "1 hour before _ after that at closing"
}

test "an end that counts on from a measure's start is what “that” gives on a line under the start" (
  landmark: Landmark,
  nudge: Nudge,
  onward: OnwardEnd,
  count: Count,
  city: City,
  other: City,
) {
  set_time_limit(120s)
  day = "{date_of(utc(landmark.start) / 1440 + nudge)}"
  start = "{day} {each("", "morning", "2:30", "15:07", "24:00")} in {city.name}"
  for unit in ["hours", "days", "weeks", "working days", "working hours"] {
    end = onward.words.replace("_", "{count} {unit}").replace("@", other.name)
    spelled_out = onward.spelled_out.replace("_", "{count} {unit}").replace("@", other.name)
    replies = busy_desks.replies("{start}\n{spelled_out}")
    from = (replies[0].answer() else panic("it has an answer")).outcome.extent().from
    span = replies[1].answer().map(it => Span { from, until: it.outcome.extent().until })
    flag = replies.filter_map(it => it.answer()).first_where(it => it.is_flagged())?.outcome
    for ends in ["between {start} and {end}", "from {start} to {end}"] {
      line = "{other.name} working hours {ends}"
      outcome = busy_desks.outcome("noon in Niue\n{line}")
      if flag is not none {
        expect (line, outcome) == (line, flag)
      } else {
        measured = if span is some(it) and it.from <= it.until { span } else { none }
        expect (line, outcome.map(it => it.extent())) == (line, measured)
      }
    }
  }
}
