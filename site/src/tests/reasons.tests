// How an answer was worked out, and which lines it used. Each kind of question has more cases.
import ./helpers/generators { Count, Landmark, written }
import ./helpers/pacific_model { City }
import ./helpers/settings { Setting, friday_morning, pacific, sample_at_seven_past, utc }

test "an answer names the lines that it used, and no others" {
  expect pacific.lines_used("two working days after Friday noon in Honolulu") == [8, 9]
  expect pacific.lines_used("two working days after 15 Jan noon in Honolulu\nthat in Apia")
    == [1, 8, 9, 10]
  expect pacific.lines_used("1 July 2027 noon in Auckland") == [4]

  // Waitangi Day is a Saturday that year, so it makes no difference.
  expect pacific.lines_used("1 working day after 5 Feb 2027 in Auckland") == [4, 5, 6]
}

test "a holiday is only used if it takes time out of what's asked about" {
  // Kūhiō Day, on line 10, falls on Apia's Saturday.
  search = "shared hours with Honolulu from 22 March"
  expect sample_at_seven_past.ask(search) == "Apia: 32 hours in 4 stretches"
  expect not sample_at_seven_past.lines_used(search).has(10)

  measure = "Honolulu working hours from 22 March to 28 March"
  expect sample_at_seven_past.ask(measure) == "Honolulu: 36 hours"
  expect sample_at_seven_past.lines_used(measure).has(10)
}

test "a holiday is used if the night shift that it cancels would have run into the next day" {
  setting = sample_at_seven_past.adding(
    "Manila is UTC+8\nManila works Mon 22:00-6:00 overnight\nManila closes 11 Jan"
  )
  (line, reply) = each(
    ("Manila working hours from 12 Jan 1am to 5am", "Manila: 0 minutes"),
    ("Is Manila open 12 Jan 2am?", "Manila: Closed until Monday 18 Jan, 22:00"),
  )
  expect setting.ask(line) == reply
  expect setting.lines_used(line) == [15, 16, 17]
}

test "a measure uses a holiday that the clock goes back out of" {
  // The first half hour of the holiday comes before the end of 11 January.
  setting = Setting("""
    Cove is UTC
    Cove is UTC+1 from 1 Jan 2027 1:00 to 12 Jan 2027 0:30
    Cove works daily 0:00-23:45
    Cove closes 12 Jan
    """)
  line = "working hours from 11 Jan 23:00 to 23:45 (later)"
  expect setting.ask(line) == "Cove: 1 hour"
  expect setting.lines_used(line) == [1, 2, 3, 4]
}

test "a long run of holidays is cut short in the working, but all of their lines are used" {
  rules =
    "Suva is UTC+12\nSuva works daily 9am-5pm\nSuva closes 11 Jan to 15 Jan\nSuva closes 16 Jan"
  answer = Setting(rules).answer("1 working day after 10 Jan")
  expect answer.lines_used() == [1, 2, 3, 4]
  expect answer.reasons.any(
    reason => reason.text.contains("Thursday 14 Jan (Holiday) and 2 more days,")
  )
}

test "the reasons tell the whole story" {
  answer = pacific.reply("two working days after 15 Jan noon in Honolulu to Apia").answer()
  expect answer?.reasons.map(reason => reason.text) == [
    "It’s now Thursday 7 Jan, 10:30 in Honolulu.",
    "On Friday 15 Jan, 12:00, Honolulu is at UTC−10.",
    "Count 2 working days forward on Honolulu’s calendar: Tuesday 19 Jan and Wednesday 20 Jan.",
    "Pass over Monday 18 Jan (King Day), when Honolulu is closed.",
    "On Wednesday 20 Jan, 12:00, Honolulu is at UTC−10.",
    "At that moment, it’s Thursday 21 Jan, 11:00 in Apia, at UTC+13.",
  ]
}

type Shape =
  | conversion
  | hours
  | days
  | working_days_on
  | working_days_back
  | working_hours_on
  | working_minutes_back
  | measure
  | measure_to_a_time
  | measure_since
  | open_or_closed
  | slot
  | slot_on_a_day
  | slot_on_a_mark
  | overlap

fn question(shape: Shape, count: Count, start: Str, other: City) -> Text {
  match shape {
    :conversion => "{start} to {other.name}"
    :hours => "{count} hours after {start}"
    :days => "{count} days before {start}"
    :working_days_on => "{count} working days after {start}"
    :working_days_back => "{count} {other.name} working days before {start}"
    :working_hours_on => "{count} working hours after {start}"
    :working_minutes_back => "{count * 100} {other.name} working minutes before {start}"
    :measure => "{other.name} working hours from {start} to {count * 9} hours after {start}"
    :measure_to_a_time => "{other.name} working hours between {start} and 24:00"
    :measure_since => "{other.name} working hours since {count} Jan"
    :open_or_closed => "Is {other.name} open {start}?"
    :slot => "next shared {count * 40} minutes with {other.name} after {start}"
    :slot_on_a_day => "next shared hour with {other.name} on {count} April 2027"
    :slot_on_a_mark =>
      "next shared {count * 40} minutes with {other.name} on the hour after {start}"
    :overlap => "shared hours with {other.name} from {start}"
  }
}

test "an answer stays the same without the lines that it didn't use" (
  shape: Shape,
  count: Count,
  landmark: Landmark,
  half_hours: i8,
  city: City,
  other: City,
) {
  line = question(
    shape,
    count,
    "{written(utc(landmark.start) + 30 * Int(half_hours))} in {city.name}",
    other,
  )

  // By the second of these, most of the periods have begun or are over.
  now = each(friday_morning, utc("2027-04-07T00:00"))
  answer = pacific.at(now).answer(line)
  var kept = ""
  for index, rule in pacific.rules.lines() {
    // A flag stops the working before it reaches the other place, whose name still has to be known.
    names_other = answer.is_flagged()
      and rule.lower_ascii().starts_with("{other.name} is")
      and not rule.contains("from")
    kept.add(if answer.lines_used().has(index + 1) or names_other { "{rule}\n" } else { "\n" })
  }

  expect Setting(kept, now: now).outcome(line) == answer.outcome
}
