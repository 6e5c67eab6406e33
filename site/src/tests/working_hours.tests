// Counts of working hours and minutes, such as “4 working hours after Friday 3pm”.
import ../answers/summary { summary_of }
import ./helpers/generators { Landmark, written }
import ./helpers/pacific_model { City, busy_desks }
import ./helpers/settings { Setting, lunch_break, night_desk, out_of_years, pacific, sample, utc }

test "working hours are counted across nights, weekends and holidays" {
  start = "after Friday 3pm in Honolulu"
  expect sample.ask("4 working hours {start}") == "Honolulu: Monday 11 Jan, 10:00"
  expect sample.ask("2 business hours {start}") == "Honolulu: Friday 8 Jan, 17:00"
  expect sample.ask("121 working minutes {start}") == "Honolulu: Monday 11 Jan, 08:01"
  expect sample.ask("in 4 working hours") == "Apia: Monday 11 Jan, 10:30"

  line = "4 working hours after 15 Jan 3pm in Honolulu"
  expect sample.ask(line) == "Honolulu: Tuesday 19 Jan, 10:00"
  expect sample.lines_used(line) == [8, 9, 10]
}

test "a count back may end at opening time, and a lunch break isn't counted" {
  start = "before Monday 10am in Honolulu"
  expect sample.ask("2 working hours {start}") == "Honolulu: Monday 11 Jan, 08:00"
  expect sample.ask("3 working hours {start}") == "Honolulu: Friday 8 Jan, 16:00"
  expect lunch_break.ask("Monday 10am in Suva + 4 working hours") == "Suva: Monday 11 Jan, 15:00"
}

test "working hours are counted in the office that working days would be" {
  line = "4 Honolulu working hours after Monday 9am in Apia"
  expect sample.ask(line) == "Honolulu: Monday 11 Jan, 12:00"
  expect sample.ask("{line}\nthat to Apia") == "Apia: Tuesday 12 Jan, 11:00"
  expect sample.ask("{line}\nthat + 6 working hours") == "Honolulu: Tuesday 12 Jan, 09:00"
  expect sample.ask("4 working hours after Monday 9am to Honolulu")
    == "Honolulu: Sunday 10 Jan, 14:00"
  expect sample.ask("Monday 9am in Apia + 1 hour in Honolulu + 1 working hour")
    == "Apia: Monday 11 Jan, 11:00"
  expect sample.ask("next shared hour with Auckland after 4 working hours from now")
    == "Apia: Monday 11 Jan, 10:30–11:30"
}

test "a count that ends in a repeated hour has a note, but one that starts in doubt is flagged" {
  start = "after 3 Apr noon in Auckland"
  expect night_desk.ask("330 working minutes {start}") == "Auckland: Sunday 4 Apr, 02:30 (later)"
  expect night_desk.ask("270 working minutes {start}") == "Auckland: Sunday 4 Apr, 02:30 (earlier)"
  expect night_desk.ask("1 working hour after 26 Sep 2:30 in Auckland")
    == "Auckland: 02:30 never happens"

  back = "1 working hour before 4 Apr 2:30 in Auckland"
  expect night_desk.ask(back) == "Auckland: 02:30 happens twice"
  expect night_desk.ask("{back} (later)") == "Auckland: Sunday 4 Apr, 02:30 (earlier)"
}

test "a count that can't be made says why" {
  expect sample.ask("4 working hours after {each("Friday", "Friday morning")}")
    == "This needs a time of day, such as noon or 9:00."
  expect sample.ask("0 working hours after noon") == "Count at least one working hour."
  expect sample.ask("0 working minutes ago") == "Count at least one working minute."
  expect pacific.ask("in 4 working hours in Niue").starts_with("Niue has no working hours.")
}

test "a count stays within the notepad's years" {
  expect sample.ask("1 working hour after 31 Dec 2099 15:30") == "Apia: Thursday 31 Dec, 16:30"
  expect sample.ask("61 working minutes after 31 Dec 2099 15:30") == out_of_years
  expect sample.ask("1 working hour before 1 Jan 1970 9am in Honolulu")
    == "Honolulu: Thursday 1 Jan, 08:00"
  expect sample.ask("61 working minutes before 1 Jan 1970 9am in Honolulu") == out_of_years
  expect sample.ask("in 99999999 working hours") == out_of_years
}

test "the working gives both ends of a count, its stretches and the holidays in the way" {
  expect sample.reasons("4 working hours after 15 Jan 3pm in Honolulu")[2..] == [
    "Count 4 hours of working time forward in Honolulu, from Friday 15 January 2027, 15:00 to Tuesday 19 January 2027, 10:00.",
    "That takes in Friday 15 Jan, 15:00–17:00 and Tuesday 19 Jan, 08:00–10:00.",
    "Pass over Monday 18 Jan (MLK Day), when Honolulu is closed.",
    "When the count ends, it’s Tuesday 19 Jan, 10:00 in Honolulu, at UTC−10.",
  ]
  expect sample.reasons("40 working hours before Monday 10am in Seattle").has(
    "That takes in 6 stretches. The first is Monday 4 Jan, 10:00–17:00, and the last is Monday 11 Jan, 09:00–10:00."
  )
}

test "a count only uses the hours and holidays that it meets" {
  expect sample.lines_used("2 working hours after 15 Jan 3pm in Honolulu") == [8, 9]
  rules = "Suva is UTC+12\nSuva works Mon-Thu 9:00-17:00\nSuva works Fri 9:00-12:00"
  expect Setting(rules).lines_used("Monday noon + 8 working hours") == [1, 2]
  expect Setting(rules).lines_used("Friday 9am + 8 working hours") == [1, 2, 3]
}

// Half hours make it likely that a count starts or ends just as an office opens or closes.
type HalfHours = Int where 1 <= it <= 120

test "a count ends where a slow model's does, and measuring back gives its length" (
  landmark: Landmark,
  half_hours: i8,
  length: HalfHours,
  is_odd: Bool,
  is_back: Bool,
  city: City,
  other: City,
) {
  set_time_limit(120s)
  (start, count) = (utc(landmark.start) + 30 * Int(half_hours), 30 * length + Int(is_odd))
  zone = city.zone_rules()
  var end = start, left = count
  while left > 0 {
    if city.is_open_at(zone, if is_back { end - 1 } else { end }) { left -= 1 }
    end += if is_back { -1 } else { 1 }
  }

  typed = "{written(start + 780)} in Apia"
  way = if is_back { "before" } else { "after" }
  line = "{count} {city.name} working minutes {way} {typed} to {other.name}"
  answer = busy_desks.answer(line)
  expect answer.outcome == :moment(end)
  expect answer.tallies[0].stretches.sum(span => span.minutes()) == count

  // The answer is typed back in its own words, and then a minute nearer to the start.
  said_as =
    "{summary_of(answer.outcome, busy_desks.offices[Int(other)].clock).text()} in {other.name}"
  for nearer in 0..=1 {
    ends = if is_back {
      "{said_as} + {nearer} minutes and {typed}"
    } else {
      "{typed} and {said_as} - {nearer} minutes"
    }

    measured = busy_desks.reply("{city.name} working hours between {ends}")
    expect measured.answer()?.outcome is some(:length(minutes, _)) and minutes == count - nearer
  }
}
