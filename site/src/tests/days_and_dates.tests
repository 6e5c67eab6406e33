// Which day a weekday or a date is, and the hours of its parts.
import ../answers/answer { Outcome }
import ../answers/wording { date_text }
import ../timekeeping/dates { date_of }
import ./helpers/pacific_model { City, next_with_date_of }
import ./helpers/settings { new_year, pacific, sample, utc }

test "the afternoon and the evening last six hours each" {
  expect pacific.ask("Monday afternoon") == "Apia: Monday 11 Jan, 12:00–18:00"
  expect pacific.ask("Monday evening") == "Apia: Monday 11 Jan, 18:00–24:00"
}

test "a day is counted from today in the place that's named" {
  expect pacific.ask("tomorrow") == "Apia: Saturday 9 Jan"
  expect pacific.ask("tomorrow in Honolulu") == "Honolulu: Friday 8 Jan"
  expect pacific.ask("Friday") == "Apia: Friday 8 Jan"
  expect pacific.ask("next Friday") == "Apia: Friday 15 Jan"
  expect pacific.ask("next Friday in Honolulu") == "Honolulu: Friday 8 Jan"
  expect pacific.ask("last Friday") == "Apia: Friday 1 Jan"
  expect pacific.ask("Sunday next week") == "Apia: Sunday 17 Jan"
  expect pacific.ask("7 Jan in Honolulu") == "Honolulu: Thursday 7 Jan"
  expect pacific.ask("Thursday 7 Jan") == "Apia: Thursday 7 Jan"
}

test "a date with no year is its first from 60 days before today, where it's read" {
  (line, reply, year) = each(
    ("24 Dec", "Apia: Thursday 24 Dec", 2026),
    ("9 Nov", "Apia: Monday 9 Nov", 2026),
    ("8 Nov", "Apia: Monday 8 Nov", 2027),
    ("8 Nov in Honolulu", "Honolulu: Sunday 8 Nov", 2026),
    ("7 Nov in Honolulu", "Honolulu: Sunday 7 Nov", 2027),
    ("8 Nov noon to Honolulu", "Honolulu: Sunday 7 Nov, 13:00", 2027),
    ("first Mon of Jan", "Apia: Monday 4 Jan", 2027),
    ("29 Feb", "Apia: Tuesday 29 Feb", 2028),
    ("4 working hours after 7 Jan 3pm", "Apia: Friday 8 Jan, 10:30", 2027),
    ("2 working days after 7 Jan", "Apia: Monday 11 Jan", 2027),
    ("next shared hour with Auckland on 7 Jan", "Apia: No shared time", 2027),
    ("Is Seattle open 6 Jan noon?", "Seattle: Open until Wednesday 6 Jan, 17:00", 2027),
  )
  expect sample.ask_with_year(line) == (reply, year)
}

test "Easter is the one that has just passed, for 60 days" {
  expect pacific.at(utc("2027-05-27T00:00")).ask("Easter") == "Apia: Sunday 28 Mar"
  expect pacific.at(utc("2027-05-28T00:00")).ask("Easter") == "Apia: Sunday 16 Apr"
}

test "a weekday has to match a date that has just passed, or else its next occurrence" {
  expect sample.ask_with_year("Thursday 24 Dec") == ("Apia: Thursday 24 Dec", 2026)
  expect sample.ask_with_year("Friday 24 Dec") == ("Apia: Friday 24 Dec", 2027)
  expect sample.ask("Monday 24 Dec")
    == "That date is a Thursday in 2026 and a Friday in 2027, not a Monday."
  expect sample.ask("Friday 24 Dec 2026") == "In 2026 that date is a Thursday, not a Friday."
  expect sample.ask("Sunday 8 Nov") == "In 2027 that date is a Monday, not a Sunday."
}

// Each question that a date can stand in, with "_" for the date and "@" for its place.
const dated_lines: [Str] = [
  "_ in @",
  "_ 2:30 in @ to Niue",
  "closing _ in @",
  "2 working days after _ in @",
  "4 @ working hours after _ 3pm",
  "@ working hours between _ 3pm and now",
  "working hours from _ in @ to Friday",
  "Apia working hours since _ noon in @",
  "working hours until _ 24:00 in @",
  "Is @ open _ noon?",
  "Is @ open _?",
  "first shared hour between @ and Auckland on _",
  "shared hours with Auckland from _ in @",
]

type DaysAgo = Int where 0 <= it <= 60

// Any hour in five years, which take in a leap day.
type HourFrom2027 = Int where 0 <= it < 5 * 366 * 24

test "in every question, a date from the last 60 days means the same with or without its year" (
  hour: HourFrom2027,
  drawn: DaysAgo,
  city: City,
) {
  set_time_limit(120s)
  now = new_year + 60 * hour
  setting = pacific.at(now)
  for days_ago in [0, drawn, 60] {
    day = (now + city.offset_at(now)) / 1440 - days_ago
    for line in dated_lines.map(it => it.replace("@", city.name)) {
      bare = setting.reply(line.replace("_", date_text(day))).answer()
      full = setting.reply(line.replace("_", "{date_of(day)}")).answer()
      expect (line, bare?.place, bare?.outcome) == (line, full?.place, full?.outcome)
    }
  }
}

test "a date with no year is the day that a slow model finds, with any weekday or none" (
  hour: HourFrom2027,
  drawn: i8,
  city: City,
) {
  set_time_limit(120s)
  now = new_year + 60 * hour
  today = (now + city.offset_at(now)) / 1440
  setting = pacific.at(now)
  for named in [today + drawn, today - 61, today - 60, today - 1, today] {
    candidates = [today - 60, today].map(start => next_with_date_of(named, start))
    for number, weekday in ["", "Mon", "Tue", "Wed", "Thu", "Fri", "Sat", "Sun"] {
      meant = candidates.first_where(day => number == 0 or date_of(day).weekday() == number)
      line = "{weekday} {date_text(named)} noon in {city.name}"
      expect (line, setting.outcome(line))
        == (line, meant.map(day => Outcome.moment(city.instant_showing(day * 1440 + 720))))
    }
  }
}
