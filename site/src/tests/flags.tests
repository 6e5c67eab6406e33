// A local time that a clock change skips or repeats is flagged, and never guessed. The flags that
// only one kind of question has are tested with that kind.
import ../answers/summary { summary_of }
import ./helpers/generators { Count }
import ./helpers/pacific_model { City }
import ./helpers/settings { Setting, new_year, pacific, utc }

test "a skipped time is flagged, whether it's written, started from or landed on" {
  line = each(
    "26 Sep 2:30 in Auckland",
    "26 Sep 2:30 in Auckland (later)",
    "26 Sep 2:30 in Auckland to Apia",
    "2 days after 26 Sep 2:30 in Auckland",
    "a week after 19 Sep 2:30 in Auckland",
  )
  expect pacific.ask(line) == "Auckland: 02:30 never happens"
}

test "a repeated time is flagged until the line says which is meant" {
  expect pacific.ask("4 April 2:30 in Auckland to Apia") == "Auckland: 02:30 happens twice"
  expect pacific.ask("4 April 2:30 in Auckland to Apia (earlier)") == "Apia: Sunday 4 Apr, 02:30"
  expect pacific.ask("4 April 2:30 (Later) in Auckland to Apia") == "Apia: Sunday 4 Apr, 03:30"

  // This lands on the next year's repeated hour, which needs a choice of its own.
  expect pacific.ask("52 weeks after 4 April 2:30 in Auckland (later)")
    == "Auckland: 02:30 happens twice"
}

test "two choices settle two repeated times, in the order that they're met" {
  line = "52 weeks after 4 April 2:30 in Auckland to Apia"
  expect pacific.ask("{line} (earlier) (later)") == "Apia: Sunday 2 Apr, 03:30"
  expect pacific.ask("{line} (later) (earlier)") == "Apia: Sunday 2 Apr, 02:30"
}

test "“(later)” settles a repeated time, even if an office has that name" {
  expect pacific.adding("Later is UTC").ask("4 Apr 2:30 in Auckland (later)")
    == "Auckland: Sunday 4 Apr, 02:30 (later)"
}

test "the present is never in doubt, even in a repeated hour" {
  expect pacific.at(utc("2027-04-03T14:30")).ask("now in Auckland to Apia")
    == "Apia: Sunday 4 Apr, 03:30"
}

test "the day that Samoa skipped is flagged" {
  rules = "Apia is UTC-10\nApia is UTC+14 from 30 Dec 2011 0:00"
  expect Setting(rules).ask("30 Dec 2011 noon") == "Apia: 12:00 never happens"
  expect Setting(rules).ask("30 Dec 2011") == "Apia: 00:00 never happens"
  expect Setting(rules).ask("29 Dec 2011 23:59 + 1 minute") == "Apia: Saturday 31 Dec, 00:00"
}

type Minute = Int where 0 <= it < 60

test "a time in doubt is flagged through each kind of move, conversion and search" (
  minute: Minute,
  count: Count,
  other: City,
) {
  setting = pacific.at(new_year).adding("Auckland works Sun 2:{minute.zero_pad(2)}-9:00")
  (date, is_skipped) = each(("26 Sep", true), ("4 April", false))
  clock = "2:{minute.zero_pad(2)}"
  typed = "{date} {clock} in Auckland"
  week_before = "{if is_skipped { "19 Sep" } else { "28 March" }} {clock} in Auckland"
  phrases = [
    typed,
    "{count} hours after {typed}",
    "{count} days before {typed}",
    "{count} working days after {typed}",
    "{count} working hours after {typed}",
    "{count} {other.name} working minutes before {typed}",
    "{count} {other.name} working days before {typed}",
    "{date} opening in Auckland",
    "{week_before} + 1 week",
    "{week_before} + {if is_skipped { 6 } else { 5 }} working days",  // Easter Monday is 29 March.
    "{week_before} + 7 days + {count} minutes",
    "{week_before} + 7 days + {count} days in Apia",
  ]

  for phrase in phrases {
    for line in [
      phrase,
      "{phrase} to {other.name}",
      "next shared hour with Auckland after {phrase}",
      "next shared hour with Auckland on the half hour after {phrase}",
      "{other.name} working hours until {phrase}",
      "{other.name} working hours from {phrase} to 1 Jan 2028",
      "{other.name} working hours between 1 Jan 2027 and {phrase}",
      "Is {other.name} open {phrase}?",
    ] {
      replies = setting.replies("{line}\nthat to Apia")
      answer = replies[0].answer() else panic("it has an answer")
      expect (line, answer.place, summary_of(answer.outcome, setting.offices[1].clock).text())
        == (line, 1, "0{clock} {if is_skipped { "never happens" } else { "happens twice" }}")
      expect replies[1] is :refused(_)
    }
  }
}
