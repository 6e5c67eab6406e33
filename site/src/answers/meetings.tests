import ../reading/setup { read_setup }
import ./helpers { ask, ask_sample, last_reply, lines_used, pacific, sample_answer, utc }
import ./replies { reply_to_all }

test "the next shared hour starts when the later office opens, or now if both are open" {
  expect ask("next shared hour with Auckland", now: "2027-01-07T19:15")
    == "Apia: Friday 8 Jan, 09:00–10:00"
  expect ask("next shared hour with Auckland") == "Apia: Friday 8 Jan, 09:30–10:30"
}

test "Apia's Monday is no use for Honolulu, and nor is a holiday there" {
  expect ask("next shared hour with Honolulu after today") == "Apia: Tuesday 12 Jan, 08:00–09:00"
  expect ask("shared hours with Honolulu on Monday") == "Apia: No shared time"
  expect ask("next shared hour with Honolulu from 18 Jan") == "Apia: Wednesday 20 Jan, 08:00–09:00"
}

test "the overlap moves with the seasons" {
  expect ask("overlap with Auckland on 1 April") == "Apia: Thursday 1 Apr, 09:00–16:30"
  expect ask("overlap with Auckland on 5 April") == "Apia: Monday 5 Apr, 10:00–16:30"
  expect ask("next shared 7 hours with Auckland from 5 April") == "Apia: Monday 27 Sep, 09:00–16:00"
}

test "a week's shared hours are added up" {
  expect ask("shared hours with Honolulu next week") == "Apia: 32 hours in 4 stretches"
  expect ask("shared hours with Auckland, and Honolulu this week")
    == "Apia: 28 hours in 4 stretches"
}

test "“between” leaves home out, and answers in the first place" {
  expect ask("next two shared hours between Honolulu and Auckland after Thursday 3:01pm")
    == "Honolulu: Monday 11 Jan, 10:00–12:00"
}

expect ask("next shared hour Auckland Monday") == "Apia: Monday 11 Jan, 09:00–10:00"

test "“after that” finds the following slot" {
  expect ask("next shared half hour with Auckland\nnext shared 90 min with Auckland after that")
    == "Apia: Friday 8 Jan, 10:00–11:30"
}

test "a search that can't be made, or finds nothing, says so" {
  expect ask(each("next shared hour", "next shared hour with everyone")) == "Apia: No shared time"
  expect ask("next shared hour with Niue").starts_with("Niue has no working hours.")
  expect ask("next shared hour with Auckland and Oslo")
    .starts_with("“Oslo” isn’t one of your offices.")
  expect ask("next shared hour with Auckland after 31 Dec 2099").starts_with("That falls outside")
  expect ask("next shared hour in Auckland").starts_with("Put “with” before an office")
  expect ask("next shared 0 minutes") == "Ask for at least one minute."
  expect ask("next shared hour with") == "The line ends where it needs a place."
  expect ask("next shared hour with Honolulu after 26 Sep 2:30 in Auckland")
    == "Auckland: 02:30 never happens"
}

test "a holiday is only said to be used if it was in the way" {
  expect lines_used("next shared hour with Honolulu from 18 Jan") == [1, 2, 8, 9, 10]
  expect lines_used("next shared hour with Honolulu from 20 Jan") == [1, 2, 8, 9]
  expect lines_used("next shared hour with Riyadh") == [1, 2, 11, 12]
}

test "a holiday is used if it cancels a night shift that would have run into the next day" {
  // Manila's Monday night shift meets Apia's Tuesday morning, from 03:00 in Manila.
  rules = "{pacific}\nManila is UTC+8\nManila works Mon 22:00-6:00 overnight\nManila closes 11 Jan"
  line = "next shared hour with Manila"
  expect ask(line, rules: rules) == "Apia: Tuesday 19 Jan, 08:00–09:00"
  expect last_reply(line, rules: rules).answer()?.lines_used() == [1, 2, 14, 15, 16]
}

test "the next slot in a period that has begun starts no sooner than now" {
  period = each(
    "today",
    "this week",
    "on Friday",
    "after 10am",
    "from yesterday",
    "from 1 Jan 2020",
    "after first Monday of Jan 2027",
  )
  expect ask_sample("{each("next shared hour", "shared hour")} with Auckland {period}")
    == "Apia: Friday 8 Jan, 15:00–16:00"
}

test "a slot has to fit in what's left of its period" {
  expect ask_sample("next shared 90 minutes with Auckland this week")
    == "Apia: Friday 8 Jan, 15:00–16:30"
  expect ask_sample("next shared 2 hours with Auckland this week") == "Apia: No shared time"
  expect ask_sample("next shared 2 hours with Auckland from today")
    == "Apia: Monday 11 Jan, 09:00–11:00"
  expect ask_sample("next shared hour with Auckland this morning") == "Apia: No shared time"
}

fn working_says(period: Str, words: Str) -> Bool {
  sample_answer("next shared hour with Auckland {period}").reasons
    .any(reason => reason.text.contains(words))
}

test "the working says when the period is wholly or partly over" {
  for period in ["this morning", "last week", "on 4 Jan 2027"] {
    expect working_says(period, "The period is over")
  }

  for period in ["today", "this week", "after 14:59", "from 1 Jan 2020"] {
    expect working_says(period, "The period is partly over")
  }

  for period in ["", "from 15:00", "tomorrow"] { expect not working_says(period, "The period is") }
}

test "“first” and a list cover the whole period, past or not" {
  expect ask_sample("{each("first", "when is the first")} shared hour with Auckland this week")
    == "Apia: Monday 4 Jan, 09:00–10:00"
  expect ask_sample("shared hours with Auckland this week")
    == "Apia: 37 hours 30 minutes in 5 stretches"
}

test "a starting time that's skipped or repeated is flagged, even in the past" {
  expect ask_sample("next shared hour with Auckland after 27 Sep 2026 2:30 in Auckland")
    == "Auckland: 02:30 never happens"
  expect ask_sample("next shared hour with Auckland from 5 April 2026 2:30 in Auckland")
    == "Auckland: 02:30 happens twice"
}

test "a holiday that has gone by isn't in the way of the next slot" {
  expect sample_answer("first shared hour with Auckland from 1 Jan 2027").lines_used()
    == [1, 2, 3, 4, 5, 6]
  expect sample_answer("next shared hour with Auckland from 1 Jan 2027").lines_used()
    == [1, 2, 4, 5, 6]
  expect not sample_answer("next shared hour with Auckland on 1 Jan 2027").lines_used().has(3)
}

test "“No shared time” covers what's left of the period, or all of one that's over" {
  expect sample_answer("next shared 2 hours with Auckland this week").outcome.extent()
    == Span { from: utc("2027-01-08T02:00"), until: utc("2027-01-10T11:00") }
  expect sample_answer("next shared hour with Auckland this morning").outcome.extent()
    == Span { from: utc("2027-01-07T17:00"), until: utc("2027-01-07T23:00") }
}

// A slow model of Apia and Honolulu, which counts minutes from the start of Monday 11 January in
// Apia. They share its Tuesday to Friday from 8:00 to 16:00, apart from King Day on its 19th.
const model_monday = "2027-01-10T11:00"
const model_week = 7 * 1440

fn model_is_shared(minute: Int) -> Bool {
  day = minute.floor_div(1440)
  day.floor_mod(7) is 1..=4 and day != 8 and 480 <= minute.floor_mod(1440) < 960
}

// A length that doesn't fit in three weeks never will.
fn model_slot(from: Int, until: Int?, length: Int) -> Int? {
  var in_a_row = 0
  for minute in from..(until else (from + 3 * model_week)) {
    in_a_row = if model_is_shared(minute) { in_a_row + 1 } else { 0 }
    if in_a_row == length { return minute + 1 - length }
  }

  none
}

// Each way to name a period, with its start and any end.
fn model_periods(now: Int) -> List<(Text, Int, Int?)> {
  (today, monday) = (now - now % 1440, now - now % model_week)
  [
    ("", now, none),
    ("today", today, today + 1440),
    ("yesterday", today - 1440, today),
    ("this morning", today + 360, today + 720),
    ("on 20 Jan 2027", 9 * 1440, 10 * 1440),
    ("on 13 Jan 2027 in Honolulu", 3 * 1440 - 60, 4 * 1440 - 60),
    ("last week", monday - model_week, monday),
    ("this week", monday, monday + model_week),
    ("next week", monday + model_week, monday + 2 * model_week),
    ("from today", today, none),
    ("from 6 Jan 2020", -366 * model_week, none),
    ("from 3 hours ago", now - 180, none),
    ("after 10am", today + 600, none),
    ("after yesterday", today, none),
  ]
}

type Length = Int where 1 <= it <= 500

test "a slot is the earliest that fits in its period, and only the first can be in the past" (
  day: u8,
  minute: u16,
  length: Length,
) {
  offices = read_setup(pacific).offices
  (zero, now) = (utc(model_monday), Int(day) % 14 * 1440 + (600 + Int(minute)) % 1440)
  for (words, from, until) in model_periods(now) {
    for (which, soonest) in [("next", max(from, now)), ("first", from)] {
      line = "{which} shared {length} minutes with Honolulu {words}"
      outcome = reply_to_all(line, offices, zero + now)[0].answer()?.outcome
      if model_slot(soonest, until, length) is some(start) {
        expect outcome == :stretch(Span { from: zero + start, until: zero + start + length })
      } else {
        expect outcome is some(:shared([], _))
      }
    }
  }
}
