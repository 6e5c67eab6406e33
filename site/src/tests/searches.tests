// Searches for a shared slot or a list of shared hours. search_models.tests has more.
import ../answers/replies { Reply }
import ../timekeeping/moments { Span }
import ./helpers/settings { Setting, pacific, sample, sample_at_seven_past, utc }

test "the next shared hour starts when the later office opens, or now if both are open" {
  expect pacific.at(utc("2027-01-07T19:15")).ask("next shared hour with Auckland")
    == "Apia: Friday 8 Jan, 09:00–10:00"
  expect pacific.ask("next shared hour with Auckland") == "Apia: Friday 8 Jan, 09:30–10:30"
}

test "Apia's Monday is no use for Honolulu, and nor is a holiday there" {
  expect pacific.ask("next shared hour with Honolulu after today")
    == "Apia: Tuesday 12 Jan, 08:00–09:00"
  expect pacific.ask("shared hours with Honolulu on Monday") == "Apia: No shared time"
  expect pacific.ask("next shared hour with Honolulu from 18 Jan")
    == "Apia: Wednesday 20 Jan, 08:00–09:00"
}

test "the overlap moves with the seasons" {
  expect pacific.ask("overlap with Auckland on 1 April") == "Apia: Thursday 1 Apr, 09:00–16:30"
  expect pacific.ask("overlap with Auckland on 5 April") == "Apia: Monday 5 Apr, 10:00–16:30"
  expect pacific.ask("next shared 7 hours with Auckland from 5 April")
    == "Apia: Monday 27 Sep, 09:00–16:00"
}

test "a week's shared hours are added up" {
  expect pacific.ask("shared hours with Honolulu next week") == "Apia: 32 hours in 4 stretches"
  expect pacific.ask("shared hours with Auckland, and Honolulu this week")
    == "Apia: 28 hours in 4 stretches"
}

expect pacific.ask("next 90 shared minutes with Auckland") == "Apia: Friday 8 Jan, 09:30–11:00"

test "“between” leaves home out, and answers in the first place" {
  expect pacific.ask("next two shared hours between Honolulu and Auckland after Thursday 3:01pm")
    == "Honolulu: Monday 11 Jan, 10:00–12:00"
}

test "“for” leaves home out too, and nobody is counted twice" {
  expect pacific.reply("shared hours for Honolulu and Auckland").answer()?.involved == [2, 1]
  expect pacific.reply("shared hours with Auckland, Apia and Auckland").answer()?.involved == [0, 1]
}

expect pacific.ask("next shared hour Auckland Monday") == "Apia: Monday 11 Jan, 09:00–10:00"

test "the next slot in a period that has begun starts no sooner than now" {
  period = each(
    "today",
    "this week",
    "on Friday",
    "after 10am",
    "from yesterday",
    "from 1 Jan 2020",
    "after first Monday of Jan 2027",
  )
  expect sample.ask("{each("next shared hour", "shared hour")} with Auckland {period}")
    == "Apia: Friday 8 Jan, 15:00–16:00"
}

test "a slot has to fit in what's left of its period" {
  expect sample.ask("next shared 90 minutes with Auckland this week")
    == "Apia: Friday 8 Jan, 15:00–16:30"
  expect sample.ask("next shared 2 hours with Auckland this week") == "Apia: No shared time"
  expect sample.ask("next shared 2 hours with Auckland from today")
    == "Apia: Monday 11 Jan, 09:00–11:00"
  expect sample.ask("next shared hour with Auckland this morning") == "Apia: No shared time"
}

test "“first” and a list cover the whole period, past or not" {
  expect sample.ask("{each("first", "when is the first")} shared hour with Auckland this week")
    == "Apia: Monday 4 Jan, 09:00–10:00"
  expect sample.ask("shared hours with Auckland this week")
    == "Apia: 37 hours 30 minutes in 5 stretches"
}

test "“No shared time” covers what's left of the period, or all of one that's over" {
  expect sample.answer("next shared 2 hours with Auckland this week").outcome.extent()
    == Span { from: utc("2027-01-08T02:00"), until: utc("2027-01-10T11:00") }
  expect sample.answer("next shared hour with Auckland this morning").outcome.extent()
    == Span { from: utc("2027-01-07T17:00"), until: utc("2027-01-07T23:00") }
}

test "a week with a clock change in it is an hour shorter or longer" {
  expect sample.answer("shared hours with Auckland this week").outcome.extent().minutes()
    == 7 * 1440
  for (now, change) in [("2027-09-22T00:00", -60), ("2027-03-31T00:00", 60)] {
    reply = pacific.at(utc(now)).reply("shared hours between Auckland and Apia this week")
    expect reply.answer()?.outcome.extent().minutes() == 7 * 1440 + change
  }
}

test "a slot with no end to its period is looked for through 366 days" {
  expect sample.answer("first shared 10 hours with Auckland from 1 Jan 2020").outcome.extent()
    == Span { from: utc("2019-12-31T11:00"), until: utc("2020-12-31T11:00") }
  expect sample.answer("next shared 10 hours with Auckland from 1 Jan 2020").outcome.extent()
    == Span { from: utc("2027-01-08T02:00"), until: utc("2028-01-09T02:00") }
}

test "a starting time that's skipped or repeated is flagged, even in the past" {
  expect sample.ask("next shared hour with Auckland after 27 Sep 2026 2:30 in Auckland")
    == "Auckland: 02:30 never happens"
  expect sample.ask("next shared hour with Auckland from 5 April 2026 2:30 in Auckland")
    == "Auckland: 02:30 happens twice"
}

test "“after that” finds the following slot" {
  expect pacific.ask(
    "next shared half hour with Auckland\nnext shared 90 min with Auckland after that"
  ) == "Apia: Friday 8 Jan, 10:00–11:30"
}

test "a search “after that” passes over the slot above, wherever it's shown" {
  lines = "next shared hour with Auckland from Monday\nnext shared hour with Auckland after that"
  expect sample.ask(lines) == "Apia: Monday 11 Jan, 10:00–11:00"
  expect sample.ask("{lines} to Honolulu") == "Honolulu: Sunday 10 Jan, 11:00–12:00"
}

test "a slot or a list is shown in the place after “to”" {
  expect sample.ask("next shared hour with Honolulu after Monday noon to Honolulu")
    == "Honolulu: Monday 11 Jan, 09:00–10:00"
  expect sample.ask("time in Seattle next shared hour with Auckland from Monday noon")
    == "Seattle: Sunday 10 Jan, 15:00–16:00"
  expect sample.ask("shared hours with Auckland from Monday noon to Honolulu")
    == "Honolulu: 37 hours 30 minutes in 6 stretches"
}

test "the season of the place that a slot is shown in is used, even if it starts after the search" {
  line = "next shared hour with Auckland after 13 March noon to Seattle"
  expect sample.ask(line) == "Seattle: Sunday 14 Mar, 13:00–14:00"
  expect sample.lines_used(line) == [1, 2, 4, 5, 6, 11, 12]
}

fn working_says(period: Str, words: Str) -> Bool {
  sample.answer("next shared hour with Auckland {period}").reasons
    .any(reason => reason.text.contains(words))
}

test "the working says when the period is wholly or partly over" {
  for period in ["this morning", "last week", "on 4 Jan 2027"] {
    expect working_says(period, "The period is over")
  }

  for period in ["today", "this week", "after 14:59", "from 1 Jan 2020"] {
    expect working_says(period, "The period is partly over")
  }

  for period in ["", "from 15:00", "tomorrow"] { expect not working_says(period, "The period is") }
}

test "a holiday is only said to be used if it was in the way" {
  expect pacific.lines_used("next shared hour with Honolulu from 18 Jan") == [1, 2, 8, 9, 10]
  expect pacific.lines_used("next shared hour with Honolulu from 20 Jan") == [1, 2, 8, 9]
  expect pacific.lines_used("next shared hour with Riyadh") == [1, 2, 11, 12]
}

test "a holiday is used if it cancels a night shift that would have run into the next day" {
  // Manila's Monday night shift meets Apia's Tuesday morning, from 03:00 in Manila.
  setting =
    pacific.adding("Manila is UTC+8\nManila works Mon 22:00-6:00 overnight\nManila closes 11 Jan")
  line = "next shared hour with Manila"
  expect setting.ask(line) == "Apia: Tuesday 19 Jan, 08:00–09:00"
  expect setting.lines_used(line) == [1, 2, 14, 15, 16]
}

test "a holiday that has gone by isn't in the way of the next slot" {
  expect sample.lines_used("first shared hour with Auckland from 1 Jan 2027") == [1, 2, 3, 4, 5, 6]
  expect sample.lines_used("next shared hour with Auckland from 1 Jan 2027") == [1, 2, 4, 5, 6]
  expect not sample.lines_used("next shared hour with Auckland on 1 Jan 2027").has(3)
}

test "a search that can't be made, or finds nothing, says so" {
  expect pacific.ask(each("next shared hour", "next shared hour with everyone"))
    == "Apia: No shared time"
  expect pacific.ask("next shared hour with Niue").starts_with("Niue has no working hours.")
  expect pacific.ask("next shared hour with Auckland and Oslo")
    .starts_with("“Oslo” isn’t one of your offices.")
  expect pacific.ask("next shared hour with Auckland after 31 Dec 2099")
    .starts_with("That falls outside")
  expect pacific.ask("next shared hour in Auckland").starts_with("Put “with” before an office")
  expect pacific.ask("next shared 0 minutes") == "Ask for at least one minute."
  expect pacific.ask("next shared hour with") == "The line ends where it needs a place."
  expect pacific.ask("next shared hour with Honolulu after 26 Sep 2:30 in Auckland")
    == "Auckland: 02:30 never happens"
}

expect Setting("Niue is UTC-11").ask("next shared hour") == "No office has working hours yet."

const no_deadline =
  "A search can’t say “by”: “on” picks a day, and a “next” slot is already the earliest."

test "a search or a list “by” some time is refused" {
  line = each(
    "next shared hour with Auckland by tomorrow",
    "next shared hour with Auckland by Wednesday",
    "next shared hour with Auckland after Monday by noon",
    "shared hours with Auckland by Wednesday",
  )
  expect sample_at_seven_past.ask(line) == no_deadline
}

test "“by” is read in other questions, and is no word of a search in a name or a remark" {
  setting = sample_at_seven_past.adding(
    "Stoke by Nayland is UTC+13\nStoke by Nayland works daily 9:00-17:00"
  )
  (line, reply) = each(
    ("next shared hour with Auckland on Wednesday", "Apia: Wednesday 13 Jan, 09:00–10:00"),
    ("next shared hour with Stoke by Nayland", "Apia: Friday 8 Jan, 15:07–16:07"),
    ("next shared hour with Auckland (by phone) # by Monday", "Apia: Friday 8 Jan, 15:07–16:07"),
    ("2 working days after Friday by noon", "Apia: Tuesday 12 Jan, 12:00"),
    ("Is Apia open by 9am Monday?", "Apia: Open until Monday 11 Jan, 16:30"),
    ("working hours until Monday by noon", "Apia: 5 hours 23 minutes"),
  )
  expect setting.ask(line) == reply
}

test "wherever a search or a list has a word for a deadline, it's never taken for its period" {
  asking = each("next shared hour", "first two shared hours", "shared hours", "overlap")
  party = each("", "with Auckland", "between Honolulu and Seattle")
  period = each(
    "",
    "tomorrow",
    "on Wednesday morning",
    "next week",
    "after Monday noon to Seattle",
    "from 2 working days after 15 Jan",
  )
  words = [asking] + "{party} {period}".words().list()
  expect sample_at_seven_past.reply(words.join(" ")) is :answered(_)
  for at in 0..=words.size {
    for deadline in ["by", "before", "until", "till", "no later than"] {
      line = "{words[..at].join(" ")} {deadline} {words[at..].join(" ")}"
      reply = sample_at_seven_past.reply(line)

      // After a length, "before" is part of a move.
      if deadline == "before" and at > 0 and words[at - 1] == "days" { continue }
      expect (line, reply is :refused(_)) == (line, true)
      if deadline == "by" { expect (line, reply) == (line, Reply.refused(no_deadline)) }
    }
  }
}
