import ../tests/helpers/settings { Setting, pacific, sample, sample_at_seven_past, utc }
import ./replies { Reply }

test "the next shared hour starts when the later office opens, or now if both are open" {
  expect pacific.at(utc("2027-01-07T19:15")).ask("next shared hour with Auckland")
    == "Apia: Friday 8 Jan, 09:00–10:00"
  expect pacific.ask("next shared hour with Auckland") == "Apia: Friday 8 Jan, 09:30–10:30"
}

test "Apia's Monday is no use for Honolulu, and nor is a holiday there" {
  expect pacific.ask("next shared hour with Honolulu after today")
    == "Apia: Tuesday 12 Jan, 08:00–09:00"
  expect pacific.ask("shared hours with Honolulu on Monday") == "Apia: No shared time"
  expect pacific.ask("next shared hour with Honolulu from 18 Jan")
    == "Apia: Wednesday 20 Jan, 08:00–09:00"
}

test "the overlap moves with the seasons" {
  expect pacific.ask("overlap with Auckland on 1 April") == "Apia: Thursday 1 Apr, 09:00–16:30"
  expect pacific.ask("overlap with Auckland on 5 April") == "Apia: Monday 5 Apr, 10:00–16:30"
  expect pacific.ask("next shared 7 hours with Auckland from 5 April")
    == "Apia: Monday 27 Sep, 09:00–16:00"
}

test "a week's shared hours are added up" {
  expect pacific.ask("shared hours with Honolulu next week") == "Apia: 32 hours in 4 stretches"
  expect pacific.ask("shared hours with Auckland, and Honolulu this week")
    == "Apia: 28 hours in 4 stretches"
}

test "“between” leaves home out, and answers in the first place" {
  expect pacific.ask("next two shared hours between Honolulu and Auckland after Thursday 3:01pm")
    == "Honolulu: Monday 11 Jan, 10:00–12:00"
}

test "“for” leaves home out too, and nobody is counted twice" {
  expect pacific.reply("shared hours for Honolulu and Auckland").answer()?.involved == [2, 1]
  expect pacific.reply("shared hours with Auckland, Apia and Auckland").answer()?.involved == [0, 1]
}

expect pacific.ask("next shared hour Auckland Monday") == "Apia: Monday 11 Jan, 09:00–10:00"

test "“after that” finds the following slot" {
  expect pacific.ask(
    "next shared half hour with Auckland\nnext shared 90 min with Auckland after that"
  ) == "Apia: Friday 8 Jan, 10:00–11:30"
}

test "a search that can't be made, or finds nothing, says so" {
  expect pacific.ask(each("next shared hour", "next shared hour with everyone"))
    == "Apia: No shared time"
  expect pacific.ask("next shared hour with Niue").starts_with("Niue has no working hours.")
  expect pacific.ask("next shared hour with Auckland and Oslo")
    .starts_with("“Oslo” isn’t one of your offices.")
  expect pacific.ask("next shared hour with Auckland after 31 Dec 2099")
    .starts_with("That falls outside")
  expect pacific.ask("next shared hour in Auckland").starts_with("Put “with” before an office")
  expect pacific.ask("next shared 0 minutes") == "Ask for at least one minute."
  expect pacific.ask("next shared hour with") == "The line ends where it needs a place."
  expect pacific.ask("next shared hour with Honolulu after 26 Sep 2:30 in Auckland")
    == "Auckland: 02:30 never happens"
}

test "a holiday is only said to be used if it was in the way" {
  expect pacific.lines_used("next shared hour with Honolulu from 18 Jan") == [1, 2, 8, 9, 10]
  expect pacific.lines_used("next shared hour with Honolulu from 20 Jan") == [1, 2, 8, 9]
  expect pacific.lines_used("next shared hour with Riyadh") == [1, 2, 11, 12]
}

test "a holiday is used if it cancels a night shift that would have run into the next day" {
  // Manila's Monday night shift meets Apia's Tuesday morning, from 03:00 in Manila.
  setting =
    pacific.adding("Manila is UTC+8\nManila works Mon 22:00-6:00 overnight\nManila closes 11 Jan")
  line = "next shared hour with Manila"
  expect setting.ask(line) == "Apia: Tuesday 19 Jan, 08:00–09:00"
  expect setting.lines_used(line) == [1, 2, 14, 15, 16]
}

test "the next slot in a period that has begun starts no sooner than now" {
  period = each(
    "today",
    "this week",
    "on Friday",
    "after 10am",
    "from yesterday",
    "from 1 Jan 2020",
    "after first Monday of Jan 2027",
  )
  expect sample.ask("{each("next shared hour", "shared hour")} with Auckland {period}")
    == "Apia: Friday 8 Jan, 15:00–16:00"
}

test "a slot has to fit in what's left of its period" {
  expect sample.ask("next shared 90 minutes with Auckland this week")
    == "Apia: Friday 8 Jan, 15:00–16:30"
  expect sample.ask("next shared 2 hours with Auckland this week") == "Apia: No shared time"
  expect sample.ask("next shared 2 hours with Auckland from today")
    == "Apia: Monday 11 Jan, 09:00–11:00"
  expect sample.ask("next shared hour with Auckland this morning") == "Apia: No shared time"
}

fn working_says(period: Str, words: Str) -> Bool {
  sample.answer("next shared hour with Auckland {period}").reasons
    .any(reason => reason.text.contains(words))
}

test "the working says when the period is wholly or partly over" {
  for period in ["this morning", "last week", "on 4 Jan 2027"] {
    expect working_says(period, "The period is over")
  }

  for period in ["today", "this week", "after 14:59", "from 1 Jan 2020"] {
    expect working_says(period, "The period is partly over")
  }

  for period in ["", "from 15:00", "tomorrow"] { expect not working_says(period, "The period is") }
}

test "“first” and a list cover the whole period, past or not" {
  expect sample.ask("{each("first", "when is the first")} shared hour with Auckland this week")
    == "Apia: Monday 4 Jan, 09:00–10:00"
  expect sample.ask("shared hours with Auckland this week")
    == "Apia: 37 hours 30 minutes in 5 stretches"
}

test "a starting time that's skipped or repeated is flagged, even in the past" {
  expect sample.ask("next shared hour with Auckland after 27 Sep 2026 2:30 in Auckland")
    == "Auckland: 02:30 never happens"
  expect sample.ask("next shared hour with Auckland from 5 April 2026 2:30 in Auckland")
    == "Auckland: 02:30 happens twice"
}

test "a holiday that has gone by isn't in the way of the next slot" {
  expect sample.lines_used("first shared hour with Auckland from 1 Jan 2027") == [1, 2, 3, 4, 5, 6]
  expect sample.lines_used("next shared hour with Auckland from 1 Jan 2027") == [1, 2, 4, 5, 6]
  expect not sample.lines_used("next shared hour with Auckland on 1 Jan 2027").has(3)
}

test "“No shared time” covers what's left of the period, or all of one that's over" {
  expect sample.answer("next shared 2 hours with Auckland this week").outcome.extent()
    == Span { from: utc("2027-01-08T02:00"), until: utc("2027-01-10T11:00") }
  expect sample.answer("next shared hour with Auckland this morning").outcome.extent()
    == Span { from: utc("2027-01-07T17:00"), until: utc("2027-01-07T23:00") }
}

const minutes_per_week = 7 * 1440

test "a week with a clock change in it is an hour shorter or longer" {
  expect sample.answer("shared hours with Auckland this week").outcome.extent().minutes()
    == minutes_per_week
  for (now, change) in [("2027-09-22T00:00", -60), ("2027-03-31T00:00", 60)] {
    reply = pacific.at(utc(now)).reply("shared hours between Auckland and Apia this week")
    expect reply.answer()?.outcome.extent().minutes() == minutes_per_week + change
  }
}

test "a slot with no end to its period is looked for through 366 days" {
  expect sample.answer("first shared 10 hours with Auckland from 1 Jan 2020").outcome.extent()
    == Span { from: utc("2019-12-31T11:00"), until: utc("2020-12-31T11:00") }
  expect sample.answer("next shared 10 hours with Auckland from 1 Jan 2020").outcome.extent()
    == Span { from: utc("2027-01-08T02:00"), until: utc("2028-01-09T02:00") }
}

expect pacific.ask("next 90 shared minutes with Auckland") == "Apia: Friday 8 Jan, 09:30–11:00"
expect Setting("Niue is UTC-11").ask("next shared hour") == "No office has working hours yet."

test "a slot or a list is shown in the place after “to”" {
  expect sample.ask("next shared hour with Honolulu after Monday noon to Honolulu")
    == "Honolulu: Monday 11 Jan, 09:00–10:00"
  expect sample.ask("time in Seattle next shared hour with Auckland from Monday noon")
    == "Seattle: Sunday 10 Jan, 15:00–16:00"
  expect sample.ask("shared hours with Auckland from Monday noon to Honolulu")
    == "Honolulu: 37 hours 30 minutes in 6 stretches"
}

test "the season of the place that a slot is shown in is used, even if it starts after the search" {
  line = "next shared hour with Auckland after 13 March noon to Seattle"
  expect sample.ask(line) == "Seattle: Sunday 14 Mar, 13:00–14:00"
  expect sample.lines_used(line) == [1, 2, 4, 5, 6, 11, 12]
}

test "a search “after that” passes over the slot above, wherever it's shown" {
  lines = "next shared hour with Auckland from Monday\nnext shared hour with Auckland after that"
  expect sample.ask(lines) == "Apia: Monday 11 Jan, 10:00–11:00"
  expect sample.ask("{lines} to Honolulu") == "Honolulu: Sunday 10 Jan, 11:00–12:00"
}

const with_mumbai =
  sample_at_seven_past.adding("Mumbai is UTC+5:30\nMumbai works Mon-Fri 7:00-15:00")

test "a slot on the half hour waits for it, and “that” is its start" {
  line = "next shared hour with Auckland on the {each("half hour", "Half-Hour")}"
  expect sample_at_seven_past.ask(line) == "Apia: Friday 8 Jan, 15:30–16:30"
  expect sample_at_seven_past.ask("{line}\n30 minutes before that") == "Apia: Friday 8 Jan, 15:00"
}

test "a line without the words is answered as before" {
  expect sample_at_seven_past.ask(
    "next shared hour with Auckland{each("", " (on the hour)", " # on the hour")}"
  ) == "Apia: Friday 8 Jan, 15:07–16:07"
  expect sample_at_seven_past.ask("the half hour after Friday 3:10pm")
    == "Apia: Friday 8 Jan, 15:40"
}

test "a slot on the hour keeps its length, so it may have to wait for a later stretch" {
  expect sample_at_seven_past.ask("next shared hour with Auckland on the hour")
    == "Apia: Monday 11 Jan, 09:00–10:00"
  expect sample_at_seven_past.ask("next shared 30 minutes with Auckland on the hour")
    == "Apia: Friday 8 Jan, 16:00–16:30"
}

test "a slot on the hour has to fit in its period, which may stand on either side of the words" {
  words = each("today on the hour", "on the hour today", "on the hour, on Friday")
  expect sample_at_seven_past.ask("next shared hour with Auckland {words}")
    == "Apia: No shared time"
  expect sample_at_seven_past.ask("first shared hour with Auckland {words}")
    == "Apia: Friday 8 Jan, 09:00–10:00"
}

test "a start that's already on the mark is kept, even if it's this minute" {
  line = "next shared 45 minutes with Seattle after Tuesday"
  expect sample_at_seven_past.ask("{line} 9:10 on the hour") == "Apia: Tuesday 12 Jan, 10:00–10:45"
  expect sample_at_seven_past.ask("{line} 9:10 on the half hour")
    == "Apia: Tuesday 12 Jan, 09:30–10:15"
  for words in ["on the hour", "on the half hour"] {
    expect sample_at_seven_past.ask("{line} 9:00 {words}") == "Apia: Tuesday 12 Jan, 09:00–09:45"
    expect sample.ask("next shared hour with Auckland {words}") == "Apia: Friday 8 Jan, 15:00–16:00"
  }
}

test "“on the half hour after” a time isn't a move of 30 minutes" {
  line = "next shared 30 minutes between Honolulu and Seattle"
  expect sample_at_seven_past.ask("{line} on the half hour after Friday 2:10pm")
    == "Honolulu: Friday 8 Jan, 14:30–15:00"
  expect sample_at_seven_past.ask("{line} on the hour after Friday 2:10pm")
    == "Honolulu: Monday 11 Jan, 08:00–08:30"
}

test "the marks are on the clock of the office that the search is answered in" {
  expect with_mumbai.ask("next shared hour with Mumbai on Monday on the hour")
    == "Apia: Monday 11 Jan, 15:00–16:00"
  expect with_mumbai.ask("next shared hour between Mumbai and Apia on Monday on the hour")
    == "Mumbai: Monday 11 Jan, 07:00–08:00"
}

test "“to” a place only converts a slot on the hour, and never moves it" {
  line = each(
    "next shared hour with Mumbai after Monday noon on the hour to Mumbai",
    "next shared hour with Mumbai after Monday noon to Mumbai on the hour",
    "next shared hour with Mumbai on the hour after Monday noon to Mumbai",
    "time in Mumbai next shared hour with Mumbai after Monday noon on the hour",
  )
  expect with_mumbai.ask(line) == "Mumbai: Monday 11 Jan, 07:30–08:30"
}

test "a search of every office takes the words too" {
  line =
    "next shared hour {each("on the hour", "with everyone on the hour", "on the hour next week")}"
  expect sample_at_seven_past.ask(line) == "Apia: Tuesday 12 Jan, 09:00–10:00"
}

test "the words are refused anywhere else, and the message says where they can be used" {
  line = each(
    "shared hours with Auckland _",
    "overlap with Auckland _ today",
    "Friday 3:10pm _",
    "_ after Friday 3:10pm",
    "_",
    "Is Seattle open _?",
    "working hours until Monday _",
    "What time is it in Seattle _?",
    "next shared hour with Auckland on the hour _",
    "next shared hour with Auckland _ today on the half hour",
    "_ next shared hour with Auckland",
    "next shared hour _ with Auckland",
    "next shared hour with Auckland after Monday _ in Honolulu",
  )
  expect sample_at_seven_past.ask(line.replace("_", each("on the hour", "on the half hour")))
    == "Only a “next” or “first” shared slot can be “on the hour” or “on the half hour”. Say one of them once, at the end of the line or just before its period."
}

test "the working says which starts were allowed, whether or not a slot is found" {
  (line, allowed) = each(
    ("hour with Auckland", none),
    ("hour with Auckland on the hour", some(":00 on Apia’s")),
    ("hour between Seattle and Apia on the half hour", some(":00 or :30 on Seattle’s")),
    ("hour with Auckland after noon on the hour to Seattle", some(":00 on Apia’s")),
    ("2 hours with Auckland today on the hour", some(":00 on Apia’s")),
    ("hour with Auckland yesterday on the hour", some(":00 on Apia’s")),
  )
  expect sample.reasons("next shared {line}").filter(text => text.starts_with("Only"))
    == if allowed is some(marks) { ["Only allow a start at {marks} clock."] } else { [] }
}

test "a holiday isn't in the way if no slot on the mark would have fitted in it" {
  // Apia's Tuesday 19 January is King Day in Honolulu, and their shared hours end at 16:00.
  line = "next shared 45 minutes with Honolulu after 19 Jan 15:07"
  expect pacific.lines_used(line) == [1, 2, 8, 9, 10]
  expect pacific.lines_used("{line} on the half hour") == [1, 2, 8, 9]
  expect pacific.lines_used("{line.replace("45", "30")} on the half hour") == [1, 2, 8, 9, 10]
}

const no_deadline =
  "A search can’t say “by”: “on” picks a day, and a “next” slot is already the earliest."

test "a search or a list “by” some time is refused" {
  line = each(
    "next shared hour with Auckland by tomorrow",
    "next shared hour with Auckland by Wednesday",
    "next shared hour with Auckland after Monday by noon",
    "shared hours with Auckland by Wednesday",
  )
  expect sample_at_seven_past.ask(line) == no_deadline
}

test "“by” is still read in other questions, and is no word of a search in a name or a remark" {
  setting = sample_at_seven_past.adding(
    "Stoke by Nayland is UTC+13\nStoke by Nayland works daily 9:00-17:00"
  )
  (line, reply) = each(
    ("next shared hour with Auckland on Wednesday", "Apia: Wednesday 13 Jan, 09:00–10:00"),
    ("next shared hour with Stoke by Nayland", "Apia: Friday 8 Jan, 15:07–16:07"),
    ("next shared hour with Auckland (by phone) # by Monday", "Apia: Friday 8 Jan, 15:07–16:07"),
    ("2 working days after Friday by noon", "Apia: Tuesday 12 Jan, 12:00"),
    ("Is Apia open by 9am Monday?", "Apia: Open until Monday 11 Jan, 16:30"),
    ("working hours until Monday by noon", "Apia: 5 hours 23 minutes"),
  )
  expect setting.ask(line) == reply
}

test "wherever a search or a list has a word for a deadline, it's never taken for its period" {
  asking = each("next shared hour", "first two shared hours", "shared hours", "overlap")
  party = each("", "with Auckland", "between Honolulu and Seattle")
  period = each(
    "",
    "tomorrow",
    "on Wednesday morning",
    "next week",
    "after Monday noon to Seattle",
    "from 2 working days after 15 Jan",
  )
  words = [asking] + "{party} {period}".words().list()
  expect sample_at_seven_past.reply(words.join(" ")) is :answered(_)
  for at in 0..=words.size {
    for deadline in ["by", "before", "until", "till", "no later than"] {
      line = "{words[..at].join(" ")} {deadline} {words[at..].join(" ")}"
      reply = sample_at_seven_past.reply(line)

      // After a length, "before" is part of a move.
      if deadline == "before" and at > 0 and words[at - 1] == "days" { continue }
      expect (line, reply is :refused(_)) == (line, true)
      if deadline == "by" { expect (line, reply) == (line, Reply.refused(no_deadline)) }
    }
  }
}
