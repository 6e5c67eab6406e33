// A shared slot that starts “on the hour” or “on the half hour”.
import ./helpers/settings { pacific, sample, sample_at_seven_past }

const with_mumbai =
  sample_at_seven_past.adding("Mumbai is UTC+5:30\nMumbai works Mon-Fri 7:00-15:00")

test "a slot on the half hour waits for it, and “that” is its start" {
  line = "next shared hour with Auckland on the {each("half hour", "Half-Hour")}"
  expect sample_at_seven_past.ask(line) == "Apia: Friday 8 Jan, 15:30–16:30"
  expect sample_at_seven_past.ask("{line}\n30 minutes before that") == "Apia: Friday 8 Jan, 15:00"
}

test "a slot can start at any minute, unless it asks for a mark outside its remarks" {
  expect sample_at_seven_past.ask(
    "next shared hour with Auckland{each("", " (on the hour)", " # on the hour")}"
  ) == "Apia: Friday 8 Jan, 15:07–16:07"
}

test "“the half hour after” a time, with no “on”, is a move of 30 minutes" {
  expect sample_at_seven_past.ask("the half hour after Friday 3:10pm")
    == "Apia: Friday 8 Jan, 15:40"
}

test "a slot on the hour keeps its length, so it may have to wait for a later stretch" {
  expect sample_at_seven_past.ask("next shared hour with Auckland on the hour")
    == "Apia: Monday 11 Jan, 09:00–10:00"
  expect sample_at_seven_past.ask("next shared 30 minutes with Auckland on the hour")
    == "Apia: Friday 8 Jan, 16:00–16:30"
}

test "a slot on the hour has to fit in its period, which may come before the mark or after it" {
  words = each("today on the hour", "on the hour today", "on the hour, on Friday")
  expect sample_at_seven_past.ask("next shared hour with Auckland {words}")
    == "Apia: No shared time"
  expect sample_at_seven_past.ask("first shared hour with Auckland {words}")
    == "Apia: Friday 8 Jan, 09:00–10:00"
}

test "a start that's already on the mark is kept, even if it's this minute" {
  line = "next shared 45 minutes with Seattle after Tuesday"
  expect sample_at_seven_past.ask("{line} 9:10 on the hour") == "Apia: Tuesday 12 Jan, 10:00–10:45"
  expect sample_at_seven_past.ask("{line} 9:10 on the half hour")
    == "Apia: Tuesday 12 Jan, 09:30–10:15"
  for words in ["on the hour", "on the half hour"] {
    expect sample_at_seven_past.ask("{line} 9:00 {words}") == "Apia: Tuesday 12 Jan, 09:00–09:45"
    expect sample.ask("next shared hour with Auckland {words}") == "Apia: Friday 8 Jan, 15:00–16:00"
  }
}

test "“on the half hour after” a time isn't a move of 30 minutes" {
  line = "next shared 30 minutes between Honolulu and Seattle"
  expect sample_at_seven_past.ask("{line} on the half hour after Friday 2:10pm")
    == "Honolulu: Friday 8 Jan, 14:30–15:00"
  expect sample_at_seven_past.ask("{line} on the hour after Friday 2:10pm")
    == "Honolulu: Monday 11 Jan, 08:00–08:30"
}

test "the marks are on the clock of the office that the search is answered in" {
  expect with_mumbai.ask("next shared hour with Mumbai on Monday on the hour")
    == "Apia: Monday 11 Jan, 15:00–16:00"
  expect with_mumbai.ask("next shared hour between Mumbai and Apia on Monday on the hour")
    == "Mumbai: Monday 11 Jan, 07:00–08:00"
}

test "“to” a place only converts a slot on the hour, and never moves it" {
  line = each(
    "next shared hour with Mumbai after Monday noon on the hour to Mumbai",
    "next shared hour with Mumbai after Monday noon to Mumbai on the hour",
    "next shared hour with Mumbai on the hour after Monday noon to Mumbai",
    "time in Mumbai next shared hour with Mumbai after Monday noon on the hour",
  )
  expect with_mumbai.ask(line) == "Mumbai: Monday 11 Jan, 07:30–08:30"
}

test "a search of every office can ask for a mark" {
  line =
    "next shared hour {each("on the hour", "with everyone on the hour", "on the hour next week")}"
  expect sample_at_seven_past.ask(line) == "Apia: Tuesday 12 Jan, 09:00–10:00"
}

test "a mark is refused unless it ends a slot's line or leads up to its period" {
  line = each(
    "shared hours with Auckland _",
    "overlap with Auckland _ today",
    "Friday 3:10pm _",
    "_ after Friday 3:10pm",
    "_",
    "Is Seattle open _?",
    "working hours until Monday _",
    "What time is it in Seattle _?",
    "next shared hour with Auckland on the hour _",
    "next shared hour with Auckland _ today on the half hour",
    "_ next shared hour with Auckland",
    "next shared hour _ with Auckland",
    "next shared hour with Auckland after Monday _ in Honolulu",
  )
  expect sample_at_seven_past.ask(line.replace("_", each("on the hour", "on the half hour")))
    == "Only a “next” or “first” shared slot can be “on the hour” or “on the half hour”. Say one of them once, at the end of the line or just before its period."
}

test "a line with both a mark and “by” is refused for “by” just if it's a search with one mark" {
  (line, start) = each(
    ("next shared hour by Monday on the hour", "A search can’t say “by”"),
    ("shared hours by Monday on the hour", "A search can’t say “by”"),
    ("by Monday next shared hour on the hour", "A search can’t say “by”"),
    ("Is Seattle open on the hour by Monday?", "Only a “next” or “first” shared slot"),
    ("next shared hour by Monday on the hour on the hour", "Only a “next” or “first” shared slot"),
  )
  expect sample_at_seven_past.ask(line).starts_with(start)
}

test "the working says which starts were allowed, whether or not a slot is found" {
  (line, allowed) = each(
    ("hour with Auckland", none),
    ("hour with Auckland on the hour", some(":00 on Apia’s")),
    ("hour between Seattle and Apia on the half hour", some(":00 or :30 on Seattle’s")),
    ("hour with Auckland after noon on the hour to Seattle", some(":00 on Apia’s")),
    ("2 hours with Auckland today on the hour", some(":00 on Apia’s")),
    ("hour with Auckland yesterday on the hour", some(":00 on Apia’s")),
  )
  expect sample.reasons("next shared {line}").filter(text => text.starts_with("Only"))
    == if allowed is some(marks) { ["Only allow a start at {marks} clock."] } else { [] }
}

test "a holiday isn't in the way if no slot on the mark would have fitted in it" {
  // Apia's Tuesday 19 January is King Day in Honolulu, and their shared hours end at 16:00.
  line = "next shared 45 minutes with Honolulu after 19 Jan 15:07"
  expect pacific.lines_used(line) == [1, 2, 8, 9, 10]
  expect pacific.lines_used("{line} on the half hour") == [1, 2, 8, 9]
  expect pacific.lines_used("{line.replace("45", "30")} on the half hour") == [1, 2, 8, 9, 10]
}
