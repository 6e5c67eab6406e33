import ../reading/setup { read_setup }
import ../tests/helpers/settings {
  Setting, pacific, sample, sample_at_seven_past, short_fridays, utc,
}

test "the afternoon and the evening last six hours each" {
  expect pacific.ask("Monday afternoon") == "Apia: Monday 11 Jan, 12:00–18:00"
  expect pacific.ask("Monday evening") == "Apia: Monday 11 Jan, 18:00–24:00"
}

test "a day is counted from today in the place that's named" {
  expect pacific.ask("tomorrow") == "Apia: Saturday 9 Jan"
  expect pacific.ask("tomorrow in Honolulu") == "Honolulu: Friday 8 Jan"
  expect pacific.ask("Friday") == "Apia: Friday 8 Jan"
  expect pacific.ask("next Friday") == "Apia: Friday 15 Jan"
  expect pacific.ask("next Friday in Honolulu") == "Honolulu: Friday 8 Jan"
  expect pacific.ask("last Friday") == "Apia: Friday 1 Jan"
  expect pacific.ask("Sunday next week") == "Apia: Sunday 17 Jan"
  expect pacific.ask("7 Jan in Honolulu") == "Honolulu: Thursday 7 Jan"
  expect pacific.ask("Thursday 7 Jan") == "Apia: Thursday 7 Jan"
}

test "a date with no year is its first from 60 days before today, where it's read" {
  (line, reply, year) = each(
    ("24 Dec", "Apia: Thursday 24 Dec", 2026),
    ("9 Nov", "Apia: Monday 9 Nov", 2026),
    ("8 Nov", "Apia: Monday 8 Nov", 2027),
    ("8 Nov in Honolulu", "Honolulu: Sunday 8 Nov", 2026),
    ("7 Nov in Honolulu", "Honolulu: Sunday 7 Nov", 2027),
    ("8 Nov noon to Honolulu", "Honolulu: Sunday 7 Nov, 13:00", 2027),
    ("first Mon of Jan", "Apia: Monday 4 Jan", 2027),
    ("29 Feb", "Apia: Tuesday 29 Feb", 2028),
    ("4 working hours after 7 Jan 3pm", "Apia: Friday 8 Jan, 10:30", 2027),
    ("2 working days after 7 Jan", "Apia: Monday 11 Jan", 2027),
    ("next shared hour with Auckland on 7 Jan", "Apia: No shared time", 2027),
    ("Is Seattle open 6 Jan noon?", "Seattle: Open until Wednesday 6 Jan, 17:00", 2027),
  )
  expect sample.ask_with_year(line) == (reply, year)
}

test "Easter is the one that has just passed, for 60 days" {
  expect pacific.at(utc("2027-05-27T00:00")).ask("Easter") == "Apia: Sunday 28 Mar"
  expect pacific.at(utc("2027-05-28T00:00")).ask("Easter") == "Apia: Sunday 16 Apr"
}

test "a weekday has to match a date that has just passed, or else its next occurrence" {
  expect sample.ask_with_year("Thursday 24 Dec") == ("Apia: Thursday 24 Dec", 2026)
  expect sample.ask_with_year("Friday 24 Dec") == ("Apia: Friday 24 Dec", 2027)
  expect sample.ask("Monday 24 Dec")
    == "That date is a Thursday in 2026 and a Friday in 2027, not a Monday."
  expect sample.ask("Friday 24 Dec 2026") == "In 2026 that date is a Thursday, not a Friday."
  expect sample.ask("Sunday 8 Nov") == "In 2027 that date is a Monday, not a Sunday."
}

test "closing time and the end of a day move along with the day" {
  expect pacific.ask("1 working day after Friday 24:00") == "Apia: Tuesday 12 Jan, 00:00"
  expect pacific.ask("close of business 1 working day after Saturday")
    == "Apia: Monday 11 Jan, 16:30"
  expect pacific.ask("opening next working day in Riyadh") == "Riyadh: Sunday 10 Jan, 08:00"
  expect pacific.ask("opening tomorrow") == "Apia doesn’t open on Saturday 9 Jan."
}

test "over a clock change, a day keeps the time and 24 hours don't" {
  expect pacific.ask("3 April noon in Auckland + 1 day") == "Auckland: Sunday 4 Apr, 12:00"
  expect pacific.ask("3 April noon in Auckland + 24 hours") == "Auckland: Sunday 4 Apr, 11:00"
  expect pacific.ask("90 minutes ago") == "Apia: Friday 8 Jan, 08:00"
}

test "“that” goes on from the line above, but not from one that's in doubt" {
  expect pacific.ask("Friday noon in Honolulu\n\n# then\n2 hours after that")
    == "Honolulu: Friday 8 Jan, 14:00"
  expect pacific.ask("Monday in Honolulu\nthat at 9am") == "Honolulu: Monday 11 Jan, 09:00"
  expect pacific.ask("Monday in Honolulu\nthat in Apia")
    == "This needs a time of day, such as noon or 9:00."
  expect pacific.ask("4 April 2:30 in Auckland\nthat")
    == "“That” needs the line above to have one clear time."
  expect pacific.ask("noon\nnonsense\nthat") == "“That” needs an answer on the line above."
}

test "a line that can't be answered says why" {
  expect pacific.ask("noon in Oslo")
    == "“Oslo” isn’t one of your offices. You can add it at the top."
  expect pacific.ask("next working day in Niue").starts_with("Niue has no working hours.")
  expect pacific.ask("Oslo is UTC+1") == "This line describes an office, so it belongs at the top."
  expect Setting("").ask("noon") == "Add an office at the top first."
  expect pacific.ask("in 99999999 {each("hours", "weeks", "working days")}")
    == "That falls outside the notepad’s years, 1970 to 2099."
}

test "an answer names the lines that it used, and no others" {
  expect pacific.lines_used("two working days after Friday noon in Honolulu") == [8, 9]
  expect pacific.lines_used("two working days after 15 Jan noon in Honolulu\nthat in Apia")
    == [1, 8, 9, 10]
  expect pacific.lines_used("1 July 2027 noon in Auckland") == [4]

  // Waitangi Day is a Saturday that year, so it makes no difference.
  expect pacific.lines_used("1 working day after 5 Feb 2027 in Auckland") == [4, 5, 6]
}

test "a long run of holidays is cut short in the working, but all of their lines are used" {
  rules =
    "Suva is UTC+12\nSuva works daily 9am-5pm\nSuva closes 11 Jan to 15 Jan\nSuva closes 16 Jan"
  answer = Setting(rules).answer("1 working day after 10 Jan")
  expect answer.lines_used() == [1, 2, 3, 4]
  expect answer.reasons.any(
    reason => reason.text.contains("Thursday 14 Jan (Holiday) and 2 more days,")
  )
}

test "the reasons tell the whole story" {
  answer = pacific.reply("two working days after 15 Jan noon in Honolulu to Apia").answer()
  expect answer?.reasons.map(reason => reason.text) == [
    "It’s now Thursday 7 Jan, 10:30 in Honolulu.",
    "On Friday 15 Jan, 12:00, Honolulu is at UTC−10.",
    "Count 2 working days forward on Honolulu’s calendar: Tuesday 19 Jan and Wednesday 20 Jan.",
    "Pass over Monday 18 Jan (King Day), when Honolulu is closed.",
    "On Wednesday 20 Jan, 12:00, Honolulu is at UTC−10.",
    "At that moment, it’s Thursday 21 Jan, 11:00 in Apia, at UTC+13.",
  ]
}

test "a day opens with its first shift and closes with its last, even after midnight" {
  rules = "Manila is UTC+8\nManila works Mon 22:00-6:00 overnight, 9:00-12:00"
  expect Setting(rules).ask("Monday opening") == "Manila: Monday 11 Jan, 09:00"
  expect Setting(rules).ask("Monday closing") == "Manila: Tuesday 12 Jan, 06:00"
}

test "“before” and “after” count from a day that's itself named by a move" {
  expect sample.ask("the day before next working day") == "Apia: Sunday 10 Jan, 15:00"
  expect sample.ask("1 working day after 2 days ago") == "Apia: Thursday 7 Jan, 15:00"
  expect sample.ask("1 working day after Friday in 1 week in Honolulu")
    == "Honolulu: Tuesday 19 Jan"

  // Today is a short Friday, and its closing time has nothing to do with Monday's.
  rules = "Apia is UTC+13\nApia works Mon-Thu 8:00-16:30, Fri 8:00-12:00"
  expect Setting(rules).ask("1 hour before close of business next working day")
    == "Apia: Monday 11 Jan, 15:30"
}

test "wide or Arabic digits are a number, but not with a sign or a point among them" {
  expect sample.ask("{each("５", "٥")} working days after noon") == "Apia: Friday 15 Jan, 12:00"
  line = each("－５ working days after noon", "１.５ hours after noon", "١.٥ hours ago", "9:－５")
  expect pacific.reply(line) is :refused(_)
}

test "“that” after a slot or a morning is its start" {
  above = each("Monday morning", "next shared hour with Auckland from Monday")
  start = sample.answer(above).outcome.extent().from
  expect sample.answer("{above}\nthat to Honolulu").outcome == :moment(start)
  expect sample.answer("{above}\n30 minutes after that").outcome == :moment(start + 30)
}

test "an office's name in parentheses is where the time is read, but another remark is ignored" {
  expect sample.ask("Friday noon ({each("Honolulu", "Honolulu time")})")
    == "Honolulu: Friday 8 Jan, 12:00"
  expect sample.ask("Friday noon (call Honolulu)") == "Apia: Friday 8 Jan, 12:00"
  expect sample.ask("4 Apr 2:30 (Auckland)") == "Auckland: 02:30 happens twice"
  expect sample.ask("4 Apr 2:30 (Auckland) (later)") == "Auckland: Sunday 4 Apr, 02:30 (later)"
}

test "a short day has a line of its own, and hours that touch it add to it" {
  setting =
    sample.adding("Suva is UTC+12\nSuva works Mon-Thu 9:00-17:00\nSuva works Fri 9:00-12:00")
  line = "closing Friday in Suva"
  expect setting.ask(line) == "Suva: Friday 8 Jan, 12:00"
  expect setting.adding("Suva works Fri 12:00-14:00").ask(line) == "Suva: Friday 8 Jan, 14:00"
}

test "a line's own stretches add up if they touch or lie apart, in any order" {
  (hours, closing) = each(
    ("Mon-Thu 9:00-17:00, Fri 9:00-12:00", "Friday 8 Jan, 12:00"),
    ("Mon-Fri 12:00-17:00, 9:00-12:00", "Friday 8 Jan, 17:00"),
    ("daily 9:00-9:00 overnight", "Saturday 9 Jan, 09:00"),
  )
  setting = sample.adding("Suva is UTC+12\nSuva works {hours}")
  expect read_setup(setting.rules).problems.is_empty()
  expect setting.ask("closing Friday in Suva") == "Suva: {closing}"
}

test "hours before closing that follow a day are counted from the closing of the day that's reached" {
  (line, reply) = each(
    ("1 working day after Thursday in Suva, 1 hour before closing", "Friday 15 Jan, 11:00"),
    ("1 working day after Thursday in Suva, 1 working hour before closing", "Friday 15 Jan, 11:00"),
    ("Thursday in Suva + 1 day, 1 hour before closing", "Friday 15 Jan, 11:00"),
    ("2 working days after Friday in Suva, 1 hour before closing", "Tuesday 12 Jan, 16:00"),
    ("next working day after Thursday 1 hour before the Suva close", "Friday 15 Jan, 11:00"),
    ("Thursday in Suva, the day after, 1 hour before closing", "Friday 15 Jan, 11:00"),
    ("Thursday in Suva + 1 day, 10 minutes after 1 hour before closing", "Friday 15 Jan, 11:10"),
    ("Wednesday in Suva + 2 days, 1 hour before closing + 3 days", "Monday 18 Jan, 11:00"),
    (
      "2 working hours after 1 day after Thursday in Suva, 1 hour after closing",
      "Monday 18 Jan, 11:00",
    ),
  )
  expect short_fridays.ask(line) == "Suva: {reply}"
}

test "with such hours, it doesn't matter that the starting day is closed" {
  (hours, time) = each(("1 hour before closing", "15:30"), ("1 hour after opening", "09:00"))
  expect sample_at_seven_past.ask("2 working days after Saturday, {hours}")
    == "Apia: Tuesday 12 Jan, {time}"
}

test "hours before closing that start a count are counted from the starting day's closing" {
  (line, reply) = each(
    ("1 working day after 1 hour before closing Thursday in Suva", "Friday 15 Jan, 16:00"),
    ("1 working day after 1 hour before closing in Suva", "Monday 11 Jan, 11:00"),
    ("Thursday in Suva, 1 working day after 1 hour before closing", "Friday 15 Jan, 16:00"),
    ("Thursday in Suva, 1 hour before closing + 1 working day", "Friday 15 Jan, 16:00"),
    ("+ 1 working day, 1 hour before closing Thursday in Suva", "Friday 15 Jan, 16:00"),
    ("4 working hours after Thursday in Suva, 1 hour after closing", "Monday 18 Jan, 10:00"),
  )
  expect short_fridays.ask(line) == "Suva: {reply}"
}
