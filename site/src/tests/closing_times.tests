// “Opening” and “closing” as a time of day, and hours that are counted from them.
import ../reading/setup { read_setup }
import ../timekeeping/dates { date_of }
import ./helpers/generators { Count, Landmark, Nudge }
import ./helpers/pacific_model { City }
import ./helpers/settings {
  Setting, minute_or_flag, new_year, pacific, sample, sample_at_seven_past, short_fridays, utc,
}

test "closing time and the end of a day move along with the day" {
  expect pacific.ask("1 working day after Friday 24:00") == "Apia: Tuesday 12 Jan, 00:00"
  expect pacific.ask("close of business 1 working day after Saturday")
    == "Apia: Monday 11 Jan, 16:30"
  expect pacific.ask("opening next working day in Riyadh") == "Riyadh: Sunday 10 Jan, 08:00"
  expect pacific.ask("opening tomorrow") == "Apia doesn’t open on Saturday 9 Jan."
}

test "a day opens with its first shift and closes with its last, even after midnight" {
  rules = "Manila is UTC+8\nManila works Mon 22:00-6:00 overnight, 9:00-12:00"
  expect Setting(rules).ask("Monday opening") == "Manila: Monday 11 Jan, 09:00"
  expect Setting(rules).ask("Monday closing") == "Manila: Tuesday 12 Jan, 06:00"
}

test "a short day has a line of its own, and hours that touch it add to it" {
  setting =
    sample.adding("Suva is UTC+12\nSuva works Mon-Thu 9:00-17:00\nSuva works Fri 9:00-12:00")
  line = "closing Friday in Suva"
  expect setting.ask(line) == "Suva: Friday 8 Jan, 12:00"
  expect setting.adding("Suva works Fri 12:00-14:00").ask(line) == "Suva: Friday 8 Jan, 14:00"
}

test "a line's own stretches add up if they touch or lie apart, in any order" {
  (hours, closing) = each(
    ("Mon-Thu 9:00-17:00, Fri 9:00-12:00", "Friday 8 Jan, 12:00"),
    ("Mon-Fri 12:00-17:00, 9:00-12:00", "Friday 8 Jan, 17:00"),
    ("daily 9:00-9:00 overnight", "Saturday 9 Jan, 09:00"),
  )
  setting = sample.adding("Suva is UTC+12\nSuva works {hours}")
  expect read_setup(setting.rules).problems.is_empty()
  expect setting.ask("closing Friday in Suva") == "Suva: {closing}"
}

test "hours before closing that follow a day are counted from the closing of the day that's reached" {
  (line, reply) = each(
    ("1 working day after Thursday in Suva, 1 hour before closing", "Friday 15 Jan, 11:00"),
    ("1 working day after Thursday in Suva, 1 working hour before closing", "Friday 15 Jan, 11:00"),
    ("Thursday in Suva + 1 day, 1 hour before closing", "Friday 15 Jan, 11:00"),
    ("2 working days after Friday in Suva, 1 hour before closing", "Tuesday 12 Jan, 16:00"),
    ("next working day after Thursday 1 hour before the Suva close", "Friday 15 Jan, 11:00"),
    ("Thursday in Suva, the day after, 1 hour before closing", "Friday 15 Jan, 11:00"),
    ("Thursday in Suva + 1 day, 10 minutes after 1 hour before closing", "Friday 15 Jan, 11:10"),
    ("Wednesday in Suva + 2 days, 1 hour before closing + 3 days", "Monday 18 Jan, 11:00"),
    (
      "2 working hours after 1 day after Thursday in Suva, 1 hour after closing",
      "Monday 18 Jan, 11:00",
    ),
  )
  expect short_fridays.ask(line) == "Suva: {reply}"
}

test "hours from the opening or closing of the day that's reached don't need an open start" {
  (hours, time) = each(("1 hour before closing", "15:30"), ("1 hour after opening", "09:00"))
  expect sample_at_seven_past.ask("2 working days after Saturday, {hours}")
    == "Apia: Tuesday 12 Jan, {time}"
}

test "hours before closing that start a count are counted from the starting day's closing" {
  (line, reply) = each(
    ("1 working day after 1 hour before closing Thursday in Suva", "Friday 15 Jan, 16:00"),
    ("1 working day after 1 hour before closing in Suva", "Monday 11 Jan, 11:00"),
    ("Thursday in Suva, 1 working day after 1 hour before closing", "Friday 15 Jan, 16:00"),
    ("Thursday in Suva, 1 hour before closing + 1 working day", "Friday 15 Jan, 16:00"),
    ("+ 1 working day, 1 hour before closing Thursday in Suva", "Friday 15 Jan, 16:00"),
    ("4 working hours after Thursday in Suva, 1 hour after closing", "Monday 18 Jan, 10:00"),
  )
  expect short_fridays.ask(line) == "Suva: {reply}"
}

test "hours before closing wait for their day in every kind of question" {
  (line, reply) = each(
    (
      "Is Suva open 1 working day after Thursday, 1 hour before closing?",
      "Suva: Open until Friday 15 Jan, 12:00",
    ),
    (
      "working hours in Suva until 1 working day after Thursday, 1 hour before closing",
      "Suva: 34 hours",
    ),
    (
      "next shared 30 minutes with Suva after 1 working day after Thursday in Suva, 1 hour before closing",
      "Apia: Friday 15 Jan, 12:00–12:30",
    ),
  )
  expect short_fridays.ask(line) == reply
}

// No two days of Riyadh's week have the same hours, and Auckland's Sunday opens as its clocks
// change.
const uneven_weeks = """
  {pacific.rules}
  Auckland works Sun 2:30-12:00, Sat 22:00-2:15 overnight
  Honolulu works Fri 17:00-19:30, Mon 6:00-8:00
  Riyadh works Sun 7:00-8:00, Mon 16:00-17:00, Tue 5:00-6:00, Wed 22:00-3:00 overnight
  """

// Each way to go on from a day, "_", to another. "#" is a number.
table DayMove  | words: Str {
  after        | "# working days after _"
  before       | "# days before _"
  next_after   | "next working day after _"
  plus         | "_ + # days"
  minus        | "_ minus # working days"
  later        | "_, # days later"
  within       | "_ in # weeks"
  next_working | "_, next working day"
  day_after    | "_, the day after"
}

type DayMoves = List<(DayMove, Count)> where it.size <= 3

table Edge          | words: Str {
  closing           | "closing"
  closing_time      | "closing time"
  close             | "the close"
  cob               | "COB"
  close_of_business | "close of business"
  end_of_business   | "the end of business"
  opening           | "opening"
  open              | "open"
  start_of_business | "start of business"
}

test "hours before or after a day's opening or closing are counted from that day “at” it" (
  landmark: Landmark,
  nudge: Nudge,
  moves: DayMoves,
  count: Count,
  is_back: Bool,
  edge: Edge,
  city: City,
) {
  set_time_limit(120s)
  date = "{date_of(utc(landmark.start) / 1440 + nudge)}"
  var day = each("{date} in {city.name}", "that", "next working day in {city.name}")
  for (move, number) in moves { day = move.words.replace("#", "{number}").replace("_", day) }

  setting = Setting(uneven_weeks, now: new_year)
  above = "{date} in {city.name}"
  for unit in ["hours", "minutes", "working hours", "business minutes"] {
    amount = "{count} {unit} {if is_back { "before" } else { "after" }}"
    line = "{day}, {amount} {edge.words}"
    replies = setting.replies("{above}\n{day}, at {edge.words}\n{amount} that")
    meant = if replies[1].answer()?.is_flagged() == true { replies[1] } else { replies[2] }
    reply = setting.reply("{above}\n{line}")
    expect (line, minute_or_flag(reply)) == (line, minute_or_flag(meant))
  }
}
