// “Is Seattle open?” and “Is it open in Seattle?”
import ../answers/wording { time_text }
import ../timekeeping/dates { date_of }
import ./helpers/generators { Count, Landmark, Link, jumble, written }
import ./helpers/pacific_model { City, busy_desks }
import ./helpers/settings {
  Setting, friday_afternoon, friday_morning, lunch_break, minute_or_flag, new_year, night_desk,
  out_of_years, pacific, sample, sample_at_seven_past, utc,
}

test "“Is A open?” gives its next closing, or else its next opening" {
  (line, reply) = each(
    ("Is Seattle open?", "Seattle: Closed until Friday 8 Jan, 09:00"),
    ("Is Honolulu open now?", "Honolulu: Open until Thursday 7 Jan, 17:00"),
    ("Is Honolulu open at 9am 19 Jan in Apia?", "Honolulu: Closed until Tuesday 19 Jan, 08:00"),
    ("Is Apia open at 16:29?", "Apia: Open until Friday 8 Jan, 16:30"),
    ("Is Apia open at 16:30?", "Apia: Closed until Monday 11 Jan, 08:00"),
    ("Is Seattle open Friday 9am?", "Seattle: Open until Friday 8 Jan, 17:00"),
    ("Is Honolulu open in 2 hours?", "Honolulu: Closed until Friday 8 Jan, 08:00"),
    ("Is Honolulu open 1 day from now?", "Honolulu: Open until Friday 8 Jan, 17:00"),
    ("Monday 9am\nIs Honolulu open at that time?", "Honolulu: Closed until Monday 11 Jan, 08:00"),
  )
  expect sample.ask(line) == reply
}

test "“Is it open” asks about the first office that its line names, or else home" {
  (rest, reply) = each(
    ("in Seattle", "Seattle: Closed until Friday 8 Jan, 09:00"),
    ("in Seattle now", "Seattle: Closed until Friday 8 Jan, 09:00"),
    ("(Seattle)", "Seattle: Closed until Friday 8 Jan, 09:00"),
    ("at 3pm in Seattle", "Seattle: Open until Thursday 7 Jan, 17:00"),
    ("at 3pm Seattle time", "Seattle: Open until Thursday 7 Jan, 17:00"),
    ("in Seattle at 9am Monday in Apia", "Seattle: Closed until Monday 11 Jan, 09:00"),
    ("in Seattle when it's 9am Monday in Apia", "Seattle: Closed until Monday 11 Jan, 09:00"),
    ("on Monday in Seattle at 9am Apia time", "Seattle: Closed until Monday 11 Jan, 09:00"),
    ("in 2 hours in Honolulu", "Honolulu: Closed until Friday 8 Jan, 08:00"),
    ("", "Apia: Open until Friday 8 Jan, 16:30"),
    ("at 5pm", "Apia: Closed until Monday 11 Jan, 08:00"),
    ("in Auckland 26 Sep 2:30", "Auckland: 02:30 never happens"),
  )
  expect sample.ask("Is it open {rest}?") == reply
}

test "an office that “Is it open” names in a move is also the one that's counted in" {
  // Counted in Apia, this would be Monday noon there, and Sunday in Honolulu.
  expect sample.ask("Is it open 1 Honolulu working day after 16 Jan noon in Apia?")
    == "Honolulu: Open until Tuesday 19 Jan, 17:00"
}

test "with no office named, “Is it open” at “that” asks about the place of the line above" {
  above = "Friday 4pm in Seattle"
  expect sample.ask("{above}\nIs it open at that time?")
    == "Seattle: Open until Friday 8 Jan, 17:00"
  expect sample.ask("{above}\nIs it open 1 hour after that?")
    == "Seattle: Closed until Monday 11 Jan, 09:00"
  expect sample.ask("{above}\nIs it open at that time in Honolulu?")
    == "Honolulu: Open until Friday 8 Jan, 17:00"
  expect sample.ask("{above}\nIs it open?") == "Apia: Open until Friday 8 Jan, 16:30"
  expect sample.ask("Is it open at that time?") == "“That” needs an answer on the line above."
}

test "“Is it open” on a day with no time gives that day's opening time" {
  expect sample.ask("Is it open {each("in Seattle Friday", "Friday in Seattle")}?")
    == "Seattle: Friday 8 Jan, 09:00"
  expect sample.ask("Is it open Monday?") == "Apia: Monday 11 Jan, 08:00"
  expect sample.ask("Is it open Monday to Seattle?") == "Seattle: Sunday 10 Jan, 11:00"
  expect sample.ask("Monday in Seattle\nIs it open on that?") == "Seattle: Monday 11 Jan, 09:00"
}

test "“Is it open” names no office with “to”, or with a name that isn't one" {
  expect sample.ask("Is it open {each("", "at noon")} to Seattle?")
    .starts_with("This can’t be converted to another place.")
  expect sample.ask("Is it open in Oslo?").starts_with("“Oslo” isn’t one of your offices.")
}

test "“A open” and “When is A open?” give today's opening time" {
  line = each("Seattle open", "When is Seattle open?", "When is it open in Seattle?")
  expect sample.ask(line) == "Seattle: Thursday 7 Jan, 09:00"
}

test "an office that's called IT is the first that “Is IT open” names" {
  expect sample.adding("IT is UTC\nIT works daily 9:00-17:00").ask("Is IT open?")
    == "IT: Closed until Friday 8 Jan, 09:00"
}

test "“that” is the time after “until”" {
  expect sample.ask("Is Seattle open?\nthat to Apia") == "Apia: Saturday 9 Jan, 06:00"
  expect sample.ask("Is Seattle open?\nthat") == "Seattle: Friday 8 Jan, 09:00"
  expect sample.ask("Is Honolulu open?\nworking hours until that") == "Honolulu: 1 hour"
  expect sample.ask("Is Seattle open?\nnext shared hour with Seattle after that")
    == "Apia: Tuesday 12 Jan, 08:00–09:00"
}

test "“Is A open” on a day with no time gives that day's opening time" {
  expect sample.ask("Is Seattle open {each("Friday", "tomorrow", "next working day", "in 1 day")}?")
    == "Seattle: Friday 8 Jan, 09:00"
  expect sample.ask("Is Seattle open Friday to Apia?") == "Apia: Saturday 9 Jan, 06:00"
  expect sample.ask("Is Seattle open Sunday?") == "Seattle doesn’t open on Sunday 10 Jan."
  expect sample.ask("Monday in Seattle\nIs Seattle open on that?")
    == "Seattle: Monday 11 Jan, 09:00"
}

test "hours that touch are one stretch, but a break isn't" {
  expect lunch_break.ask("Is Suva open Monday 10am?") == "Suva: Open until Monday 11 Jan, 12:00"
  expect lunch_break.adding("Suva works Mon 12:00-13:00").ask("Is Suva open Monday 10am?")
    == "Suva: Open until Monday 11 Jan, 17:00"
  expect Setting("Suva is UTC+12\nSuva works Mon-Fri 0:00-24:00", now: friday_afternoon)
      .ask("Is Suva open Monday 10am?")
    == "Suva: Open until Saturday 16 Jan, 00:00"
}

const always_open = sample.adding("Suva is UTC+12\nSuva works daily 0:00-24:00")

test "if nothing changes for 366 days, it's just open or closed, and “that” is refused" {
  (closures, state) = each(("", "Open"), ("Suva closes 1 Jan 2027 to 1 Jan 2029", "Closed"))
  setting = always_open.adding(closures)
  expect setting.ask("Is Suva open?") == "Suva: {state}"
  expect setting.ask("Is Suva open?\n{each("that", "that to Apia")}")
    == "“That” needs the line above to have one clear time."
}

test "a change counts if it comes in less than 366 days" {
  setting = always_open.adding("Suva closes 11 Jan 2028")
  expect setting.ask("Is Suva open 10 Jan 0:00?") == "Suva: Open"
  expect setting.ask("Is Suva open 10 Jan 0:01?") == "Suva: Open until Tuesday 11 Jan, 00:00"
}

test "a time in doubt is flagged, and not called open or closed" {
  expect night_desk.ask("Is Auckland open 26 Sep 2:30?") == "Auckland: 02:30 never happens"
  line = "Is Apia open 4 Apr 2:30 in Auckland?"
  expect night_desk.ask(line) == "Auckland: 02:30 happens twice"
  expect night_desk.ask("{line} (later)") == "Apia: Closed until Monday 5 Apr, 08:00"
}

test "a question about opening that can't be answered says why" {
  expect pacific.ask("Is Niue open?").starts_with("Niue has no working hours.")
  expect pacific.ask("Is Apia open Friday morning?")
    == "This needs a time of day, such as noon or 9:00."
  expect pacific.ask("Is Apia open {each("", "at noon")} to Honolulu?")
    .starts_with("This can’t be converted to another place.")
  expect sample.ask("Is Apia open 31 Dec 2099 noon?") == "Apia: Open until Thursday 31 Dec, 16:30"
  expect sample.ask("Is Apia open 31 Dec 2099 5pm?") == out_of_years
  expect sample.ask("Is Honolulu open 1 Jan 1970 noon in Apia?") == out_of_years
  expect always_open.ask("Is Suva open 1 Dec 2099 noon?") == out_of_years
}

test "the working says when the office next opens, and names a holiday in the way" {
  line = "Is Honolulu open at 9am 19 Jan in Apia?"
  expect sample.reasons(line)[2..] == [
    "On Monday 18 January 2027, 10:00, Honolulu is closed. It next opens on Tuesday 19 January 2027, 08:00.",
    "Pass over Monday 18 Jan (MLK Day), when Honolulu is closed.",
  ]
  expect sample.lines_used(line) == [1, 8, 9, 10]
}

test "after “when it's”, the time is home's" {
  (line, reply) = each(
    ("Is Seattle open when it's Monday 9am?", "Seattle: Closed until Monday 11 Jan, 09:00"),
    ("Is it open in Seattle when it's Monday 9am?", "Seattle: Closed until Monday 11 Jan, 09:00"),
    ("Is Seattle open on Monday when it’s 9am?", "Seattle: Closed until Monday 11 Jan, 09:00"),
    ("Is Honolulu open when it is Saturday 9am?", "Honolulu: Open until Friday 8 Jan, 17:00"),
    ("Is Auckland open when it's 26 Sep 2:30?", "Auckland: Closed until Monday 27 Sep, 09:00"),
    ("Is Seattle open when it's next working day?", "Seattle: Closed until Monday 11 Jan, 09:00"),
  )
  expect sample_at_seven_past.ask(line) == reply
}

test "after “when it's”, a day with no time is refused" {
  asking = each("Is Seattle open", "Is Apia open", "Is it open in Seattle", "Is it open")
  expect sample_at_seven_past.ask("Monday\n{asking} when it's {each("Monday", "that")}?")
    == "This needs a time of day, such as noon or 9:00."
}

test "a place or “that” after “when it's” is where the time is read, even in the office asked about" {
  line = each(
    "Is Seattle open at 9am Monday?",
    "Is Seattle open when it's Monday 9am in Seattle?",
    "Is it open when it's Monday 9am in Seattle?",
    "Is it open when it is Monday 9am (Seattle)?",
    "Monday in Seattle\nIs Seattle open when it's 9am on that?",
  )
  expect sample_at_seven_past.ask(line) == "Seattle: Open until Monday 11 Jan, 17:00"
  expect sample_at_seven_past.ask(
    "Is {each("Auckland", "it")} open when it's 26 Sep 2:30 in Auckland?"
  ) == "Auckland: 02:30 never happens"
}

test "“Is A open when it's” is about the minute that “A when it's” gives, or has its flag" (
  link: Link,
  count: Count,
  landmark: Landmark,
  shift: i8,
  asked: City,
  other: City,
) {
  set_time_limit(120s)

  // In Auckland, these times fall in and around the skipped and repeated hours.
  reading = utc(landmark.start) + 720 + shift
  (day, time) = ("{date_of(reading / 1440)}", time_text(reading % 1440))

  // The second of these makes Auckland home.
  lines = pacific.rules.lines()
  setting = Setting(each(lines, lines[3..] + lines[..3]).join("\n"), now: new_year)
  above = each("Friday noon in {other.name}", "Friday in {other.name}", "Friday morning")
  for rest in [
    "~ {day} {time}",
    "~ {day} {time} (later)",
    "on {day} ~ {time}",
    "~ {day} {time} in {other.name}",
    "~ {day} {time} in {asked.name}",
    "~ {day} {time} in Auckland",
    "~ {count} working hours after {day} {time}",
    "~ {count} {other.name} working days before {day} {time}",
    "~ closing next working day",
    "~ in {count} days",
    "~ now",
    "~ that",
    "~ {count} working days after that at {time}",
    "~ {day}",
    "~ {day} morning",
  ].map(it => it.replace("~", link.words)) {
    meant = minute_or_flag(setting.reply("{above}\n{asked.name} {rest}"))
    for line in ["Is {asked.name} open {rest}?", "Is it open in {asked.name} {rest}?"] {
      reply = setting.reply("{above}\n{line}")
      expect (line, minute_or_flag(reply)) == (line, meant)
      expect (line, reply is :refused(_)) == (line, meant is none)
    }
  }
}

test "whatever follows “Is A open when it is” is read as it is after “A when it is”" (
  picks: List<u8>,
  asked: City,
) {
  set_time_limit(120s)
  rest = "{each("9am", "Friday", "that")} {jumble(picks).replace("\n", "")}"
  reply = pacific.reply("noon in Riyadh\nIs {asked.name} open when it is {rest}")
  meant = minute_or_flag(pacific.reply("noon in Riyadh\n{asked.name} when it is {rest}"))

  // The years may run out before the office next opens or closes.
  expect minute_or_flag(reply) == meant or reply == :refused(out_of_years)
}

test "wherever “Is it open” names its office, the reply is that of “Is A open”, flags included" (
  count: Count,
  landmark: Landmark,
  shift: i8,
  asked: City,
  other: City,
) {
  set_time_limit(120s)

  // In Auckland, these times fall in and around the skipped and repeated hours.
  reading = utc(landmark.start) + 720 + shift
  (day, time) = ("{date_of(reading / 1440)}", time_text(reading % 1440))
  above = "Friday noon in {other.name}"

  // The office is named at each "_" in turn.
  for gapped in [
    "_",
    "_ now _",
    "_ on {day} _ at {time} _",
    "_ {day} {time} _ (later) _",
    "_ {day} _ {time} in Auckland",
    "_ when it's {day} {time} in {other.name}",
    "_ {count} working hours after _ {day} {time} _",
    "_ {count} {other.name} working days before {day} {time}",
    "_ at closing _ next working day",
    "_ {count} hours after that _",
    "_ {day} _",
    "_ {day} _ to {other.name}",
  ] {
    pieces = gapped.split('_').list()
    meant = busy_desks.reply("{above}\nIs {asked.name} open {pieces.join("")}?")
    for gap in 1..pieces.size {
      line = "Is it open {pieces[..gap].join("")} in {asked.name} {pieces[gap..].join("")}?"
      expect (line, busy_desks.reply("{above}\n{line}")) == (line, meant)
    }
  }
}

test "whatever follows “Is it open in A” has the reply that it has after “Is A open”" (
  picks: List<u8>,
  asked: City,
) {
  set_time_limit(120s)
  above = each("Monday", "4 April 2:30 in Auckland (later)")
  rest = "{each("", "Friday", "26 Sep 2:30", "that")} {jumble(picks)}"
  setting = pacific.at(new_year)
  expect setting.replies("{above}\nIs it open in {asked.name} {rest}")
    == setting.replies("{above}\nIs {asked.name} open {rest}")
}

test "an office is open or closed for just as long as a slow model says" (
  landmark: Landmark,
  half_hours: i8,
  city: City,
) {
  (at, zone) = (utc(landmark.start) + 30 * Int(half_hours), city.zone_rules())
  is_open = city.is_open_at(zone, at)
  var until = at
  while city.is_open_at(zone, until) == is_open { until += 1 }
  expect busy_desks.at(friday_morning).outcome("Is {city.name} open {written(at + 780)} in Apia?")
    == :status(is_open, at, until)
}
