import ../tests/helpers/generators { Count, Landmark, Link, Nudge, jumble, written }
import ../tests/helpers/pacific_model { City, busy_desks }
import ../tests/helpers/settings {
  Setting, friday_morning, minute_or_flag, new_year, out_of_years, pacific, utc,
}
import ../timekeeping/dates { date_of }
import ../timekeeping/moments { Span }
import ./summary { summary_of }
import ./wording { time_text }

// Half hours make it likely that a count starts or ends just as an office opens or closes.
type HalfHours = Int where 1 <= it <= 120

test "a count ends where a slow model's does, and measuring back gives its length" (
  landmark: Landmark,
  half_hours: i8,
  length: HalfHours,
  is_odd: Bool,
  is_back: Bool,
  city: City,
  other: City,
) {
  set_time_limit(120s)
  (start, count) = (utc(landmark.start) + 30 * Int(half_hours), 30 * length + Int(is_odd))
  zone = city.zone_rules()
  var end = start, left = count
  while left > 0 {
    if city.is_open_at(zone, if is_back { end - 1 } else { end }) { left -= 1 }
    end += if is_back { -1 } else { 1 }
  }

  typed = "{written(start + 780)} in Apia"
  way = if is_back { "before" } else { "after" }
  line = "{count} {city.name} working minutes {way} {typed} to {other.name}"
  answer = busy_desks.answer(line)
  expect answer.outcome == :moment(end)
  expect answer.tallies[0].stretches.sum(span => span.minutes()) == count

  // The answer is typed back in its own words, and then a minute nearer to the start.
  said_as = "{summary_of(answer.outcome, busy_desks.offices[Int(other)].clock)} in {other.name}"
  for nearer in 0..=1 {
    ends = if is_back {
      "{said_as} + {nearer} minutes and {typed}"
    } else {
      "{typed} and {said_as} - {nearer} minutes"
    }

    measured = busy_desks.reply("{city.name} working hours between {ends}")
    expect measured.answer()?.outcome is some(:length(minutes, _)) and minutes == count - nearer
  }
}

test "an office is open or closed for just as long as a slow model says" (
  landmark: Landmark,
  half_hours: i8,
  city: City,
) {
  (at, zone) = (utc(landmark.start) + 30 * Int(half_hours), city.zone_rules())
  is_open = city.is_open_at(zone, at)
  var until = at
  while city.is_open_at(zone, until) == is_open { until += 1 }
  expect busy_desks.at(friday_morning).outcome("Is {city.name} open {written(at + 780)} in Apia?")
    == :status(is_open, at, until)
}

test "wherever “Is it open” names its office, the reply is that of “Is A open”, flags included" (
  count: Count,
  landmark: Landmark,
  shift: i8,
  asked: City,
  other: City,
) {
  set_time_limit(120s)

  // In Auckland, these times fall in and around the skipped and repeated hours.
  reading = utc(landmark.start) + 720 + shift
  (day, time) = ("{date_of(reading / 1440)}", time_text(reading % 1440))
  above = "Friday noon in {other.name}"

  // The office is named at each "_" in turn.
  for gapped in [
    "_",
    "_ now _",
    "_ on {day} _ at {time} _",
    "_ {day} {time} _ (later) _",
    "_ {day} _ {time} in Auckland",
    "_ when it's {day} {time} in {other.name}",
    "_ {count} working hours after _ {day} {time} _",
    "_ {count} {other.name} working days before {day} {time}",
    "_ at closing _ next working day",
    "_ {count} hours after that _",
    "_ {day} _",
    "_ {day} _ to {other.name}",
  ] {
    pieces = gapped.split('_').list()
    meant = busy_desks.reply("{above}\nIs {asked.name} open {pieces.join("")}?")
    for gap in 1..pieces.size {
      line = "Is it open {pieces[..gap].join("")} in {asked.name} {pieces[gap..].join("")}?"
      expect (line, busy_desks.reply("{above}\n{line}")) == (line, meant)
    }
  }
}

test "whatever follows “Is it open in A” has the reply that it has after “Is A open”" (
  picks: List<u8>,
  asked: City,
) {
  set_time_limit(120s)
  above = each("Monday", "4 April 2:30 in Auckland (later)")
  rest = "{each("", "Friday", "26 Sep 2:30", "that")} {jumble(picks)}"
  setting = pacific.at(new_year)
  expect setting.replies("{above}\nIs it open in {asked.name} {rest}")
    == setting.replies("{above}\nIs {asked.name} open {rest}")
}

test "“Is A open when it's” is about the minute that “A when it's” gives, or has its flag" (
  link: Link,
  count: Count,
  landmark: Landmark,
  shift: i8,
  asked: City,
  other: City,
) {
  set_time_limit(120s)

  // In Auckland, these times fall in and around the skipped and repeated hours.
  reading = utc(landmark.start) + 720 + shift
  (day, time) = ("{date_of(reading / 1440)}", time_text(reading % 1440))

  // The second of these makes Auckland home.
  lines = pacific.rules.lines()
  setting = Setting(each(lines, lines[3..] + lines[..3]).join("\n"), now: new_year)
  above = each("Friday noon in {other.name}", "Friday in {other.name}", "Friday morning")
  for rest in [
    "~ {day} {time}",
    "~ {day} {time} (later)",
    "on {day} ~ {time}",
    "~ {day} {time} in {other.name}",
    "~ {day} {time} in {asked.name}",
    "~ {day} {time} in Auckland",
    "~ {count} working hours after {day} {time}",
    "~ {count} {other.name} working days before {day} {time}",
    "~ closing next working day",
    "~ in {count} days",
    "~ now",
    "~ that",
    "~ {count} working days after that at {time}",
    "~ {day}",
    "~ {day} morning",
  ].map(it => it.replace("~", link.words)) {
    meant = minute_or_flag(setting.reply("{above}\n{asked.name} {rest}"))
    for line in ["Is {asked.name} open {rest}?", "Is it open in {asked.name} {rest}?"] {
      reply = setting.reply("{above}\n{line}")
      expect (line, minute_or_flag(reply)) == (line, meant)
      expect (line, reply is :refused(_)) == (line, meant is none)
    }
  }
}

test "whatever follows “Is A open when it is” is read as it is after “A when it is”" (
  picks: List<u8>,
  asked: City,
) {
  set_time_limit(120s)
  rest = "{each("9am", "Friday", "that")} {jumble(picks).replace("\n", "")}"
  reply = pacific.reply("noon in Riyadh\nIs {asked.name} open when it is {rest}")
  meant = minute_or_flag(pacific.reply("noon in Riyadh\n{asked.name} when it is {rest}"))

  // The years may run out before the office next opens or closes.
  expect minute_or_flag(reply) == meant or reply == :refused(out_of_years)
}

// Each end that counts on from a measure's start, with "_" for its amount and "@" for a place.
// `spelled_out` says the same from "that".
table OnwardEnd | words: Str                       | spelled_out: Str {
  later         | "_ later"                        | "_ after that"
  after         | "_ after"                        | "_ after that"
  day_after     | "the day after"                  | "the day after that"
  next_working  | "next working day after"         | "next working day after that"
  there         | "_ in @ later"                   | "_ in @ after that"
  read_there    | "_ later in @"                   | "_ after that in @"
  timed         | "2:30 _ later"                   | "_ after that at 2:30"
  timed_after   | "_ after at closing"             | "_ after that at closing"
  two_moves     | "1 hour before _ later"          | "1 hour before _ after that"
  summed        | "_ after + 1 week"               | "_ after that + 1 week"
  offset        | "_ later, 1 hour before closing" | "1 hour before _ after that at closing"
}

test "an end that counts on from a measure's start is what “that” gives on a line under the start" (
  landmark: Landmark,
  nudge: Nudge,
  onward: OnwardEnd,
  count: Count,
  city: City,
  other: City,
) {
  set_time_limit(120s)
  day = "{date_of(utc(landmark.start) / 1440 + nudge)}"
  start = "{day} {each("", "morning", "2:30", "15:07", "24:00")} in {city.name}"
  for unit in ["hours", "days", "weeks", "working days", "working hours"] {
    end = onward.words.replace("_", "{count} {unit}").replace("@", other.name)
    spelled_out = onward.spelled_out.replace("_", "{count} {unit}").replace("@", other.name)
    replies = busy_desks.replies("{start}\n{spelled_out}")
    from = (replies[0].answer() else panic("it has an answer")).outcome.extent().from
    span = replies[1].answer().map(it => Span { from, until: it.outcome.extent().until })
    flag = replies.filter_map(it => it.answer()).first_where(it => it.is_flagged())?.outcome
    for ends in ["between {start} and {end}", "from {start} to {end}"] {
      line = "{other.name} working hours {ends}"
      outcome = busy_desks.outcome("noon in Niue\n{line}")
      if flag is not none {
        expect (line, outcome) == (line, flag)
      } else {
        measured = if span is some(it) and it.from <= it.until { span } else { none }
        expect (line, outcome.map(it => it.extent())) == (line, measured)
      }
    }
  }
}
