import ../tests/helpers/generators { Base, Count, Landmark, Length, Link, Nudge, jumble, written }
import ../tests/helpers/pacific_model { City, busy_desks, next_with_date_of }
import ../tests/helpers/settings { Setting, friday_morning, new_year, out_of_years, pacific, utc }
import ../timekeeping/dates { date_of }
import ../timekeeping/moments { Span }
import ./answer { Outcome }
import ./summary { summary_of }
import ./wording { date_text, time_text }

type Shape =
  | conversion
  | hours
  | days
  | working_days_on
  | working_days_back
  | working_hours_on
  | working_minutes_back
  | measure
  | measure_to_a_time
  | measure_since
  | open_or_closed
  | slot
  | slot_on_a_day
  | slot_on_a_mark
  | overlap

test "counting before or after some words is counting from the answer to those words" (
  base: Base,
  inner: (Count, Length),
  outer: (Count, Length),
  is_back: Bool,
  city: City,
) {
  words = "{base.words.replace("_", "{inner.0} {inner.1.words}")} in {city.name}"
  move = "{outer.0} {outer.1.words} {if is_back { "before" } else { "after" }}"
  in_two_lines = pacific.outcome("{words}\n{move} that") else panic("it has an answer")
  expect (move, words, pacific.outcome("{move} {words}")) == (move, words, in_two_lines)
}

fn question(shape: Shape, count: Count, start: Str, other: City) -> Text {
  match shape {
    :conversion => "{start} to {other.name}"
    :hours => "{count} hours after {start}"
    :days => "{count} days before {start}"
    :working_days_on => "{count} working days after {start}"
    :working_days_back => "{count} {other.name} working days before {start}"
    :working_hours_on => "{count} working hours after {start}"
    :working_minutes_back => "{count * 100} {other.name} working minutes before {start}"
    :measure => "{other.name} working hours from {start} to {count * 9} hours after {start}"
    :measure_to_a_time => "{other.name} working hours between {start} and 24:00"
    :measure_since => "{other.name} working hours since {count} Jan"
    :open_or_closed => "Is {other.name} open {start}?"
    :slot => "next shared {count * 40} minutes with {other.name} after {start}"
    :slot_on_a_day => "next shared hour with {other.name} on {count} April 2027"
    :slot_on_a_mark =>
      "next shared {count * 40} minutes with {other.name} on the hour after {start}"
    :overlap => "shared hours with {other.name} from {start}"
  }
}

test "an answer stays the same without the lines that it didn't use" (
  shape: Shape,
  count: Count,
  landmark: Landmark,
  half_hours: i8,
  city: City,
  other: City,
) {
  line = question(
    shape,
    count,
    "{written(utc(landmark.start) + 30 * Int(half_hours))} in {city.name}",
    other,
  )

  // By the second of these, most of the periods have begun or are over.
  now = each(friday_morning, utc("2027-04-07T00:00"))
  answer = pacific.at(now).answer(line)
  var kept = ""
  for index, rule in pacific.rules.lines() {
    // A flag stops the working before it reaches the other place, whose name still has to be known.
    names_other = answer.is_flagged()
      and rule.lower_ascii().starts_with("{other.name} is")
      and not rule.contains("from")
    kept.add(if answer.lines_used().has(index + 1) or names_other { "{rule}\n" } else { "\n" })
  }

  expect Setting(kept, now: now).outcome(line) == answer.outcome
}

test "no jumble of words makes it panic" (picks: List<u8>) { _ = pacific.reply(jumble(picks)) }

test "no jumble of words after a question about working time makes it panic" (picks: List<u8>) {
  start =
    each("working hours since", "working hours from Friday to", "is Auckland open", "is it open")
  _ = pacific.reply("{start} {jumble(picks)}")
}

const awkward_names = """
  {pacific.rules}
  São Paulo is UTC-3
  São Paulo works Mon-Fri 9:00-17:00
  Auckland Airport is UTC+11
  Island is UTC+1
  Island Time is UTC+2
  """

// Lines with a gap, "_", wherever "in" and a place may go.
const gapped_lines: [Str] = [
  "_",
  "Friday noon _",
  "_ Friday noon",
  "Friday _ noon to Riyadh",
  "Friday noon in Riyadh _",
  "2 working days _ after Friday noon in Riyadh",
  "Friday noon + 2 hours in Riyadh _",
  "next working day _",
  "4 Apr 2:30 _ (later)",
  "26 Sep 2:30 (ish) _",
  "What time is it _ when it's Monday 9am?",
  "next shared hour with Auckland after Monday noon _",
]

test "parentheses with just an office's name read as “in” it, and with more as nothing" {
  setting = Setting(awkward_names, now: new_year)
  name = each("Auckland", "honolulu", "sao  Paulo", "Auckland Airport", "Island Time")
  for line in gapped_lines {
    meant = setting.replies(line.replace("_", "in {name}"))
    for note in ["({name})", "( {name} )", "({name} time)", "({name} TIME)"] {
      typed = line.replace("_", note)
      expect (typed, setting.replies(typed)) == (typed, meant)
    }

    plain = setting.replies(line.replace("_", ""))
    for remark in ["call {name}", "{name} team", "{name} time zone", "{name} #2", "time", ""] {
      typed = line.replace("_", "({remark})")
      expect (typed, setting.replies(typed)) == (typed, plain)
    }
  }
}

// Half hours make it likely that a count starts or ends just as an office opens or closes.
type HalfHours = Int where 1 <= it <= 120

test "a count ends where a slow model's does, and measuring back gives its length" (
  landmark: Landmark,
  half_hours: i8,
  length: HalfHours,
  is_odd: Bool,
  is_back: Bool,
  city: City,
  other: City,
) {
  set_time_limit(120s)
  (start, count) = (utc(landmark.start) + 30 * Int(half_hours), 30 * length + Int(is_odd))
  zone = city.zone_rules()
  var end = start, left = count
  while left > 0 {
    if city.is_open_at(zone, if is_back { end - 1 } else { end }) { left -= 1 }
    end += if is_back { -1 } else { 1 }
  }

  typed = "{written(start + 780)} in Apia"
  way = if is_back { "before" } else { "after" }
  line = "{count} {city.name} working minutes {way} {typed} to {other.name}"
  answer = busy_desks.answer(line)
  expect answer.outcome == :moment(end)
  expect answer.tallies[0].stretches.sum(span => span.minutes()) == count

  // The answer is typed back in its own words, and then a minute nearer to the start.
  said_as = "{summary_of(answer.outcome, busy_desks.offices[Int(other)].clock)} in {other.name}"
  for nearer in 0..=1 {
    ends = if is_back {
      "{said_as} + {nearer} minutes and {typed}"
    } else {
      "{typed} and {said_as} - {nearer} minutes"
    }

    measured = busy_desks.reply("{city.name} working hours between {ends}")
    expect measured.answer()?.outcome is some(:length(minutes, _)) and minutes == count - nearer
  }
}

test "an office is open or closed for just as long as a slow model says" (
  landmark: Landmark,
  half_hours: i8,
  city: City,
) {
  (at, zone) = (utc(landmark.start) + 30 * Int(half_hours), city.zone_rules())
  is_open = city.is_open_at(zone, at)
  var until = at
  while city.is_open_at(zone, until) == is_open { until += 1 }
  expect busy_desks.at(friday_morning).outcome("Is {city.name} open {written(at + 780)} in Apia?")
    == :status(is_open, at, until)
}

// Each question that a date can stand in, with "_" for the date and "@" for its place.
const dated_lines: [Str] = [
  "_ in @",
  "_ 2:30 in @ to Niue",
  "closing _ in @",
  "2 working days after _ in @",
  "4 @ working hours after _ 3pm",
  "@ working hours between _ 3pm and now",
  "working hours from _ in @ to Friday",
  "Apia working hours since _ noon in @",
  "working hours until _ 24:00 in @",
  "Is @ open _ noon?",
  "Is @ open _?",
  "first shared hour between @ and Auckland on _",
  "shared hours with Auckland from _ in @",
]

type DaysAgo = Int where 0 <= it <= 60

// Any hour in five years, which take in a leap day.
type HourFrom2027 = Int where 0 <= it < 5 * 366 * 24

test "in every question, a date from the last 60 days means the same with or without its year" (
  hour: HourFrom2027,
  drawn: DaysAgo,
  city: City,
) {
  set_time_limit(120s)
  now = new_year + 60 * hour
  setting = pacific.at(now)
  for days_ago in [0, drawn, 60] {
    day = (now + city.offset_at(now)) / 1440 - days_ago
    for line in dated_lines.map(it => it.replace("@", city.name)) {
      bare = setting.reply(line.replace("_", date_text(day))).answer()
      full = setting.reply(line.replace("_", "{date_of(day)}")).answer()
      expect (line, bare?.place, bare?.outcome) == (line, full?.place, full?.outcome)
    }
  }
}

test "a date with no year is the day that a slow model finds, with any weekday or none" (
  hour: HourFrom2027,
  drawn: i8,
  city: City,
) {
  set_time_limit(120s)
  now = new_year + 60 * hour
  today = (now + city.offset_at(now)) / 1440
  setting = pacific.at(now)
  for named in [today + drawn, today - 61, today - 60, today - 1, today] {
    candidates = [today - 60, today].map(start => next_with_date_of(named, start))
    for number, weekday in ["", "Mon", "Tue", "Wed", "Thu", "Fri", "Sat", "Sun"] {
      meant = candidates.first_where(day => number == 0 or date_of(day).weekday() == number)
      line = "{weekday} {date_text(named)} noon in {city.name}"
      expect (line, setting.outcome(line))
        == (line, meant.map(day => Outcome.moment(city.instant_showing(day * 1440 + 720))))
    }
  }
}

test "wherever “Is it open” names its office, the reply is that of “Is A open”, flags included" (
  count: Count,
  landmark: Landmark,
  shift: i8,
  asked: City,
  other: City,
) {
  set_time_limit(120s)

  // In Auckland, these times fall in and around the skipped and repeated hours.
  reading = utc(landmark.start) + 720 + shift
  (day, time) = ("{date_of(reading / 1440)}", time_text(reading % 1440))
  above = "Friday noon in {other.name}"

  // The office is named at each "_" in turn.
  for gapped in [
    "_",
    "_ now _",
    "_ on {day} _ at {time} _",
    "_ {day} {time} _ (later) _",
    "_ {day} _ {time} in Auckland",
    "_ when it's {day} {time} in {other.name}",
    "_ {count} working hours after _ {day} {time} _",
    "_ {count} {other.name} working days before {day} {time}",
    "_ at closing _ next working day",
    "_ {count} hours after that _",
    "_ {day} _",
    "_ {day} _ to {other.name}",
  ] {
    pieces = gapped.split('_').list()
    meant = busy_desks.reply("{above}\nIs {asked.name} open {pieces.join("")}?")
    for gap in 1..pieces.size {
      line = "Is it open {pieces[..gap].join("")} in {asked.name} {pieces[gap..].join("")}?"
      expect (line, busy_desks.reply("{above}\n{line}")) == (line, meant)
    }
  }
}

test "whatever follows “Is it open in A” has the reply that it has after “Is A open”" (
  picks: List<u8>,
  asked: City,
) {
  set_time_limit(120s)
  above = each("Monday", "4 April 2:30 in Auckland (later)")
  rest = "{each("", "Friday", "26 Sep 2:30", "that")} {jumble(picks)}"
  setting = pacific.at(new_year)
  expect setting.replies("{above}\nIs it open in {asked.name} {rest}")
    == setting.replies("{above}\nIs {asked.name} open {rest}")
}

// The minute that a reply is about, or else its flag.
fn minute_or_flag(reply: Reply) -> (Int, Outcome)? {
  answer = try reply.answer()
  match answer.outcome {
    :moment(at) | :status(_, at, _) => (answer.place, Outcome.moment(at))
    else => if answer.is_flagged() { (answer.place, answer.outcome) } else { none }
  }
}

test "“Is A open when it's” is about the minute that “A when it's” gives, or has its flag" (
  link: Link,
  count: Count,
  landmark: Landmark,
  shift: i8,
  asked: City,
  other: City,
) {
  set_time_limit(120s)

  // In Auckland, these times fall in and around the skipped and repeated hours.
  reading = utc(landmark.start) + 720 + shift
  (day, time) = ("{date_of(reading / 1440)}", time_text(reading % 1440))

  // The second of these makes Auckland home.
  lines = pacific.rules.lines()
  setting = Setting(each(lines, lines[3..] + lines[..3]).join("\n"), now: new_year)
  above = each("Friday noon in {other.name}", "Friday in {other.name}", "Friday morning")
  for rest in [
    "~ {day} {time}",
    "~ {day} {time} (later)",
    "on {day} ~ {time}",
    "~ {day} {time} in {other.name}",
    "~ {day} {time} in {asked.name}",
    "~ {day} {time} in Auckland",
    "~ {count} working hours after {day} {time}",
    "~ {count} {other.name} working days before {day} {time}",
    "~ closing next working day",
    "~ in {count} days",
    "~ now",
    "~ that",
    "~ {count} working days after that at {time}",
    "~ {day}",
    "~ {day} morning",
  ].map(it => it.replace("~", link.words)) {
    meant = minute_or_flag(setting.reply("{above}\n{asked.name} {rest}"))
    for line in ["Is {asked.name} open {rest}?", "Is it open in {asked.name} {rest}?"] {
      reply = setting.reply("{above}\n{line}")
      expect (line, minute_or_flag(reply)) == (line, meant)
      expect (line, reply is :refused(_)) == (line, meant is none)
    }
  }
}

test "whatever follows “Is A open when it is” is read as it is after “A when it is”" (
  picks: List<u8>,
  asked: City,
) {
  set_time_limit(120s)
  rest = "{each("9am", "Friday", "that")} {jumble(picks).replace("\n", "")}"
  reply = pacific.reply("noon in Riyadh\nIs {asked.name} open when it is {rest}")
  meant = minute_or_flag(pacific.reply("noon in Riyadh\n{asked.name} when it is {rest}"))

  // The years may run out before the office next opens or closes.
  expect minute_or_flag(reply) == meant or reply == :refused(out_of_years)
}

// No two days of Riyadh's week have the same hours, and Auckland's Sunday opens as its clocks
// change.
const uneven_weeks = """
  {pacific.rules}
  Auckland works Sun 2:30-12:00, Sat 22:00-2:15 overnight
  Honolulu works Fri 17:00-19:30, Mon 6:00-8:00
  Riyadh works Sun 7:00-8:00, Mon 16:00-17:00, Tue 5:00-6:00, Wed 22:00-3:00 overnight
  """

// Each way to go on from a day, "_", to another. "#" is a number.
table DayMove  | words: Str {
  after        | "# working days after _"
  before       | "# days before _"
  next_after   | "next working day after _"
  plus         | "_ + # days"
  minus        | "_ minus # working days"
  later        | "_, # days later"
  within       | "_ in # weeks"
  next_working | "_, next working day"
  day_after    | "_, the day after"
}

type DayMoves = List<(DayMove, Count)> where it.size <= 3

table Edge          | words: Str {
  closing           | "closing"
  closing_time      | "closing time"
  close             | "the close"
  cob               | "COB"
  close_of_business | "close of business"
  end_of_business   | "the end of business"
  opening           | "opening"
  open              | "open"
  start_of_business | "start of business"
}

test "hours before or after a day's opening or closing are counted from that day “at” it" (
  landmark: Landmark,
  nudge: Nudge,
  moves: DayMoves,
  count: Count,
  is_back: Bool,
  edge: Edge,
  city: City,
) {
  set_time_limit(120s)
  date = "{date_of(utc(landmark.start) / 1440 + nudge)}"
  var day = each("{date} in {city.name}", "that", "next working day in {city.name}")
  for (move, number) in moves { day = move.words.replace("#", "{number}").replace("_", day) }

  setting = Setting(uneven_weeks, now: new_year)
  above = "{date} in {city.name}"
  for unit in ["hours", "minutes", "working hours", "business minutes"] {
    amount = "{count} {unit} {if is_back { "before" } else { "after" }}"
    line = "{day}, {amount} {edge.words}"
    replies = setting.replies("{above}\n{day}, at {edge.words}\n{amount} that")
    meant = if replies[1].answer()?.is_flagged() == true { replies[1] } else { replies[2] }
    reply = setting.reply("{above}\n{line}")
    expect (line, minute_or_flag(reply)) == (line, minute_or_flag(meant))
  }
}

// Each end that counts on from a measure's start, with "_" for its amount and "@" for a place.
// `spelled_out` says the same from "that".
table OnwardEnd | words: Str                       | spelled_out: Str {
  later         | "_ later"                        | "_ after that"
  after         | "_ after"                        | "_ after that"
  day_after     | "the day after"                  | "the day after that"
  next_working  | "next working day after"         | "next working day after that"
  there         | "_ in @ later"                   | "_ in @ after that"
  read_there    | "_ later in @"                   | "_ after that in @"
  timed         | "2:30 _ later"                   | "_ after that at 2:30"
  timed_after   | "_ after at closing"             | "_ after that at closing"
  two_moves     | "1 hour before _ later"          | "1 hour before _ after that"
  summed        | "_ after + 1 week"               | "_ after that + 1 week"
  offset        | "_ later, 1 hour before closing" | "1 hour before _ after that at closing"
}

test "an end that counts on from a measure's start is what “that” gives on a line under the start" (
  landmark: Landmark,
  nudge: Nudge,
  onward: OnwardEnd,
  count: Count,
  city: City,
  other: City,
) {
  set_time_limit(120s)
  day = "{date_of(utc(landmark.start) / 1440 + nudge)}"
  start = "{day} {each("", "morning", "2:30", "15:07", "24:00")} in {city.name}"
  for unit in ["hours", "days", "weeks", "working days", "working hours"] {
    end = onward.words.replace("_", "{count} {unit}").replace("@", other.name)
    spelled_out = onward.spelled_out.replace("_", "{count} {unit}").replace("@", other.name)
    replies = busy_desks.replies("{start}\n{spelled_out}")
    from = (replies[0].answer() else panic("it has an answer")).outcome.extent().from
    span = replies[1].answer().map(it => Span { from, until: it.outcome.extent().until })
    flag = replies.filter_map(it => it.answer()).first_where(it => it.is_flagged())?.outcome
    for ends in ["between {start} and {end}", "from {start} to {end}"] {
      line = "{other.name} working hours {ends}"
      outcome = busy_desks.outcome("noon in Niue\n{line}")
      if flag is not none {
        expect (line, outcome) == (line, flag)
      } else {
        measured = if span is some(it) and it.from <= it.until { span } else { none }
        expect (line, outcome.map(it => it.extent())) == (line, measured)
      }
    }
  }
}
