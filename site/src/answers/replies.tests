// These tests put whole lines together at random, and hold the answers to the notepad's promises.
import ../reading/setup { read_setup }
import ../rules/dates { date_of }
import ./answer { Outcome }
import ./helpers { last_reply, pacific, usual_now, utc }
import ./wording { time_text }

type City = apia | auckland | honolulu | riyadh
type Count = Int where 1 <= it <= 12

// Each of these is the day of a holiday or a clock change.
table Landmark | start: Str {
  king_day     | "2027-01-18T10:00"
  easter       | "2027-03-26T00:00"
  autumn       | "2027-04-03T14:00"
  independence | "2027-06-01T00:00"
  spring       | "2027-09-25T14:00"
}

type Shape =
  | conversion
  | hours
  | days
  | working_days_on
  | working_days_back
  | meeting
  | meeting_on_a_day
  | overlap

fn written(minutes: Int) -> Text { "{date_of(minutes / 1440)} {time_text(minutes % 1440)}" }

fn outcome_of(line: Str, rules: Str = pacific, now: Str = usual_now) -> Outcome? {
  last_reply(line, rules: rules, now: now).answer()?.outcome
}

test "a time that's converted and then typed back in is the same minute" (
  landmark: Landmark,
  shift: i8,
  city: City,
) {
  instant = utc(landmark.start) + shift
  there = last_reply("{written(instant + 780)} in Apia to {city.name}").answer()
    else panic("it has an answer")
  expect there.outcome == :moment(instant)

  local = read_setup(pacific).offices[there.place].clock.local(instant)
  back = "{date_of(local.day)} {time_text(local.minute)} in {city.name} to Apia"
  if city == :auckland and landmark == :autumn and -60 <= shift < 60 {
    expect outcome_of(back) is some(:repeated(_, _, _, _))
    expect outcome_of("{back} ({if shift < 0 { "earlier" } else { "later" }})") == :moment(instant)
  } else {
    expect outcome_of(back) == :moment(instant)
  }
}

fn question(shape: Shape, count: Count, start: Str, other: City) -> Text {
  match shape {
    :conversion => "{start} to {other.name}"
    :hours => "{count} hours after {start}"
    :days => "{count} days before {start}"
    :working_days_on => "{count} working days after {start}"
    :working_days_back => "{count} {other.name} working days before {start}"
    :meeting => "next shared {count * 40} minutes with {other.name} after {start}"
    :meeting_on_a_day => "next shared hour with {other.name} on {count} April 2027"
    :overlap => "shared hours with {other.name} from {start}"
  }
}

test "an answer stays the same without the lines that it didn't use" (
  shape: Shape,
  count: Count,
  landmark: Landmark,
  half_hours: i8,
  city: City,
  other: City,
) {
  line = question(
    shape,
    count,
    "{written(utc(landmark.start) + 30 * Int(half_hours))} in {city.name}",
    other,
  )

  // By the second of these, most of the periods have begun or are over.
  now = each(usual_now, "2027-04-07T00:00")
  answer = last_reply(line, now: now).answer() else panic("it has an answer")
  var kept = ""
  for index, rule in pacific.lines() {
    // A flag stops the working before it reaches the other place, whose name still has to be known.
    names_other = answer.is_flagged()
      and rule.lower_ascii().starts_with("{other.name} is")
      and not rule.contains("from")
    kept.add(if answer.lines_used().has(index + 1) or names_other { "{rule}\n" } else { "\n" })
  }

  expect outcome_of(line, rules: kept, now: now) == answer.outcome
}

const vocabulary: [Str] = [
  "next shared", "hour", "shared hours", "with", "Auckland", "Niue", "in", "to", "after", "before",
  "2", "0", "99999999", "9223372036854775807", "working days", "days", "hours", "weeks", "ago", "+",
  "-", "Friday", "last", "next", "week", "Jan", "31 Dec 2099", "1 Jan 1970", "24:00", "2:30", ":",
  "pm", "morning", "closing", "that", "now", "(later)", "(", "\n", "é",
]

fn jumble(picks: [u8]) -> Text {
  picks.map(pick => vocabulary[Int(pick) % vocabulary.size]).join(" ")
}

test "no jumble of words makes it panic" (picks: List<u8>) { _ = last_reply(jumble(picks)) }

table Opening | words: Str {
  full        | "What time is it in"
  short       | "what time in"
  bare        | "Time in"
}

table Link    | words: Str {
  nothing     | ""
  verb        | "is"
  spelled_out | "when it is"
  straight    | "when it's"
  curly       | "When it’s"
}

test "asking what time it is in a place gives just what converting to it gives" (
  opening: Opening,
  link: Link,
  count: Count,
  landmark: Landmark,
  shift: i8,
  asked: City,
  other: City,
) {
  // In Auckland, these times fall in and around the skipped and repeated hours.
  time = written(utc(landmark.start) + 720 + shift)
  rest = each(
    time,
    "{time} in {other.name}",
    "{time} in Auckland",
    "{time} in Auckland (later)",
    "{count} hours before {time} in Auckland",
    "{count} working days after {time}",
    "{count} working days after {time} in {other.name}",
    "{count} days after that",
  )
  above = "{time} in {other.name} (earlier)"
  converted = last_reply("{above}\n{rest} to {asked.name}")
  follows_a_flag = rest.ends_with("that") and outcome_of(above) is some(:skipped(_, _))
  expect (converted is :refused(_)) == follows_a_flag
  expect last_reply("{above}\n{opening.words} {asked.name} {link.words} {rest}?") == converted
}

test "whatever follows “time in A” is answered as it would be with “to A”, or refused alike" (
  picks: List<u8>,
  asked: City,
) {
  // A line break or an open parenthesis would cut “to A” off from the words before it.
  words = jumble(picks).replace("\n", "").replace("(later)", "").replace("(", "")
  rest = "{each("now", "Friday noon", "next shared hour with Auckland after noon")} {words}"
  expect last_reply("time in {asked.name} {rest}").answer()
    == last_reply("{rest} to {asked.name}").answer()
}
