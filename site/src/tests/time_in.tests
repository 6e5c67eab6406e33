// Asking for the time in A gives just what converting the rest of the line to A gives.
import ./helpers/generators { Count, Landmark, Link, open_jumble, written }
import ./helpers/pacific_model { City }
import ./helpers/settings { new_year, pacific, sample, utc }

test "“what time is it in” names where the answer is shown" {
  line = each(
    "What time is it in Honolulu when it is Monday 9am in Apia?",
    "What time is it in Honolulu when it's Monday 9am in Apia?",
    "What time is it in Honolulu when it’s Monday 9am?",
    "time in Honolulu, Monday 9am # the weekly call",
  )
  expect sample.ask(line) == "Honolulu: Sunday 10 Jan, 10:00"
  expect sample.ask("What time in Auckland is Friday noon in Honolulu?")
    == "Auckland: Saturday 9 Jan, 11:00"
}

test "“what's the time in” at the start of a line converts the rest of it" {
  line = each(
    "What's the time in Honolulu at 9am Monday in Apia?",
    "What is the time in Honolulu at 9am Monday (Apia time)?",
    "the time in Honolulu at 9am Monday",
  )
  expect sample.ask(line) == "Honolulu: Sunday 10 Jan, 10:00"
  expect sample.ask("What's the time in Honolulu at noon?") == "Honolulu: Thursday 7 Jan, 13:00"
}

test "asking for the time in a place converts from the middle or the end of a line too" {
  line = each(
    "Monday 9am, what's the time in Seattle?",
    "At 9am Monday what time in Seattle?",
    "On Monday, what is the time in Seattle at 9am?",
    "On Monday, what time is it in Seattle at 9am?",
  )
  expect sample.ask(line) == "Seattle: Sunday 10 Jan, 12:00"
}

test "a place before “when it is”, or in a question that ends the line, shows the answer" {
  line = each(
    "What is the time in Honolulu when it's Monday 9am in Apia?",
    "Honolulu time when it's Monday 9am in Apia",
    "Honolulu when it's Monday 9am",
    "When it's Monday 9am, what time is it in Honolulu?",
    "When it's Monday 9am, what's the time in Honolulu?",
  )
  expect sample.ask(line) == "Honolulu: Sunday 10 Jan, 10:00"
  expect sample.ask("Apia when it is 26 Sep 2:30 in Auckland") == "Auckland: 02:30 never happens"
}

test "“what's” reads as “what is”" {
  line = "{each("What is", "What's", "what’s")} the time in Honolulu?"
  expect sample.ask(line) == "Honolulu: Thursday 7 Jan, 16:00"
}

test "with nothing but remarks after “time in A”, it's the time there now" {
  line = each("What time is it in Honolulu?", "time in Honolulu (head office) # now")
  expect sample.ask(line) == "Honolulu: Thursday 7 Jan, 16:00"
  expect sample.lines_used(line) == [8]
}

test "“what time is it in” flags a time that the other place skips or repeats" {
  asking = "What time is it in Apia when it is"
  expect sample.ask("{asking} 26 Sep 2:30 in Auckland?") == "Auckland: 02:30 never happens"
  expect sample.ask("{asking} 4 April 2:30 in Auckland?") == "Auckland: 02:30 happens twice"
  expect sample.ask("{asking} 4 April 2:30 in Auckland? (later)") == "Apia: Sunday 4 Apr, 03:30"
}

test "“what's the time in” flags a time that the other place skips or repeats" {
  asking = "What's the time in Apia at 2:30"
  expect sample.ask("{asking} 26 Sep in Auckland?") == "Auckland: 02:30 never happens"
  expect sample.ask("{asking} 4 Apr in Auckland?") == "Auckland: 02:30 happens twice"
  expect sample.ask("{asking} 4 Apr in Auckland? (later)") == "Apia: Sunday 4 Apr, 03:30"
}

test "“what time is it in” counts working days in the place that they start from" {
  line = "What time is it in Apia two working days after 15 Jan noon in Honolulu?"
  expect sample.ask(line) == "Apia: Thursday 21 Jan, 11:00"
  expect sample.lines_used(line) == [1, 8, 9, 10]
}

test "“what's the time in” doesn't choose the calendar, and needs a time of day" {
  line = "What's the time in Honolulu 2 working days after Friday noon?"
  expect sample.ask(line) == "Honolulu: Monday 11 Jan, 13:00"
  expect sample.lines_used(line) == [1, 2, 8]
  expect sample.ask("What's the time in Honolulu tomorrow?")
    == "This needs a time of day, such as noon or 9:00."
}

expect pacific.ask("What time is it in Honolulu tomorrow?")
  == "This needs a time of day, such as noon or 9:00."

test "a “what time is it in” that can't be read is refused in the words that were typed" {
  expect pacific.ask("What time is it in Honolulu when it's 9am in")
    == "The line ends where it needs a place."
  expect pacific.ask("time in Honolulu 3 days")
    == "The line ends where it needs “after”, “before” or “ago”."
  expect pacific.ask("shared hours with Auckland next week, what time in Honolulu?")
    == "A week can’t be converted. Start from a day, as in “from Monday”."
  expect pacific.ask("time in Honolulu 9am to Auckland")
    == "This line names two places to show the answer in."
  expect pacific.ask("What time is it in Oslo when it's 9am?")
    .starts_with("“Oslo” isn’t one of your offices.")
}

// Each way to ask for the time in a place, "@", at some time, "_". "~" is "when it is".
const askings: [Str] = [
  "What time is it in @ _?",
  "What time is it in @ is _?",
  "what time in @ _",
  "what time in @ is _",
  "Time in @ _",
  "Time in @ is _",
  "What time is it in @ ~ _?",
  "what time in @ ~ _",
  "Time in @ ~ _",
  "What is the time in @ ~ _?",
  "What’s the time in @, ~ _?",
  "@ time ~ _",
  "@ ~ _",
  "In @, what time is it ~ _?",
  "_, what time is it in @?",
  "~ _, what time is it in @?",
  "~ _, what's the time in @?",
  "~ _, what is @ time?",
]

test "asking what time it is in a place gives just what converting to it gives" (
  link: Link,
  count: Count,
  landmark: Landmark,
  shift: i8,
  asked: City,
  other: City,
) {
  set_time_limit(120s)

  // In Auckland, these times fall in and around the skipped and repeated hours.
  time = written(utc(landmark.start) + 720 + shift)
  rest = each(
    time,
    "{time} in {other.name}",
    "{time} in Auckland",
    "{time} in Auckland (later)",
    "{count} hours before {time} in Auckland",
    "{count} working days after {time}",
    "{count} working days after {time} in {other.name}",
    "{count} days after that",
    "{count} {other.name} working days before {time}",
    "{time} + {count} working days in {other.name}",
    "closing time next working day in {other.name}",
  )
  above = "{time} in {other.name} (earlier)"
  setting = pacific.at(new_year)
  converted = setting.reply("{above}\n{rest} to {asked.name}")
  follows_a_flag = rest.ends_with("that") and pacific.outcome(above) is some(:skipped(_, _))
  expect (converted is :refused(_)) == follows_a_flag
  for asking in askings {
    line = asking.replace("_", rest).replace("@", asked.name).replace("~", link.words)
    expect (line, setting.reply("{above}\n{line}")) == (line, converted)
  }
}

table Wording | words: Str {
  is_it       | "what time is it in"
  straight    | "What's the time in"
  curly       | "what’s the time in"
  spelled_out | "what is the time in"
  short       | "WHAT TIME IN"
}

// The line with a question put in at its start, between each two of its words, and at its end.
fn asked_everywhere(line: Str, question: Str) -> List<Text> {
  words = line.words().list()
  List.filled_by(words.size + 1, at => "{words[..at].join(" ")} {question} {words[at..].join(" ")}")
}

test "wherever a line asks for the time in a place, its reply is the rest of it converted there" (
  wording: Wording,
  count: Count,
  landmark: Landmark,
  shift: i8,
  asked: City,
  other: City,
) {
  set_time_limit(120s)

  // In Auckland, these times fall in and around the skipped and repeated hours.
  time = written(utc(landmark.start) + 720 + shift)
  setting = pacific.at(new_year)
  above = "Friday noon in {other.name}"
  for rest in [
    time,
    "{time} in Auckland",
    "{time} (Auckland) (later)",
    "when it is {time} in {other.name}",
    "{count} working days after {time}",
    "{count} {other.name} working days before {time} in Auckland",
    "{time} + {count} hours in {other.name}",
    "{count} days after that",
    "next shared hour with Honolulu after {time} in Auckland",
    "next shared hour with Honolulu after {time} on the half hour",
  ] {
    converted = setting.reply("{above}\n{rest} to {asked.name}")
    expect converted is :answered(_)
    lines = asked_everywhere(rest, "{wording.words} {asked.name},")
      + ["time in {asked.name} {rest}", "The time in {asked.name} {rest}"]
    for line in lines {
      expect (line, setting.reply("{above}\n{line}")) == (line, converted)
    }
  }
}

test "“what time is it in A” by itself is the time there now, by that office's clock alone" {
  asked = each(City.all)
  words = each(Wording.all.map(wording => wording.words) + ["time in", "the time in"])
  expect pacific.reply("{words} {asked.name}?") == pacific.reply("now in {asked.name}")
}

test "any words around “what time is it in A” are answered as with “to A”, or refused alike" (
  wording: Wording,
  picks: List<u8>,
  gap: u8,
  asked: City,
) {
  set_time_limit(120s)
  words = open_jumble(picks)
  start =
    each("now", "Friday noon", "Riyadh when it's 9am", "the time in Riyadh", "what time in Niue")
  rest = "{start} {words}"
  setting = pacific.at(new_year)
  converted = setting.reply("{rest} to {asked.name}").answer()
  lines = asked_everywhere(rest, "{wording.words} {asked.name}")
  for line in [lines[0], lines[Int(gap) % lines.size], lines[lines.size - 1]] {
    expect (line, setting.reply(line).answer()) == (line, converted)
  }
}

test "whatever follows “time in A” is answered as it would be with “to A”, or refused alike" (
  picks: List<u8>,
  asked: City,
) {
  words = open_jumble(picks)
  rest = "{each("now", "Friday noon", "next shared hour with Auckland after noon")} {words}"
  expect pacific.reply("time in {asked.name} {rest}").answer()
    == pacific.reply("{rest} to {asked.name}").answer()
}

test "whatever follows “A when it is” is answered as it would be with “to A”, or refused alike" (
  picks: List<u8>,
  asked: City,
) {
  words = open_jumble(picks)
  rest = "{each("now", "Friday noon")} {words}"
  converted = pacific.reply("{rest} to {asked.name}").answer()
  expect pacific.reply("{asked.name} when it is {rest}").answer() == converted
  expect pacific.reply("when it is {rest}, what time is it in {asked.name}").answer() == converted
}
