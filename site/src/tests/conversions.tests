// Which place a time is read in, and which it's shown in. “To A” only converts.
import ../timekeeping/dates { date_of }
import ./helpers/generators { Base, Count, Landmark, Length, Nudge }
import ./helpers/pacific_model { City }
import ./helpers/settings { new_year, pacific, sample, utc }

test "Monday morning in Apia is Sunday in Honolulu" {
  expect pacific.ask("Monday 9am to Honolulu") == "Honolulu: Sunday 10 Jan, 10:00"
  expect pacific.ask("Monday morning") == "Apia: Monday 11 Jan, 06:00–12:00"
  expect pacific.ask("What time is it in Honolulu?") == "Honolulu: Thursday 7 Jan, 10:30"
}

test "unless a line asks for the time in a place, its first place is where the time is read" {
  line = each(
    "in Honolulu Monday 9am in Apia",
    "what time is Monday 9am in Honolulu in Apia",
    "Monday 9am Honolulu time in Apia",
  )
  expect sample.ask(line) == "Apia: Tuesday 12 Jan, 08:00"
  expect sample.ask("What time is it in 2 hours in Honolulu?") == "Honolulu: Thursday 7 Jan, 18:00"
}

test "“what's” a time in a place is read there, and isn't converted" {
  expect sample.ask("What is the closing time in Honolulu?") == "Honolulu: Thursday 7 Jan, 17:00"
  expect sample.ask("What's Monday 9am in Honolulu?") == "Honolulu: Monday 11 Jan, 09:00"
}

expect sample.ask("Monday 9am to Honolulu (Honolulu time)") == "Honolulu: Monday 11 Jan, 09:00"

test "the second of two places in a row is where the answer is shown, even after a move" {
  expect sample.ask("Monday 9am + 2 hours in Honolulu in Apia") == "Apia: Tuesday 12 Jan, 10:00"
  expect sample.ask("Friday noon + 2 working days in Honolulu in Apia")
    == "Apia: Wednesday 13 Jan, 11:00"
}

test "whatever words come first, “in A in B” is “in A to B”" (
  base: Base,
  amount: (Count, Length),
  a: City,
  b: City,
) {
  words = each(base.words, "Monday 9am + _", "{base.words} minus _")
    .replace("_", "{amount.0} {amount.1.words}")
  converted = pacific.reply("{words} in {a.name} to {b.name}")
  expect converted.answer()?.place == Int(b)
  expect (words, pacific.reply("{words} in {a.name} in {b.name}")) == (words, converted)
}

// Each kind of answer that "that" can go on from, with "_" for a day.
table Above | words: Str {
  moment    | "_ noon in Riyadh"
  doubtful  | "28 March 2:30 in Auckland"
  morning   | "_ morning in Honolulu"
  slot      | "next shared hour with Auckland from _"
}

test "adding “to” a place keeps any line's answer, and only changes where it's shown" (
  above: Above,
  landmark: Landmark,
  nudge: Nudge,
  count: Count,
  shown: City,
) {
  set_time_limit(120s)
  day = "{date_of(utc(landmark.start) / 1440 + nudge)}"
  setting = pacific.at(new_year)
  for line in [
    "close of business next working day",
    "{count} working days {if nudge < 0 { "before" } else { "after" }} {day} 9am",
    "that + {count} working days",
    "that + {count} weeks",
    "that + {count} working hours",
    "{day} noon + {count} hours in Auckland - {count} working days",
    "next shared hour with Auckland after that",
    "first shared hour with Honolulu from {count} working days after that",
    "shared hours with Auckland after {day} morning",
    "shared hours with Riyadh on {day}",
  ] {
    lines = "{above.words.replace("_", day)}\n{line}"
    plain = setting.answer(lines)
    converted = setting.reply("{lines} to {shown.name}").answer()
    place = if plain.is_flagged() { plain.place } else { Int(shown) }
    expect (line, converted?.outcome, converted?.place) == (line, plain.outcome, place)
  }
}

test "a line can't ask for the time in two places" {
  line = each(
    "Honolulu when it's 9am to Auckland",
    "Honolulu, Auckland when it's 9am",
    "Honolulu when it's 9am, what time is it in Auckland?",
    "9am, what time is it in Honolulu to Auckland",
  )
  expect sample.ask(line) == "This line names two places to show the answer in."
}
