// Remarks in parentheses, and lines that can't be read.
import ./helpers/generators { jumble }
import ./helpers/settings { Setting, new_year, pacific, sample }

test "an office's name in parentheses is where the time is read, but another remark is ignored" {
  expect sample.ask("Friday noon ({each("Honolulu", "Honolulu time")})")
    == "Honolulu: Friday 8 Jan, 12:00"
  expect sample.ask("Friday noon (call Honolulu)") == "Apia: Friday 8 Jan, 12:00"
  expect sample.ask("4 Apr 2:30 (Auckland)") == "Auckland: 02:30 happens twice"
  expect sample.ask("4 Apr 2:30 (Auckland) (later)") == "Auckland: Sunday 4 Apr, 02:30 (later)"
}

const awkward_names = """
  {pacific.rules}
  São Paulo is UTC-3
  São Paulo works Mon-Fri 9:00-17:00
  Auckland Airport is UTC+11
  Island is UTC+1
  Island Time is UTC+2
  """

// Lines with a gap, "_", wherever "in" and a place may go.
const gapped_lines: [Str] = [
  "_",
  "Friday noon _",
  "_ Friday noon",
  "Friday _ noon to Riyadh",
  "Friday noon in Riyadh _",
  "2 working days _ after Friday noon in Riyadh",
  "Friday noon + 2 hours in Riyadh _",
  "next working day _",
  "4 Apr 2:30 _ (later)",
  "26 Sep 2:30 (ish) _",
  "What time is it _ when it's Monday 9am?",
  "next shared hour with Auckland after Monday noon _",
]

test "parentheses with just an office's name read as “in” it, and with more as nothing" {
  setting = Setting(awkward_names, now: new_year)
  name = each("Auckland", "honolulu", "sao  Paulo", "Auckland Airport", "Island Time")
  for line in gapped_lines {
    meant = setting.replies(line.replace("_", "in {name}"))
    for note in ["({name})", "( {name} )", "({name} time)", "({name} TIME)"] {
      typed = line.replace("_", note)
      expect (typed, setting.replies(typed)) == (typed, meant)
    }

    plain = setting.replies(line.replace("_", ""))
    for remark in ["call {name}", "{name} team", "{name} time zone", "{name} #2", "time", ""] {
      typed = line.replace("_", "({remark})")
      expect (typed, setting.replies(typed)) == (typed, plain)
    }
  }
}

test "wide or Arabic digits are a number, but not with a sign or a point among them" {
  expect sample.ask("{each("５", "٥")} working days after noon") == "Apia: Friday 15 Jan, 12:00"
  line = each("－５ working days after noon", "１.５ hours after noon", "١.٥ hours ago", "9:－５")
  expect pacific.reply(line) is :refused(_)
}

test "a line that can't be answered says why" {
  expect pacific.ask("noon in Oslo")
    == "“Oslo” isn’t one of your offices. You can add it at the top."
  expect pacific.ask("next working day in Niue").starts_with("Niue has no working hours.")
  expect pacific.ask("Oslo is UTC+1") == "This line describes an office, so it belongs at the top."
  expect Setting("").ask("noon") == "Add an office at the top first."
  expect pacific.ask("in 99999999 {each("hours", "weeks", "working days")}")
    == "That falls outside the notepad’s years, 1970 to 2099."
}

test "no jumble of words makes it panic" (picks: List<u8>) { _ = pacific.reply(jumble(picks)) }

test "no jumble of words after a question about working time makes it panic" (picks: List<u8>) {
  start =
    each("working hours since", "working hours from Friday to", "is Auckland open", "is it open")
  _ = pacific.reply("{start} {jumble(picks)}")
}
