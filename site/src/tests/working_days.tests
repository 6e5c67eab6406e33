// Working days follow the calendar of the place named in the phrase.
import ../answers/answer { Outcome }
import ./helpers/generators { Count, Landmark, Nudge, written }
import ./helpers/pacific_model { City }
import ./helpers/settings { Setting, new_year, pacific, sample, utc }

test "working days follow the calendar of the place that's named" {
  expect pacific.ask("two working days after Friday noon in Honolulu")
    == "Honolulu: Tuesday 12 Jan, 12:00"
  expect pacific.ask("two working days after 15 Jan noon") == "Apia: Tuesday 19 Jan, 12:00"
  expect pacific.ask("two working days after 15 Jan noon in Honolulu")
    == "Honolulu: Wednesday 20 Jan, 12:00"
  expect pacific.ask("two working days in Honolulu after 15 Jan") == "Honolulu: Wednesday 20 Jan"
  expect pacific.ask("two working days after 15 Jan noon in Riyadh")
    == "Riyadh: Monday 18 Jan, 12:00"
  expect pacific.ask("a working day before 30 March in Auckland") == "Auckland: Thursday 25 Mar"
}

test "working days can be counted in one place from a time in another" {
  // Saturday noon in Apia is Friday 13:00 in Honolulu, before its long weekend.
  expect pacific.ask("1 Honolulu working day after 16 Jan noon in Apia")
    == "Honolulu: Tuesday 19 Jan, 13:00"
  expect pacific.ask("1 working day after 16 Jan noon to Honolulu")
    == "Honolulu: Sunday 17 Jan, 13:00"
  expect pacific.ask("1 working day after 16 Jan noon in Apia to Honolulu")
    == "Honolulu: Sunday 17 Jan, 13:00"
}

test "a count with no place of its own is made where the phrase starts, wherever it has been" {
  // Monday 18 January is a holiday in Honolulu, and Riyadh doesn't work on Fridays.
  expect pacific.ask("16 Jan noon in Apia + 1 hour in Honolulu + 1 working day")
    == "Apia: Monday 18 Jan, 13:00"
  expect pacific.ask("13 Jan 20:00 in Apia + 1 Riyadh working day + 1 working day")
    == "Apia: Friday 15 Jan, 20:00"
}

test "a single day needs no number" {
  expect pacific.ask("the day after tomorrow") == "Apia: Sunday 10 Jan"
  expect pacific.ask("next working day after 15 Jan in Honolulu") == "Honolulu: Tuesday 19 Jan"
  expect pacific.ask("the working day before Easter in Auckland") == "Auckland: Thursday 25 Mar"
  expect pacific.ask("previous working day at noon in Riyadh") == "Riyadh: Wednesday 6 Jan, 12:00"
}

test "working days from “that” follow a place that's named later in the line" {
  expect pacific.ask("16 Jan noon\nthat + 1 working day + 1 hour in Honolulu")
    == "Honolulu: Tuesday 19 Jan, 14:00"
}

test "“to” a place doesn't choose whose working days are counted, though “in” does" {
  line = "close of business next working day"
  expect sample.ask("{line} to Honolulu") == "Honolulu: Sunday 10 Jan, 17:30"
  expect sample.lines_used("{line} to Honolulu") == [1, 2, 8]
  expect sample.ask("{line} in Honolulu") == "Honolulu: Friday 8 Jan, 17:00"
}

test "a count from “that” is made where the line above is, whichever place follows “to”" {
  lines = "Friday noon in Auckland\nthat + 1 working day"
  expect sample.ask("{lines} to Honolulu") == "Honolulu: Sunday 10 Jan, 13:00"
  expect sample.ask("{lines} in Honolulu") == "Honolulu: Friday 8 Jan, 13:00"
}

test "a place that belongs to a count is counted in, even before “when it is”" {
  count = each("1 Honolulu working day", "1 working day in Honolulu")
  expect sample.ask("{count} after when it's 16 Jan noon in Apia")
    == "Honolulu: Tuesday 19 Jan, 13:00"
}

test "a weekday that a clock skips altogether is still counted" {
  rules = "Apia is UTC-10\nApia is UTC+14 from 30 Dec 2011 0:00\nApia works Mon-Fri 8:00-16:30"
  expect Setting(rules).ask("2 working days after 29 Dec 2011 noon") == "Apia: Monday 2 Jan, 12:00"
}

test "however a line names its places, working days are counted on the right calendar" (
  landmark: Landmark,
  nudge: Nudge,
  count: Count,
  is_back: Bool,
  a: City,
  b: City,
) {
  set_time_limit(120s)
  noon = (utc(landmark.start) / 1440 + nudge) * 1440 + 720
  (start, days) = (written(noon), "{count} working days")
  (word, mark, sign) = if is_back { ("before", "-", -1) } else { ("after", "+", 1) }

  // Each line has the place that it starts from, the one that it counts in and the one it's told
  // in.
  cases: List<(Text, City, City, City)> = [
    ("{days} {word} {start}", :apia, :apia, :apia),
    ("{days} {word} {start} in {a.name}", a, a, a),
    ("{a.name} {start} {mark} {count} business days", a, a, a),
    ("{count} {a.name} working days {word} {start}", a, a, a),
    ("{days} in {a.name} {word} {start}", a, a, a),
    ("{start} {mark} {days} in {a.name}", a, a, a),
    ("{days} {word} {start} to {b.name}", :apia, :apia, b),
    ("{count} {b.name} working days {word} {start} in {a.name}", a, b, b),
    ("{start} in {a.name} {mark} {days} in {b.name}", a, b, b),
    ("{start} in {a.name} {mark} {days} in {b.name} to {a.name}", a, b, a),
    ("{days} {word} {start} in {a.name} to {b.name}", a, a, b),
    ("{days} {word} {start} in {a.name} in {b.name}", a, a, b),
    ("what time is it in {b.name} {days} {word} {start} in {a.name}", a, a, b),
    ("{start} in {a.name} + 0 hours in {b.name} {mark} {days}", a, a, a),
    ("{start} in {a.name}\n{days} {word} that", a, a, a),
    ("{start} in {a.name}\n{days} {word} that in {b.name}", a, b, b),
    ("{start} in {a.name}\n{days} {word} that to {b.name}", a, a, b),
  ]

  setting = pacific.at(new_year)
  for (lines, from, counted_in, told_in) in cases {
    answer = setting.answer(lines)
    end = counted_in.working_days_from(from.instant_showing(noon), count, sign)
    expect (lines, answer.place, answer.outcome) == (lines, Int(told_in), Outcome.moment(end))
  }
}
