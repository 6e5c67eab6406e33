import ./helpers {
  ask, ask_sample, ask_with, friday_afternoon, last_reply, night_desk, out_of_years, sample_answer,
  with_suva, working_of,
}

test "working hours are counted across nights, weekends and holidays" {
  start = "after Friday 3pm in Honolulu"
  expect ask_sample("4 working hours {start}") == "Honolulu: Monday 11 Jan, 10:00"
  expect ask_sample("2 business hours {start}") == "Honolulu: Friday 8 Jan, 17:00"
  expect ask_sample("121 working minutes {start}") == "Honolulu: Monday 11 Jan, 08:01"
  expect ask_sample("in 4 working hours") == "Apia: Monday 11 Jan, 10:30"

  line = "4 working hours after 15 Jan 3pm in Honolulu"
  expect ask_sample(line) == "Honolulu: Tuesday 19 Jan, 10:00"
  expect sample_answer(line).lines_used() == [8, 9, 10]
}

test "a count back may end at opening time, and a lunch break isn't counted" {
  start = "before Monday 10am in Honolulu"
  expect ask_sample("2 working hours {start}") == "Honolulu: Monday 11 Jan, 08:00"
  expect ask_sample("3 working hours {start}") == "Honolulu: Friday 8 Jan, 16:00"
  expect ask_with(with_suva, "Monday 10am in Suva + 4 working hours")
    == "Suva: Monday 11 Jan, 15:00"
}

test "working hours are counted in the office that working days would be" {
  line = "4 Honolulu working hours after Monday 9am in Apia"
  expect ask_sample(line) == "Honolulu: Monday 11 Jan, 12:00"
  expect ask_sample("{line}\nthat to Apia") == "Apia: Tuesday 12 Jan, 11:00"
  expect ask_sample("{line}\nthat + 6 working hours") == "Honolulu: Tuesday 12 Jan, 09:00"
  expect ask_sample("4 working hours after Monday 9am to Honolulu")
    == "Honolulu: Sunday 10 Jan, 14:00"
  expect ask_sample("Monday 9am in Apia + 1 hour in Honolulu + 1 working hour")
    == "Apia: Monday 11 Jan, 11:00"
  expect ask_sample("next shared hour with Auckland after 4 working hours from now")
    == "Apia: Monday 11 Jan, 10:30–11:30"
}

test "a count that ends in a repeated hour has a note, but one that starts in doubt is flagged" {
  start = "after 3 Apr noon in Auckland"
  expect ask_with(night_desk, "330 working minutes {start}")
    == "Auckland: Sunday 4 Apr, 02:30 (later)"
  expect ask_with(night_desk, "270 working minutes {start}")
    == "Auckland: Sunday 4 Apr, 02:30 (earlier)"
  expect ask_with(night_desk, "1 working hour after 26 Sep 2:30 in Auckland")
    == "Auckland: 02:30 never happens"

  back = "1 working hour before 4 Apr 2:30 in Auckland"
  expect ask_with(night_desk, back) == "Auckland: 02:30 happens twice"
  expect ask_with(night_desk, "{back} (later)") == "Auckland: Sunday 4 Apr, 02:30 (earlier)"
}

test "a count that can't be made says why" {
  expect ask_sample("4 working hours after {each("Friday", "Friday morning")}")
    == "This needs a time of day, such as noon or 9:00."
  expect ask_sample("0 working hours after noon") == "Count at least one working hour."
  expect ask_sample("0 working minutes ago") == "Count at least one working minute."
  expect ask("in 4 working hours in Niue").starts_with("Niue has no working hours.")
}

test "a count stays within the notepad's years" {
  expect ask_sample("1 working hour after 31 Dec 2099 15:30") == "Apia: Thursday 31 Dec, 16:30"
  expect ask_sample("61 working minutes after 31 Dec 2099 15:30") == out_of_years
  expect ask_sample("1 working hour before 1 Jan 1970 9am in Honolulu")
    == "Honolulu: Thursday 1 Jan, 08:00"
  expect ask_sample("61 working minutes before 1 Jan 1970 9am in Honolulu") == out_of_years
  expect ask_sample("in 99999999 working hours") == out_of_years
}

test "the working gives both ends of a count, its stretches and the holidays in the way" {
  expect working_of("4 working hours after 15 Jan 3pm in Honolulu")[2..] == [
    "Count 4 hours of working time forward in Honolulu, from Friday 15 January 2027, 15:00 to Tuesday 19 January 2027, 10:00.",
    "That takes in Friday 15 Jan, 15:00–17:00 and Tuesday 19 Jan, 08:00–10:00.",
    "Pass over Monday 18 Jan (MLK Day), when Honolulu is closed.",
    "When the count ends, it’s Tuesday 19 Jan, 10:00 in Honolulu, at UTC−10.",
  ]
  expect working_of("40 working hours before Monday 10am in Seattle").has(
    "That takes in 6 stretches. The first is Monday 4 Jan, 10:00–17:00, and the last is Monday 11 Jan, 09:00–10:00."
  )
}

test "a count only uses the hours and holidays that it meets" {
  expect sample_answer("2 working hours after 15 Jan 3pm in Honolulu").lines_used() == [8, 9]
  rules = "Suva is UTC+12\nSuva works Mon-Thu 9:00-17:00\nSuva works Fri 9:00-12:00"
  expect last_reply("Monday noon + 8 working hours", rules: rules).answer()?.lines_used() == [1, 2]
  expect last_reply("Friday 9am + 8 working hours", rules: rules).answer()?.lines_used()
    == [1, 2, 3]
}
