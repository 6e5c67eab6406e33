// Day 4 is a Monday.
const monday = 4
const friday = 8

fn week(weekdays: [Weekday], opens: MinuteOfDay = 540, closes: Int = 1020) -> Calendar {
  Calendar { shifts: weekdays.map(weekday => Shift { weekday, opens, closes, line: 1 }) }
}

test "working days step over the weekend and holidays, in both directions" {
  var calendar = week(Weekday.all[..5])
  expect calendar.count_working_days(friday, 2, :forward) == friday + 4
  calendar.holidays[friday + 3] = Holiday { name: "Regatta", line: 2 }
  expect calendar.count_working_days(friday, 2, :forward) == friday + 5
  expect calendar.count_working_days(friday + 5, 2, :back) == friday
}

test "counting from a day off begins with the nearest working day" {
  calendar = week(Weekday.all[..5])
  expect calendar.count_working_days(friday + 1, 1, :forward) == friday + 3
  expect calendar.count_working_days(friday + 2, 1, :back) == friday
}

test "a week can run from Sunday to Thursday" {
  calendar = week([:sunday, :monday, :tuesday, :wednesday, :thursday])
  expect calendar.count_working_days(friday - 1, 1, :forward) == friday + 2
}

expect Calendar {}.count_working_days(monday, 1, each(Direction.forward, Direction.back)) is none

test "a night shift runs into the next day, unless it opens on a holiday" {
  var calendar = week([:friday], opens: 1320, closes: 1800)
  expect calendar.is_open(LocalTime { day: friday + 1, minute: 359 })
  expect not calendar.is_open(LocalTime { day: friday + 1, minute: 360 })
  expect not calendar.is_open(LocalTime { day: friday, minute: each(359, 1319) })
  calendar.holidays[friday] = Holiday { name: "Regatta", line: 2 }
  expect not calendar.is_open(LocalTime { day: friday + 1, minute: 359 })
}

test "a night shift runs on into a holiday" {
  var calendar = week([:friday], opens: 1320, closes: 1800)
  calendar.holidays[friday + 1] = Holiday { name: "Regatta", line: 2 }
  expect calendar.is_open(LocalTime { day: friday + 1, minute: 359 })
}
