fn shown(day: Day?) -> Text {
  if day is some(found) { "{date_of(found)}" } else { "none" }
}

expect day_of(first_year, 1, 1) == first_day and day_of(last_year, 12, 31) == last_day

test "weekdays agree with the standard library" (day: i16) {
  expect Int(weekday_of(day)) + 1 == date_of(day).weekday()
}

test "a counted weekday can fall on the first or last day of its month" {
  expect shown(YearlyDay.nth(1, :friday, 1).in_year(2027)) == "2027-01-01"
  expect shown(YearlyDay.nth(2, :sunday, 3).in_year(2027)) == "2027-03-14"
  expect shown(YearlyDay.last(:sunday, 10).in_year(2027)) == "2027-10-31"
  expect shown(YearlyDay.last(:sunday, 10).in_year(2026)) == "2026-10-25"
}

test "every counted weekday of every month is where a page of the calendar has it" {
  for year in first_year..=last_year {
    for month in 1..=12 {
      page = List.filled_by(31, index => Date.of(year, month, index + 1)).filter_map(date => date)
      for weekday in Weekday.all {
        column = page
          .filter(date => date.weekday() == Int(weekday) + 1)
          .map(date => Int(date.day_number()))
        expect YearlyDay.last(weekday, month).in_year(year) == column.last()
        for count in 1..=4 {
          expect YearlyDay.nth(count, weekday, month).in_year(year) == column[count - 1]
        }
      }
    }
  }
}

test "Easter falls on its published dates, including the formula's exceptions" {
  for date in ["1981-04-19", "2008-03-23", "2027-03-28", "2038-04-25", "2049-04-18", "2076-04-19"] {
    expect shown(YearlyDay.easter(0).in_year(date[..4].to_int() else 0)) == date
  }
}

test "29 February only comes in leap years, and a date with a year only once" {
  start = day_of(2027, 1, 8) else panic("that's a date")
  expect shown(DateRule { yearly: :fixed(2, 29) }.first_from(start)) == "2028-02-29"
  expect shown(DateRule { yearly: :fixed(1, 8) }.first_from(start)) == "2027-01-08"
  expect shown(DateRule { yearly: :fixed(1, 7), year: 2027 }.first_from(start)) == "none"
}
