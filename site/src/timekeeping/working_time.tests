import ./calendar { Holiday }
import ./clock { Season }
import ./helpers { day_and_hour, nine_to_five }

test "a count forward may end at closing time, and a count back at opening time" {
  office = nine_to_five(0)
  expect count_working_minutes(office, day_and_hour(8, 15), 120, :forward) == day_and_hour(8, 17)
  expect count_working_minutes(office, day_and_hour(8, 15), 121, :forward)
    == day_and_hour(11, 9) + 1
  expect count_working_minutes(office, day_and_hour(11, 10), 60, :back) == day_and_hour(11, 9)
  expect count_working_minutes(office, day_and_hour(11, 10), 61, :back) == day_and_hour(8, 17) - 1
}

test "a count back of whole weeks ends at an opening too" {
  expect count_working_minutes(nine_to_five(0), day_and_hour(24, 12), 80 * 60, :back)
    == day_and_hour(11, 9)
}

test "holidays and skipped hours aren't working time" {
  var office = nine_to_five(0)
  week = Span { from: day_and_hour(4, 0), until: day_and_hour(11, 0) }
  expect total_minutes(working_spans(office, week)) == 40 * 60
  office.calendar.holidays[5] = Holiday { name: "Regatta", line: 3 }
  office.clock.seasons.push(Season {
    span: Span { ..week, from: day_and_hour(4, 12) },
    offset: 60,
    line: 4,
  })

  expect total_minutes(working_spans(office, week)) == 31 * 60
}

test "a count has no end if the years run out first, on every clock" {
  expect count_working_minutes(nine_to_five(0), day_and_hour(4, 0), 24 * 60, :back) is none
  expect count_working_minutes(nine_to_five(0), day_and_hour(last_day, 0), 24 * 60, :forward)
    is none
}
