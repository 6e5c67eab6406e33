import ./calendar { Holiday, Shift }
import ./clock { Season }
import ./dates { Weekday }

// Day 4 is a Monday.
fn utc(day: Int, hour: Int) -> Instant { day * 1440 + hour * 60 }

fn nine_to_five() -> Office {
  shifts = Weekday.all[..5].map(weekday => Shift { weekday, opens: 540, closes: 1020, line: 2 })
  Office { name: "", clock: WallClock { standard: 0, line: 1 }, calendar: Calendar { shifts } }
}

test "a count forward may end at closing time, and a count back at opening time" {
  office = nine_to_five()
  expect count_working_minutes(office, utc(8, 15), 120, :forward) == utc(8, 17)
  expect count_working_minutes(office, utc(8, 15), 121, :forward) == utc(11, 9) + 1
  expect count_working_minutes(office, utc(11, 10), 60, :back) == utc(11, 9)
  expect count_working_minutes(office, utc(11, 10), 61, :back) == utc(8, 17) - 1
}

test "a count back of whole weeks ends at an opening too" {
  expect count_working_minutes(nine_to_five(), utc(24, 12), 80 * 60, :back) == utc(11, 9)
}

test "holidays and skipped hours aren't working time" {
  var office = nine_to_five()
  week = Span { from: utc(4, 0), until: utc(11, 0) }
  expect total_minutes(working_spans(office, week)) == 40 * 60
  office.calendar.holidays[5] = Holiday { name: "Regatta", line: 3 }
  office.clock.seasons.push(Season { span: Span { ..week, from: utc(4, 12) }, offset: 60, line: 4 })
  expect total_minutes(working_spans(office, week)) == 31 * 60
}

test "a count has no end if the years run out first, on every clock" {
  expect count_working_minutes(nine_to_five(), utc(4, 0), 24 * 60, :back) is none
  expect count_working_minutes(nine_to_five(), utc(last_day, 0), 24 * 60, :forward) is none
}
