import ./calendar { Calendar, Shift }
import ./clock { WallClock }
import ./dates { Weekday }
import ./moments { Instant, Offset }
import ./office { Office }

// An hour in UTC, on a day that's counted from the start of 1970. Day 4 is a Monday.
pub fn day_and_hour(day: Int, hour: Int) -> Instant { day * 1440 + hour * 60 }

pub fn nine_to_five(offset: Offset) -> Office {
  shifts = Weekday.all[..5].map(weekday => Shift { weekday, opens: 540, closes: 1020, line: 2 })
  Office { name: "", clock: WallClock { standard: offset, line: 1 }, calendar: Calendar { shifts } }
}
