// A place's working week and holidays, all in its own local time.
import ./dates { Weekday, first_day, is_in_range, last_day, weekday_of }
import ./moments { Day, LocalTime, MinuteOfDay, minutes_per_day }

// Both times count from the midnight before the shift opens, so a night shift closes after 24:00.
pub data Shift { weekday: Weekday, opens: MinuteOfDay, closes: Int, line: Int }
  where opens < closes <= opens + minutes_per_day

// Whether the shift is worked in this minute of the week, holidays aside.
spec fn Shift.covers(self, weekday: Weekday, minute: MinuteOfDay) -> Bool {
  if weekday == @weekday { return @opens <= minute < @closes }
  Int(weekday) == (Int(@weekday) + 1) % 7 and minute + minutes_per_day < @closes
}

pub spec fn share_a_minute(one: Shift, other: Shift) -> Bool {
  opaque
  any weekday: Weekday {
    any minute: MinuteOfDay {
      one.covers(weekday, minute) and other.covers(weekday, minute)
    }
  }
}

const minutes_per_week = 7 * minutes_per_day

// One of the two has to open while the other is open, and Sunday night runs into Monday.
pub fn Shift.overlaps(self, other: Shift) -> Bool {
  claim result == share_a_minute(self, other) and result == share_a_minute(other, self)

  @is_open_at_start_of(other) or other.is_open_at_start_of(self)
}

fn Shift.is_open_at_start_of(self, other: Shift) -> Bool {
  claim result == @covers(other.weekday, other.opens)

  later = (Int(other.weekday) - Int(@weekday)) * minutes_per_day + other.opens - @opens
  later.floor_mod(minutes_per_week) < @closes - @opens
}

// No minute of the week is given twice, whether on one line or on two.
pub spec fn are_shifts_apart(shifts: [Shift]) -> Bool {
  every later in 0..shifts.size {
    every earlier in 0..later { not share_a_minute(shifts[earlier], shifts[later]) }
  }
}

// A day with a minute that's in two of the shifts. It's the day on which the second of them opens.
pub fn day_given_twice(shifts: [Shift]) -> Weekday? {
  claim (result is none) == are_shifts_apart(shifts)
  claim if result is some(day) {
    any later in 0..shifts.size {
      any earlier in 0..later {
        any minute: MinuteOfDay {
          shifts[earlier].covers(day, minute) and shifts[later].covers(day, minute)
        }
      }
    }
  }

  for later, shift in shifts {
    invariant are_shifts_apart(shifts[..later])

    if shifts[..later].first_where(earlier => earlier.overlaps(shift)) is some(other) {
      return if other.is_open_at_start_of(shift) { shift.weekday } else { other.weekday }
    }
  }

  none
}

pub data Holiday { name: Text, line: Int }

pub data Calendar { shifts: List<Shift> = [], holidays: Map<Day, Holiday> = Map() }

pub fn Calendar.shifts_on(self, day: Day) -> List<Shift> {
  @shifts.filter(shift => shift.weekday == weekday_of(day))
}

// Whether the day would be worked if it weren't a holiday.
pub fn Calendar.usually_works(self, day: Day) -> Bool {
  @shifts.any(shift => shift.weekday == weekday_of(day))
}

pub fn Calendar.is_working_day(self, day: Day) -> Bool {
  @usually_works(day) and not @holidays.has(day)
}

// A night shift belongs to the day that it opens on, so it's that day's holiday that cancels it.
pub fn Calendar.is_open(self, time: LocalTime) -> Bool {
  @is_on_shift(time.day, time.minute) or @is_on_shift(time.day - 1, time.minute + minutes_per_day)
}

fn Calendar.is_on_shift(self, day: Day, minute: Int) -> Bool {
  not @holidays.has(day)
    and @shifts.any(
      shift => shift.weekday == weekday_of(day) and shift.opens <= minute < shift.closes
    )
}

// The next minute of the day at which the doors might open or close, or else its end.
pub fn Calendar.next_edge(self, after: LocalTime) -> Int {
  claim after.minute < result <= minutes_per_day
  claim every minute: MinuteOfDay {
    if after.minute <= minute < result {
      @is_open(LocalTime { day: after.day, minute }) == @is_open(after)
    }
  }

  var edge = minutes_per_day
  for index, shift in @shifts {
    invariant every seen in @shifts[..index] {
      not (after.minute < seen.opens < edge) and not (after.minute < seen.closing_minute() < edge)
    }

    if after.minute < shift.opens < edge { edge = shift.opens }
    if after.minute < shift.closing_minute() < edge { edge = shift.closing_minute() }
  }

  edge
}

fn Shift.closing_minute(self) -> MinuteOfDay { @closes % minutes_per_day }

pub table Direction | sign: Int {
  forward           | 1
  back              | -1
}

// The working day that's `count` of them away from `start`, which is never counted itself. It's
// none if the notepad's years run out first.
pub fn Calendar.count_working_days(self, start: Day, count: Int, direction: Direction) -> Day? {
  require count > 0 and is_in_range(start)
  claim if result is some(day) { @is_nth_working_day(day, start, count, direction) }

  claim if result is none {
    @worked_on_way(start, if direction == :forward { last_day } else { first_day }, direction)
      < count
  }

  // No other day could be the answer.
  claim every day: Day {
    if @is_nth_working_day(day, start, count, direction) { result == day }
  } by {
    end = result else if direction == :forward { last_day } else { first_day }
    count_grows(self, start, day, end, direction)
    count_grows(self, start, end, day, direction)
  }

  // A deadline never lands on a holiday, or on a day of the week when nobody's in.
  claim if result is some(day) {
    not @holidays.has(day) and any shift in @shifts { shift.weekday == weekday_of(day) }
  }

  var day = start, counted = 0
  while is_in_range(day + direction.sign) {
    invariant is_in_range(day) and (day - start) * direction.sign >= 0
    invariant counted < count and counted == @worked_on_way(start, day, direction)

    day += direction.sign
    if @is_working_day(day) { counted += 1 }
    if counted == count { return day }
  }

  none
}

pub spec fn Calendar.is_nth_working_day(
  self,
  day: Day,
  start: Day,
  count: Int,
  direction: Direction,
) -> Bool {
  is_in_range(day) and @is_working_day(day) and @worked_on_way(start, day, direction) == count
}

// A working day is one that has a shift and isn't a holiday. The doors are open during each shift
// of a working day, even past midnight into a holiday, and at no other time.
pub proof fn open_just_in_shifts(calendar: Calendar, time: LocalTime) {
  require is_in_range(time.day)
  claim calendar.is_working_day(time.day)
    == any shift in calendar.shifts { is_worked(calendar, shift, time.day) }
  claim calendar.is_open(time) == any shift in calendar.shifts {
    any day in time.day - 1..=time.day {
      is_worked(calendar, shift, day)
        and shift.opens <= (time.day - day) * minutes_per_day + time.minute < shift.closes
    }
  }
}

spec fn is_worked(calendar: Calendar, shift: Shift, day: Day) -> Bool {
  shift.weekday == weekday_of(day) and not calendar.holidays.has(day)
}

// How many working days are met on the way from `start` to `end`, including `end`.
spec fn Calendar.worked_on_way(self, start: Day, end: Day, direction: Direction) -> Int {
  match direction {
    :forward => range_list(start + 1, end + 1).count(day => is_day(day) and @is_working_day(day))
    :back => range_list(end, start).count(day => is_day(day) and @is_working_day(day))
  }
}

spec fn is_day(number: Int) -> Bool { first_day <= number <= last_day }

// The count never falls on the way, and rises at each working day.
proof fn count_grows(calendar: Calendar, start: Day, near: Day, far: Day, direction: Direction) {
  require is_day(start) and is_day(near) and is_day(far)

  spec to_near = calendar.worked_on_way(start, near, direction)
  spec to_far = calendar.worked_on_way(start, far, direction)
  spec distance = if direction == :forward { far - near } else { near - far }

  decreases distance.abs()

  claim if distance > 0 {
    to_near <= to_far and if calendar.is_working_day(far) and to_far > 0 { to_near < to_far }
  }

  if distance > 1 {
    count_grows(
      calendar,
      start,
      near,
      if direction == :forward { far - 1 } else { far + 1 },
      direction,
    )
  }
}
