// Decides the order in which a phrase's moves are made.
import ./moves { WrittenMove }
import ./phrases { Move }

// Marks the hours and minutes that lead up to an opening or a closing, if they follow the day. They
// aren't marked if a count starts from them, as in "1 working day after 1 hour before closing".
pub fn mark_offsets(edit written: List<WrittenMove>, has_day: Bool) {
  after_day = if has_day { written.count(it => not it.follows_day) } else { 0 }
  before_time = written.count(it => not it.follows_time)
  var first = before_time
  while first > after_day and written[first - 1].wording.is_leading() {
    previous = written[first - 1]
    if not previous.move.is_of_time() {
      if previous.is_set_off { break }
      return
    }

    first -= 1
  }

  for index in first..before_time { written[index].is_offset = true }
}

// A leading move counts from the day that follows it, so it waits for any moves that name that day,
// as in "the day before next working day". A step only names the day if no other words do. In "2
// hours before 3 days after Friday", the move that's nearest to Friday is made first.
pub fn in_order_made(written: [WrittenMove], has_day: Bool) -> List<Move> {
  leading = written.filter(it => it.wording.is_leading())
  others = written.filter(it => not it.wording.is_leading())
  last_naming =
    others.find_last_where(it => it.wording == :from_now or (it.wording.is_step() and not has_day))
  named = (last_naming else -1) + 1
  var made = others[..named] + leading.reversed() + others[named..]

  // Closing time differs from day to day, so its offsets wait for the days typed in front of them.
  reached =
    (made.find_last_where(it => not it.follows_time and not it.move.is_of_time()) else -1) + 1
  made[..reached].sort_by(it => it.is_offset)
  made.map(it => it.move)
}
