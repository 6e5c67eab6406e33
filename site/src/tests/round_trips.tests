// Converting a moment to another place and back returns the same minute.
import ../answers/answer { Outcome }
import ../answers/summary { summary_of }
import ../answers/wording { local_text, time_text }
import ../timekeeping/dates { date_of }
import ../timekeeping/moments { Span }
import ./helpers/generators { Landmark, written }
import ./helpers/pacific_model { City }
import ./helpers/settings { Setting, new_year, pacific, utc }

test "a time that's converted and then typed back in is the same minute" (
  landmark: Landmark,
  shift: i8,
  city: City,
) {
  instant = utc(landmark.start) + shift
  there = pacific.answer("{written(instant + 780)} in Apia to {city.name}")
  expect there.outcome == :moment(instant)

  local = pacific.offices[there.place].clock.local(instant)
  back = "{date_of(local.day)} {time_text(local.minute)} in {city.name} to Apia"
  if city == :auckland and landmark == :autumn and -60 <= shift < 60 {
    expect pacific.outcome(back) is some(:repeated(_, _, _, _))
    expect pacific.outcome("{back} ({if shift < 0 { "earlier" } else { "later" }})")
      == :moment(instant)
  } else {
    expect pacific.outcome(back) == :moment(instant)
  }
}

// Between them, these change by half an hour, at midnight, and on both sides of the date line.
const far_apart = """
  Howe is UTC+10:30
  Howe is UTC+11 from first Sun of Oct 2:00 to first Sun of Apr 2:00
  Santiago is UTC-4
  Santiago is UTC-3 from first Sat of Sep 24:00 to first Sat of Apr 24:00
  Seattle is UTC-8
  Seattle is UTC-7 from second Sun of Mar 2:00 to first Sun of Nov 2:00
  Kiritimati is UTC+14
  """

// `back` is how many minutes the clock goes back by.
table Far    | change: Str        | back: Int {
  howe       | "2027-04-03T15:00" | 30
  santiago   | "2027-04-04T03:00" | 60
  seattle    | "2027-11-07T09:00" | 60
  kiritimati | "2027-07-01T10:00" | 0
}

test "a clock's day and time, typed back in, give its minute or a flag that can be settled to it" (
  from: Far,
  to: Far,
  shift: i8,
) {
  setting = Setting(far_apart, now: new_year)
  instant = utc(to.change) + shift
  shown = local_text(setting.offices[Int(to)].clock.local(instant))
  back = "{shown} in {to.name} to {from.name}"
  choice = if shift < 0 { "earlier" } else { "later" }
  settled = "{back} ({choice})"
  lines = "{back}\n{settled}\nthat in {to.name}\n\nthat to {from.name}"
  outcomes = setting.replies(lines).filter_map(reply => reply.answer()?.outcome)
  expect outcomes[1..] == List.filled(3, Outcome.moment(instant))
  if -to.back <= shift < to.back {
    first = if shift < 0 { instant } else { instant - to.back }
    expect outcomes[0] is :repeated(_, _, earlier, later)
      and earlier == first
      and later == first + to.back
  } else {
    expect outcomes[0] == :moment(instant)
  }
}

test "an answer's own words, typed back in, always give its minute" (
  from: Far,
  to: Far,
  shift: i8,
) {
  setting = Setting(far_apart, now: new_year)
  instant = utc(to.change) + shift
  back = "{summary_of(:moment(instant), setting.offices[Int(to)].clock).text()} in {to.name} to {from.name}"
  expect (back, setting.outcome(back)) == (back, Outcome.moment(instant))
}

test "no two stretches around a clock change read the same" {
  far = each(Far.all)
  clock = copy Setting(far_apart).offices[Int(far)].clock
  var seen = Set<Text>()
  for start in -8..8 {
    from = utc(far.change) + 15 * start
    for days in [0, 1, 6, 7, 8, 14] {
      for quarters in 1..=12 {
        words = summary_of(
          :stretch(Span { from, until: from + 1440 * days + 15 * quarters }),
          clock,
        ).text()
        expect not seen.has(words)
        seen.add(words)
      }
    }
  }
}
