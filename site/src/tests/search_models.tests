// Three slow models of a search, each with the test that holds the notepad to it. Keep them apart
// from the code that they check.
import tzdata
import ../timekeeping/moments { Span }
import ./helpers/settings { Setting, pacific, utc }

// A slow model of Apia and Honolulu, which counts minutes from the start of Monday 11 January in
// Apia. They share its Tuesday to Friday from 8:00 to 16:00, apart from King Day on its 19th.
const model_monday = "2027-01-10T11:00"
const model_week = 7 * 1440

fn model_is_shared(minute: Int) -> Bool {
  day = minute.floor_div(1440)
  day.floor_mod(7) is 1..=4 and day != 8 and 480 <= minute.floor_mod(1440) < 960
}

table Marks | words: Str         | apart: Int {
  unsaid    | ""                 | 1
  halves    | "on the half hour" | 30
  hours     | "on the hour"      | 60
}

// A length that doesn't fit in three weeks never will.
fn model_slot(from: Int, until: Int?, length: Int, marks: Marks) -> Int? {
  var in_a_row = 0
  for minute in from..(until else (from + 3 * model_week)) {
    in_a_row = if model_is_shared(minute) { in_a_row + 1 } else { 0 }
    start = minute + 1 - length
    if in_a_row >= length and start % marks.apart == 0 { return start }
  }

  none
}

// Each way to name a period, with its start and any end.
fn model_periods(now: Int) -> List<(Text, Int, Int?)> {
  (today, monday) = (now - now % 1440, now - now % model_week)
  [
    ("", now, none),
    ("today", today, today + 1440),
    ("yesterday", today - 1440, today),
    ("this morning", today + 360, today + 720),
    ("on 20 Jan 2027", 9 * 1440, 10 * 1440),
    ("on 13 Jan 2027 in Honolulu", 3 * 1440 - 60, 4 * 1440 - 60),
    ("last week", monday - model_week, monday),
    ("this week", monday, monday + model_week),
    ("next week", monday + model_week, monday + 2 * model_week),
    ("from today", today, none),
    ("from 6 Jan 2020", -366 * model_week, none),
    ("from 3 hours ago", now - 180, none),
    ("after 10am", today + 600, none),
    ("after yesterday", today, none),
  ]
}

type Length = Int where 1 <= it <= 500

test "a slot is the earliest that fits in its period, and only the first can be in the past" (
  day: u8,
  minute: u16,
  length: Length,
) {
  set_time_limit(120s)
  marks = each(Marks.all)
  (zero, now) = (utc(model_monday), Int(day) % 14 * 1440 + (600 + Int(minute)) % 1440)
  setting = pacific.at(zero + now)
  for (words, from, until) in model_periods(now) {
    for (which, soonest) in [("next", max(from, now)), ("first", from)] {
      ending = if day % 2 == 0 { "{words} {marks.words}" } else { "{marks.words} {words}" }
      line = "{which} shared {length} minutes with Honolulu {ending}"
      outcome = setting.outcome(line)
      if model_slot(soonest, until, length, marks) is some(start) {
        expect outcome == :stretch(Span { from: zero + start, until: zero + start + length })
      } else {
        expect outcome is some(:shared([], _))
      }
    }
  }
}

// A second model has two clocks that change, and works through the nights when they do. It takes
// their offsets from the time zone database, and finds a period by reading them at every step.
const night_desks = """
  Auckland is UTC+12
  Auckland is UTC+13 from last Sun of Sep 2:00 to first Sun of Apr 3:00
  Auckland works Sat-Sun 0:00-9:00, Sun 22:00-2:30 overnight, Mon 2:30-9:00, Wed 5:00-12:00
  Seattle is UTC-8
  Seattle is UTC-7 from second Sun of Mar 2:00 to first Sun of Nov 2:00
  Seattle works Fri-Sun 1:30-14:00, Tue 9:00-17:00
  """

table Desk | zone: Str {
  auckland | "Pacific/Auckland"
  seattle  | "America/Los_Angeles"
}

table Change    | at: Str {
  seattle_on    | "2027-03-14T10:00"
  auckland_back | "2027-04-03T14:00"
  auckland_on   | "2027-09-25T14:00"
  seattle_back  | "2027-11-07T09:00"
}

// Nothing in the model happens between one half hour and the next.
const step = 30

// What both clocks show at a step, in minutes from the start of Monday 5 January 1970.
data Glance { at: Int, readings: List<Int> }

fn glances_around(center: Int) -> List<Glance> {
  zones = Desk.all.map(desk => tzdata.load(desk.zone) else panic("that's a zone"))
  List.filled_by(8 * model_week / step, index => {
    at = center - 3 * model_week + index * step
    moment = Moment.checked_from_ms(at * 60_000) else panic("that's a moment")
    Glance { at, readings: zones.map(zone => at + zone.offset_at(moment).seconds / 60 - 4 * 1440) }
  })
}

fn Glance.is_shared(self) -> Bool {
  [auckland, seattle] = @readings.map(reading => reading % model_week) else panic("there are two")
  (day, minute) = (auckland / 1440, auckland % 1440)
  (there, then) = (seattle / 1440, seattle % 1440)
  ((day is 5 | 6 | 0 and minute < 540)
      or (day == 6 and minute >= 1320)
      or (day == 2 and 300 <= minute < 720))
    and ((there is 4..=6 and 90 <= then < 840) or (there == 1 and 540 <= then < 1020))
}

// From the first step at which a desk's clock is in this range to the end of the last.
fn while_showing(glances: [Glance], desk: Desk, from: Int, minutes: Int) -> (Int, Int) {
  showing = glances.filter(glance => from <= glance.readings[Int(desk)] < from + minutes)
  (showing[0].at, showing[showing.size - 1].at + step)
}

fn desk_periods(glances: [Glance], host: Desk, other: Desk, now: Int) -> List<(Text, Int, Int?)> {
  present = glances.first_where(glance => glance.at == now) else panic("now is among them")
  (here, there) = (present.readings[Int(host)], present.readings[Int(other)])
  (today, monday) = (here - here % 1440, here - here % model_week)
  named: List<(Text, Desk, Int, Int)> = [
    ("yesterday", host, today - 1440, 1440),
    ("today", host, today, 1440),
    ("tomorrow morning", host, today + 1440 + 360, 360),
    ("Sunday", host, monday + 6 * 1440, 1440),
    ("Sunday in {other.name}", other, there - there % model_week + 6 * 1440, 1440),
  ]

  var periods: List<(Text, Int, Int?)> = [("", now, none), ("from 30 hours ago", now - 1800, none)]
  for (words, desk, start, minutes) in named {
    (from, until) = while_showing(glances, desk, start, minutes)
    periods += [
      ("on {words}", from, until),
      ("from {words}", from, none),
      ("after {words}", until, none),
    ]
  }

  for index, which in ["last", "this", "next"] {
    (from, until) = while_showing(glances, host, monday + (index - 1) * model_week, model_week)
    periods.push(("{which} week", from, until))
  }

  periods
}

fn desk_stretches(glances: [Glance], from: Int, until: Int) -> List<Span> {
  var spans = List<Span>()
  for glance in glances {
    if not (from <= glance.at < until and glance.is_shared()) { continue }
    if spans.last()?.until == glance.at {
      spans[spans.size - 1].until += step
    } else {
      spans.push(Span { from: glance.at, until: glance.at + step })
    }
  }

  spans
}

// Each week has a stretch of three hours, so a search with no end stays among the glances.
type Steps = Int where 1 <= it <= 6

test "periods, slots and lists agree with the time zone database around each clock change" (
  change: Change,
  shift: i8,
  steps: Steps,
  host: Desk,
) {
  set_time_limit(120s)
  other = Desk.all[1 - Int(host)]
  (now, length) = (utc(change.at) + Int(shift) * step, steps * step)
  setting = Setting(night_desks, now: now)
  glances = glances_around(utc(change.at))
  for (words, from, until) in desk_periods(glances, host, other, now) {
    about = "between {host.name} and {other.name} {words}"
    lines =
      "shared hours {about}\nnext shared {length} min {about}\nfirst shared {length} min {about}"
    outcomes = setting.replies(lines).map(reply => reply.answer()?.outcome)
    listed = Span { from, until: until else (from + model_week) }
    expect outcomes[0] == :shared(desk_stretches(glances, listed.from, listed.until), listed)
    for (outcome, soonest) in [(outcomes[1], max(from, now)), (outcomes[2], from)] {
      stretches = desk_stretches(glances, soonest, until else Int.max_value())
      if stretches.first_where(span => span.minutes() >= length) is some(span) {
        expect outcome == :stretch(Span { ..span, until: span.from + length })
      } else {
        expect until is not none and outcome is some(:shared([], _))
      }
    }
  }
}

// A third model has clocks whose marks fall apart. Lord Howe Island's changes by half an hour, and
// Kathmandu's is a quarter of an hour from it. Each works in the early hours of Lord Howe's Sunday.
const odd_desks = """
  Howe is UTC+10:30
  Howe is UTC+11 from first Sun of Oct 2:00 to first Sun of Apr 2:00
  Howe works Sun 0:10-2:50, 3:05-5:20
  Kathmandu is UTC+5:45
  Kathmandu works Sat 19:40-24:00
  """

table OddDesk | zone: Str {
  howe        | "Australia/Lord_Howe"
  kathmandu   | "Asia/Kathmandu"
}

// What both clocks show at each minute that the desks share, in the 53 Saturday nights from this
// one. Those are all that a search of 366 days takes in, and the last has a clock change again.
fn odd_shared_minutes(saturday: Str) -> List<Glance> {
  zones = OddDesk.all.map(desk => tzdata.load(desk.zone) else panic("that's a zone"))
  noon = utc("{saturday}T12:00")
  List
    .filled_by(53 * 480, index => {
      at = noon + index / 480 * model_week + index % 480
      moment = Moment.checked_from_ms(at * 60_000) else panic("that's a moment")
      Glance {
        at,
        readings: zones.map(zone => at + zone.offset_at(moment).seconds / 60 - 4 * 1440),
      }
    })
    .filter(glance => {
      sunday = glance.readings[0] % model_week - 6 * 1440
      (10 <= sunday < 170 or 185 <= sunday < 320)
        and 1180 <= glance.readings[1] % model_week - 5 * 1440 < 1440
    })
}

type ShortLength = Int where 1 <= it <= 200

test "a slot on a mark is the earliest that fits, on clocks that are parts of an hour apart" (
  shift: i8,
  length: ShortLength,
  host: OddDesk,
) {
  set_time_limit(120s)
  saturday = each("2027-04-03", "2027-10-02")
  now = utc("{saturday}T15:00") + shift
  setting = Setting(odd_desks, now: now)
  shared = odd_shared_minutes(saturday).filter(glance => glance.at >= now)
  fitting = List
    .filled_by(shared.size - length + 1, index => index)
    .filter(index => shared[index + length - 1].at == shared[index].at + length - 1)
    .map(index => shared[index])
  other = OddDesk.all[1 - Int(host)]
  for marks in Marks.all {
    first = fitting.first_where(glance => glance.readings[Int(host)] % marks.apart == 0)
    line = "next shared {length} min between {host.name} and {other.name} from now {marks.words}"
    for typed in [line, "{line} to {other.name}"] {
      outcome = setting.outcome(typed)
      if first is some(start) {
        expect outcome == :stretch(Span { from: start.at, until: start.at + length })
      } else {
        expect outcome is some(:shared([], _))
      }
    }
  }
}
