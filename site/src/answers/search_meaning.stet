// What a question about shared hours means. This is only for claims, and is never run. Keep it
// apart from searches.stet, which it checks.
import ../reading/choices { Choice }
import ../reading/phrases { Phrase }
import ../reading/places { Place }
import ../reading/search { Period, Search, Wanted }
import ../timekeeping/clock { WallClock }
import ../timekeeping/dates { first_day, is_in_range, last_day, weekday_of }
import ../timekeeping/moments { Instant, Span, minutes_per_day }
import ../timekeeping/office { Office }
import ../timekeeping/overlap { are_all_open, stay_open }
import ../timekeeping/starts { Starts }
import ./answer { Answer, Outcome }
import ./meaning { Meaning, meaning_of, said, when_reading }
import ./walk { Context }

// Who the question is about. The first of them is the host, whose days it's asked in.
pub spec fn party_of(search: Search, offices: [Office]) -> [Place] {
  if search.places.size > 0 { return search.places }
  range_list(0, offices.size).filter(place => offices[place].has_hours())
}

// What a period is measured from. A week is measured from its Monday on the host's clock.
pub spec fn period_start_meant(
  period: Period,
  choices: [Choice],
  context: Context,
  host: Place,
) -> Meaning {
  opaque
  clock = context.offices.get(host)?.clock
  match period {
    :on(phrase) | :from(phrase) | :after(phrase) =>
      meaning_of(Phrase { ..phrase, shown_in: none }, choices, context, host)
    :ahead => if clock is none { :refused } else { :moment(host, context.now) }
    :week(weeks) => if clock is some(own) {
      monday_meant(own, host, context.now, weeks)
    } else {
      :refused
    }
  }
}

spec fn monday_meant(clock: WallClock, host: Place, now: Instant, weeks: Int) -> Meaning {
  today = clock.local(now).day
  monday = today - Int(weekday_of(today)) + 7 * weeks
  if not (first_day <= monday <= last_day) { return :refused }
  midnight = monday * minutes_per_day
  (first, last) =
    when_reading(clock, midnight, midnight + minutes_per_day) else return :skipped(host, midnight)
  :whole_day(host, Span { from: first, until: last + 1 })
}

// The period that the words name, given what they measure it from. It's none if they name none.
pub spec fn period_from(search: Search, start: Meaning, clock: WallClock, now: Instant) -> Span? {
  named = match start {
    :moment(_, instant) => Span { from: instant, until: instant }
    :whole_day(_, span) | :stretch(_, span) => span
    else => return none
  }

  match search.period {
    :on(_) => if start is :moment(_, _) { none } else { some(named) }
    :ahead | :from(_) => with_no_end(named.from, search.wanted, now)
    :after(_) => with_no_end(named.until, search.wanted, now)
    :week(_) => {
      midnight = clock.local(named.from).day * minutes_per_day
      (_, last) = try when_reading(clock, midnight, midnight + 7 * minutes_per_day)
      Span { from: named.from, until: try Instant.of(last + 1) }
    }
  }
}

// A list covers seven days, and a slot is looked for through 366 from the soonest that it may
// start.
spec fn with_no_end(from: Instant, wanted: Wanted, now: Instant) -> Span? {
  until = match wanted {
    :every_stretch => from + 7 * minutes_per_day
    :first(_, _) => from + 366 * minutes_per_day
    :next(_, _) => max(from, now) + 366 * minutes_per_day
  }

  Span { from, until: try Instant.of(until) }
}

// A slot is the earliest that starts when it may on the host's clock and fits in its period, and is
// found if there is one. Only the next slot has to wait for now. A list has just the minutes of the
// period in which everyone's open.
pub spec fn is_found(
  offices: [Office],
  period: Span,
  wanted: Wanted,
  now: Instant,
  outcome: Outcome,
) -> Bool {
  opaque
  match wanted {
    :next(length, starts) =>
      is_earliest(offices, Span { ..period, from: max(period.from, now) }, length, starts, outcome)
    :first(length, starts) => is_earliest(offices, period, length, starts, outcome)
    :every_stretch => outcome is :shared(spans, _) and every t: Instant {
      (period.has(t) and are_all_open(offices, t)) == (any span in spans { span.has(t) })
    }
  }
}

spec fn is_earliest(
  offices: [Office],
  period: Span,
  length: Int,
  starts: Starts,
  outcome: Outcome,
) -> Bool {
  match outcome {
    :stretch(slot) => slot.until == slot.from + length
      and fits(offices, period, slot.from, length, starts)
      and every start: Instant {
        if start < slot.from { not fits(offices, period, start, length, starts) }
      }
    :shared([], _) => every start: Instant { not fits(offices, period, start, length, starts) }
    else => false
  }
}

spec fn fits(offices: [Office], period: Span, start: Instant, length: Int, starts: Starts) -> Bool {
  period.from <= start
    and start + length <= period.until
    and stay_open(offices, start, length)
    and starts.allow(offices[0].clock, start)
}

// Whether this is the right answer to the question, where none is a refusal.
pub spec fn is_answer_to(
  search: Search,
  choices: [Choice],
  context: Context,
  given: Answer?,
) -> Bool {
  party = party_of(search, context.offices)
  host = party.first() else return given is none
  start = period_start_meant(search.period, choices, context, host)
  if start is :skipped(_, _) | :repeated(_, _, _, _) {
    return given is some(flag) and said(flag) == start
  }

  if start == :refused { return given is none }

  // The reader only gives places that exist.
  if any place in party { place >= context.offices.size } { return true }
  offices = party.map(place => context.offices[place])
  if any office in offices { not office.has_hours() } { return given is none }
  period = period_from(search, start, offices[0].clock, context.now) else return given is none
  answer = given else return leaves_the_years(offices[0].clock, period)
  answer.place == told_in(search.period, host)
    and is_found(offices, period, search.wanted, context.now, answer.outcome)
}

// As in any line, a place after "to" is where the answer is shown.
spec fn told_in(period: Period, host: Place) -> Place {
  match period {
    :on(phrase) | :from(phrase) | :after(phrase) => phrase.shown_in else host
    :ahead | :week(_) => host
  }
}

// Adding "to" and a place to a search changes nothing but where its answer is shown. So it finds
// the same slot or list, and has the same flag or refusal.
pub proof fn converting_a_search_changes_nothing(
  search: Search,
  phrase: Phrase,
  to: Place,
  choices: [Choice],
  context: Context,
  given: Answer?,
) {
  require search.period == :on(phrase)
    or search.period == :from(phrase)
    or search.period == :after(phrase)
  require phrase.shown_in is none

  spec shown = Phrase { ..phrase, shown_in: to }
  spec period = match search.period {
    :on(_) => Period.on(shown)
    :from(_) => Period.from(shown)
    else => Period.after(shown)
  }

  spec converted = given.map(it => if it.is_flagged() { it } else { Answer { ..it, place: to } })
  claim if is_answer_to(search, choices, context, given) {
    is_answer_to(Search { ..search, period }, choices, context, converted)
  }
}

pub spec fn leaves_the_years(clock: WallClock, period: Span) -> Bool {
  any t: Instant {
    (period.has(t) or t == period.until - 1) and not is_in_range(clock.local(t).day)
  }
}

// The code finds a week by answering the phrase "Monday this week", or last week or next.
pub proof fn monday_is_a_phrase(weeks: Int, choices: [Choice], context: Context, host: Place) {
  spec phrase = Phrase { day: :in_week(:monday, weeks) }
  claim period_start_meant(:week(weeks), choices, context, host)
    == meaning_of(phrase, choices, context, host)
}
