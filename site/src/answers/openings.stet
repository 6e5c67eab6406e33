// Answers whether an office is open, and until when.
import ../reading/choices { Choice }
import ../reading/opening { Opening }
import ../reading/places { home }
import ../timekeeping/moments { Instant, Span, minutes_per_day }
import ../timekeeping/overlap { end_of_stretch }
import ./answer { Answer, Reason }
import ./holidays { holidays_in_the_way }
import ./positions { check_has_hours, check_within_years, needs_a_time }
import ./tallies { hours_lines_during }
import ./walk { Context, answer_part }
import ./wording { long_moment_text }
import ./working_time_meaning { is_status_of }

// An office that doesn't open or close for this long is just open or closed.
const days_watched = 366

pub fn answer_opening(opening: Opening, choices: [Choice], context: Context) -> Answer {
  claim is_status_of(opening, choices, context, if succeeds { some(result) } else { none })

  place = opening.place else context.usual_place(opening.moment.origin == :that)
  read_in = if opening.says_when_it_is { home } else { place }
  asked = answer_part(opening.moment, choices, context, read_in)
  if asked.is_flagged() { return asked }
  :moment(at) = asked.outcome else fail needs_a_time()

  office = context.offices[place]
  check_has_hours(office)
  limit = at + days_watched * minutes_per_day
  end = end_of_stretch([office], at, limit)
  prove every t: Instant {
    if at <= t < end { office.is_open(t) == office.is_open(at) }
  }

  until = if end < limit { some(end) } else { none }
  watched = Span { from: at, until: min(end + 1, limit) }
  check_within_years(office, watched)

  is_open = office.is_open(at)
  (state, change) = if is_open { ("open", "closes") } else { ("closed", "opens") }
  next = if until is none {
    "It stays {state} for the next {days_watched} days."
  } else {
    "It next {change} on {long_moment_text(office.clock, end)}."
  }

  reason = Reason(
    "On {long_moment_text(office.clock, at)}, {office.name} is {state}. {next}",
    office.clock.lines_during(watched) + hours_lines_during(office, watched),
  )

  Answer {
    outcome: :status(is_open, at, until),
    place,
    involved: [place] + asked.involved,
    reasons: asked.reasons + [reason] + holidays_in_the_way(office, [watched]),
  }
}
