// Decides the order in which a phrase's moves are made. They go in three rounds:
//
// 1. Those that say which day the others count from, from left to right. That's the "next working
//    day" in "the day before next working day".
// 2. The leading ones, from right to left, since each counts from what follows it. So "2 hours
//    before 3 days after Friday" starts with its three days.
// 3. The rest, from left to right, as in "Friday + 2 days - 1 hour".
//
// There's one exception. Closing time differs from day to day, so in "Thursday + 1 day, 1 hour
// before closing", the hour waits until Friday has been reached. The same goes for an opening.
import ./moves { Wording, WrittenMove }
import ./phrases { Move }

// What the order depends on, as it's met along the line. An edge is an opening or a closing.
pub type Term = move(WrittenMove) | day | edge

pub fn moves_among(terms: [Term]) -> List<WrittenMove> {
  terms.filter_map(term => if term is :move(written) { some(written) } else { none })
}

pub fn in_order_made(terms: [Term]) -> List<Move> {
  holding_back_edge_hours(in_rounds(steps_of(terms), terms.has(:day))).map(step => step.move)
}

data Step { move: Move, wording: Wording, role: Role }

// A move's part in the exception. In its example, "+ 1 day" reaches the day, and "1 hour before" is
// the edge hours.
type Role = reaches_the_day | edge_hours | neither

fn in_rounds(steps: [Step], has_day: Bool) -> List<Step> {
  leading = steps.filter(step => step.wording.is_leading())
  others = steps.filter(step => not step.wording.is_leading())
  (naming, trailing) = cut_after_last(others, step => names_the_day(step.wording, has_day))
  naming + leading.reversed() + trailing
}

// "In 2 weeks" always does, but "next working day" and "2 days later" only if no other words do.
fn names_the_day(wording: Wording, has_day: Bool) -> Bool {
  wording == :from_now or (wording is :later | :earlier | :nearest and not has_day)
}

fn holding_back_edge_hours(steps: [Step]) -> List<Step> {
  (on_the_way, afterward) = cut_after_last(steps, step => step.role == :reaches_the_day)
  on_the_way.filter(step => step.role != :edge_hours)
    + on_the_way.filter(step => step.role == :edge_hours)
    + afterward
}

// The edge hours lead straight up to the edge, and any days in front of them reach its day. There's
// no exception if the day is only named after the edge, or if a count starts from those hours.
fn steps_of(terms: [Term]) -> List<Step> {
  edge = terms.find(:edge) else return with_role(terms, :neither)
  (in_front, hours) = cut_after_last(terms[..edge], term => not is_leading_hours(term))
  behind = terms[edge..]
  if behind.has(:day) or ends_with_a_count(in_front) { return with_role(terms, :neither) }

  earlier_steps = moves_among(in_front).map(written => {
    Step(written, if written.move.is_of_time() { :neither } else { :reaches_the_day })
  })

  earlier_steps + with_role(hours, :edge_hours) + with_role(behind, :neither)
}

fn is_leading_hours(term: Term) -> Bool {
  term is :move(written) and written.wording.is_leading() and written.move.is_of_time()
}

// Whether the last term counts from what follows, as in "1 day after 1 hour before closing".
fn ends_with_a_count(terms: [Term]) -> Bool {
  terms.last() is some(:move(written)) and written.wording.is_leading() and not written.is_set_off
}

fn with_role(terms: [Term], role: Role) -> List<Step> {
  moves_among(terms).map(written => Step(written, role))
}

fn Step.new(written: WrittenMove, role: Role) -> Step {
  Step { move: written.move, wording: written.wording, role }
}

// The items up to and including the last that matches, and then the rest.
fn cut_after_last<T>(items: [T], matches: fn(T) -> Bool) -> ([T], [T]) {
  last = items.find_last_where(matches) else return (items[..0], items)
  (items[..=last], items[last + 1..])
}
