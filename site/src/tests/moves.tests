// Moves by hours and days, and what “that” gives them to start from.
import ./helpers/generators { Base, Count, Length }
import ./helpers/pacific_model { City }
import ./helpers/settings { Setting, pacific, sample }

test "over a clock change, a day keeps the time and 24 hours don't" {
  expect pacific.ask("3 April noon in Auckland + 1 day") == "Auckland: Sunday 4 Apr, 12:00"
  expect pacific.ask("3 April noon in Auckland + 24 hours") == "Auckland: Sunday 4 Apr, 11:00"
  expect pacific.ask("90 minutes ago") == "Apia: Friday 8 Jan, 08:00"
}

test "“before” and “after” count from a day that's itself named by a move" {
  expect sample.ask("the day before next working day") == "Apia: Sunday 10 Jan, 15:00"
  expect sample.ask("1 working day after 2 days ago") == "Apia: Thursday 7 Jan, 15:00"
  expect sample.ask("1 working day after Friday in 1 week in Honolulu")
    == "Honolulu: Tuesday 19 Jan"

  // Today is a short Friday, and its closing time has nothing to do with Monday's.
  rules = "Apia is UTC+13\nApia works Mon-Thu 8:00-16:30, Fri 8:00-12:00"
  expect Setting(rules).ask("1 hour before close of business next working day")
    == "Apia: Monday 11 Jan, 15:30"
}

test "counting before or after some words is counting from the answer to those words" (
  base: Base,
  inner: (Count, Length),
  outer: (Count, Length),
  is_back: Bool,
  city: City,
) {
  words = "{base.words.replace("_", "{inner.0} {inner.1.words}")} in {city.name}"
  move = "{outer.0} {outer.1.words} {if is_back { "before" } else { "after" }}"
  in_two_lines = pacific.outcome("{words}\n{move} that") else panic("it has an answer")
  expect (move, words, pacific.outcome("{move} {words}")) == (move, words, in_two_lines)
}

test "“that” goes on from the line above, but not from one that's in doubt" {
  expect pacific.ask("Friday noon in Honolulu\n\n# then\n2 hours after that")
    == "Honolulu: Friday 8 Jan, 14:00"
  expect pacific.ask("Monday in Honolulu\nthat at 9am") == "Honolulu: Monday 11 Jan, 09:00"
  expect pacific.ask("Monday in Honolulu\nthat in Apia")
    == "This needs a time of day, such as noon or 9:00."
  expect pacific.ask("4 April 2:30 in Auckland\nthat")
    == "“That” needs the line above to have one clear time."
  expect pacific.ask("noon\nnonsense\nthat") == "“That” needs an answer on the line above."
}

test "“that” after a slot or a morning is its start" {
  above = each("Monday morning", "next shared hour with Auckland from Monday")
  start = sample.answer(above).outcome.extent().from
  expect sample.answer("{above}\nthat to Honolulu").outcome == :moment(start)
  expect sample.answer("{above}\n30 minutes after that").outcome == :moment(start + 30)
}
