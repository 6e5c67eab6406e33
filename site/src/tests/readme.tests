// The example that README.md begins with.
import ../answers/summary { summary_of }
import ../answers/years { place_beside_line }
import ./helpers/settings { new_year, sample }

const example: [(Str, Str, Str)] = [
  ("Monday 12 Jan 2026 9am to Honolulu", "Sunday 11 Jan, 10:00", "Honolulu, 2026"),
  (
    "two working days after 16 Jan 2026 noon in Honolulu",
    "Wednesday 21 Jan, 12:00",
    "Honolulu, 2026",
  ),
  ("that in Apia", "Thursday 22 Jan, 11:00", "Apia, 2026"),
  ("first shared hour with Honolulu from 12 Jan 2026", "Tuesday 13 Jan, 08:00–09:00", "Apia, 2026"),
  ("5 Apr 2026 2:30 in Auckland", "02:30 happens twice", "Auckland, 2026"),
]

// From 2 January 2027, when 2026 is over everywhere, into 2099.
type HoursOn = Int where 24 <= it < 72 * 366 * 24

test "the example comes out as it's shown, whatever day it's tried on" (hours: HoursOn) {
  setting = sample.at(new_year + 60 * hours)
  replies = setting.replies(example.map(row => row.0).join("\n"))
  for index, (line, words, place) in example {
    answer = replies[index].answer() else panic("it has an answer")
    office = setting.offices[answer.place]
    expect (line, summary_of(answer.outcome, office.clock).text()) == (line, words)
    expect (line, place_beside_line(answer.outcome, office, setting.now)) == (line, place)
  }
}
