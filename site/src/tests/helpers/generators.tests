// What generated tests put their lines together from.
import ../../answers/wording { time_text }
import ../../timekeeping/dates { date_of }

pub type Count = Int where 1 <= it <= 12

pub type Nudge = Int where -6 <= it <= 6

// Each of these is the day of a holiday or a clock change.
pub table Landmark | start: Str {
  king_day         | "2027-01-18T10:00"
  easter           | "2027-03-26T00:00"
  autumn           | "2027-04-03T14:00"
  independence     | "2027-06-01T00:00"
  spring           | "2027-09-25T14:00"
}

// "2027-01-18 10:00"
pub fn written(minutes: Int) -> Text { "{date_of(minutes / 1440)} {time_text(minutes % 1440)}" }

// Each way to write "when it is".
pub table Link | words: Str {
  spelled_out  | "when it is"
  straight     | "when it's"
  curly        | "When it’s"
}

// Each way to name a time by a move, with "_" for its amount.
pub table Base | words: Str {
  next_working | "next working day"
  previous     | "previous working day at 1am"
  within       | "in _"
  ago          | "_ ago"
  later        | "23:00 _ later"
  earlier      | "noon _ earlier"
  day_within   | "Friday noon in _"
  day_ago      | "Monday 9am _ ago"
  two_moves    | "in _ next working day"
  leading      | "_ after 15 Jan noon"
}

pub table Length | words: Str {
  hours          | "hours"
  days           | "days"
  weeks          | "weeks"
  working_days   | "working days"
}

const vocabulary: [Str] = [
  "next shared", "hour", "shared hours", "with", "Auckland", "Niue", "in", "to", "after", "before",
  "2", "0", "99999999", "9223372036854775807", "working days", "days", "hours", "weeks", "ago", "+",
  "-", "Friday", "last", "next", "week", "Jan", "31 Dec 2099", "1 Jan 1970", "24:00", "2:30", ":",
  "pm", "morning", "closing", "that", "now", "(later)", "(", "\n", "é",
  "working hours", "between", "and", "from", "until", "since", "is Auckland open", "on the hour",
  "on the half hour",
]

pub fn jumble(picks: [u8]) -> Text {
  picks.map(pick => vocabulary[Int(pick) % vocabulary.size]).join(" ")
}

// A jumble that more words can follow. A line break or an open parenthesis would cut them off.
pub fn open_jumble(picks: [u8]) -> Text {
  jumble(picks).replace("\n", "").replace("(later)", "").replace("(", "")
}
