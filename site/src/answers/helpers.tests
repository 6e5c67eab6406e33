import time
import ../reading/setup { read_setup }
import ../sample { sample_rules }
import ../timekeeping/moments { Instant }
import ./answer { Answer }
import ./replies { Reply, reply_to_all }
import ./summary { summary_of, year_of }

pub const pacific = """
  Apia is UTC+13
  Apia works Mon-Fri 8:00-16:30
  Apia closes 1 Jun (Independence Day)
  Auckland is UTC+12
  Auckland is UTC+13 from last Sun of Sep 2:00 to first Sun of Apr 3:00
  Auckland works Mon-Fri 9:00-17:00
  Auckland closes 6 Feb (Waitangi Day), Good Friday, Easter Monday
  Honolulu is UTC-10
  Honolulu works Mon-Fri 8:00-17:00
  Honolulu closes third Mon of Jan (King Day)
  Riyadh is UTC+3
  Riyadh works Sun-Thu 8:00-16:00
  Niue is UTC-11
  """

pub fn utc(text: Str) -> Instant {
  (time.parse("{text}:00Z") else panic("that's a time")).ms() / 60_000
}

// It's Friday 09:30 in Apia, and Thursday 10:30 in Honolulu.
pub const usual_now = "2027-01-07T20:30"

pub fn last_reply(lines: Str, rules: Str = pacific, now: Str = usual_now) -> Reply {
  reply_to_all(lines, read_setup(rules).offices, utc(now)).last() else :blank
}

// What the notepad says about the last of the lines.
pub fn ask(lines: Str, rules: Str = pacific, now: Str = usual_now) -> Text {
  match last_reply(lines, rules: rules, now: now) {
    :blank => ""
    :refused(message) => message
    :answered(answer) => {
      office = copy read_setup(rules).offices[answer.place]
      "{office.name}: {summary_of(answer.outcome, office.clock)}"
    }
  }
}

pub fn lines_used(lines: Str) -> List<Int> { last_reply(lines).answer()?.lines_used() else [] }

// It's Friday 8 January at 15:00 in Apia, and Thursday 16:00 in Honolulu.
pub const friday_afternoon = "2027-01-08T02:00"

// These two ask the sample's offices on that afternoon.
pub fn ask_sample(lines: Str) -> Text { ask(lines, rules: sample_rules, now: friday_afternoon) }

pub fn sample_answer(lines: Str) -> Answer {
  last_reply(lines, rules: sample_rules, now: friday_afternoon).answer()
    else panic("it has an answer")
}

// What the sample says, and the year that its answer starts in.
pub fn ask_with_year(lines: Str) -> (Text, Int) {
  answer = sample_answer(lines)
  (ask_sample(lines), year_of(answer.outcome, read_setup(sample_rules).offices[answer.place].clock))
}

// The sample with one more office, which has a lunch break.
pub const with_suva = "{sample_rules}\nSuva is UTC+12\nSuva works Mon-Fri 9:00-12:00, 13:00-17:00"

// The sample with one more office, which shuts at noon on Fridays.
pub const short_fridays =
  "{sample_rules}\nSuva is UTC+12\nSuva works Mon-Thu 9:00-17:00, Fri 9:00-12:00"

// Auckland's clocks change during this shift, on 4 April and 26 September.
pub const night_desk = sample_rules.replace(
  "Auckland works Mon-Fri 9:00-17:00",
  "Auckland works Sat 22:00-6:00 overnight",
)

pub fn ask_with(rules: Str, lines: Str) -> Text { ask(lines, rules: rules, now: friday_afternoon) }

// It's Friday 8 January at 15:07 in Apia.
pub const seven_past = "2027-01-08T02:07"

pub fn ask_at_seven_past(lines: Str, rules: Str = sample_rules) -> Text {
  ask(lines, rules: rules, now: seven_past)
}

pub fn working_of(lines: Str) -> List<Text> { sample_answer(lines).reasons.map(it => it.text) }

pub const out_of_years = "That falls outside the notepad’s years, 1970 to 2099."
