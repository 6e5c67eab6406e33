// The offices and times that tests ask their questions in, and the ways to ask.
import time
import ../../answers/answer { Answer, Outcome }
import ../../answers/replies { Reply, reply_to_all }
import ../../answers/summary { summary_of }
import ../../answers/years { year_of }
import ../../reading/setup { read_setup }
import ../../timekeeping/moments { Instant }
import ../../timekeeping/office { Office }
import ../../sample as first_visit { sample_rules }

pub fn utc(text: Str) -> Instant {
  (time.parse("{text}:00Z") else panic("that's a time")).ms() / 60_000
}

// These are all on Friday 8 January 2027 in Apia, which is Thursday in Honolulu.
pub const friday_morning = utc("2027-01-07T20:30")    // 09:30
pub const friday_afternoon = utc("2027-01-08T02:00")  // 15:00
pub const seven_past = friday_afternoon + 7

pub const new_year = utc("2027-01-01T00:00")

// A notepad with these office lines at the top, at a fixed time.
pub data Setting { rules: Text, offices: List<Office>, now: Instant }

pub fn Setting.new(rules: Str, now: Instant = friday_morning) -> Setting {
  Setting { rules, offices: read_setup(rules).offices, now }
}

pub fn Setting.at(self, now: Instant) -> Setting { Setting { ..self, now } }

pub fn Setting.adding(self, rules: Str) -> Setting { Setting("{@rules}\n{rules}", now: @now) }

pub fn Setting.replies(self, lines: Str) -> List<Reply> { reply_to_all(lines, @offices, @now) }

// This and the methods below are about the last of the lines.
pub fn Setting.reply(self, lines: Str) -> Reply { @replies(lines).last() else :blank }

pub fn Setting.answer(self, lines: Str) -> Answer {
  @reply(lines).answer() else panic("it has an answer")
}

pub fn Setting.outcome(self, lines: Str) -> Outcome? { @reply(lines).answer()?.outcome }

pub fn Setting.lines_used(self, lines: Str) -> List<Int> { @answer(lines).lines_used() }

pub fn Setting.reasons(self, lines: Str) -> List<Text> { @answer(lines).reasons.map(it => it.text) }

// The answer in words, after the name of its office, or else why there's none.
pub fn Setting.ask(self, lines: Str) -> Text {
  match @reply(lines) {
    :blank => ""
    :refused(message) => message
    :answered(answer) => {
      office = @offices[answer.place]
      "{office.name}: {summary_of(answer.outcome, office.clock).text()}"
    }
  }
}

// The same, with the year that the answer starts in.
pub fn Setting.ask_with_year(self, lines: Str) -> (Text, Int) {
  answer = @answer(lines)
  year = year_of(answer.outcome, @offices[answer.place].clock) else panic("it has a year")
  (@ask(lines), year)
}

// The minute that a reply is about, or else its flag.
pub fn minute_or_flag(reply: Reply) -> (Int, Outcome)? {
  answer = try reply.answer()
  match answer.outcome {
    :moment(at) | :status(_, at, _) => (answer.place, Outcome.moment(at))
    else => if answer.is_flagged() { (answer.place, answer.outcome) } else { none }
  }
}

// Riyadh works on Sundays, and Niue has no hours.
const pacific_rules = """
  Apia is UTC+13
  Apia works Mon-Fri 8:00-16:30
  Apia closes 1 Jun (Independence Day)
  Auckland is UTC+12
  Auckland is UTC+13 from last Sun of Sep 2:00 to first Sun of Apr 3:00
  Auckland works Mon-Fri 9:00-17:00
  Auckland closes 6 Feb (Waitangi Day), Good Friday, Easter Monday
  Honolulu is UTC-10
  Honolulu works Mon-Fri 8:00-17:00
  Honolulu closes third Mon of Jan (King Day)
  Riyadh is UTC+3
  Riyadh works Sun-Thu 8:00-16:00
  Niue is UTC-11
  """

pub const pacific = Setting(pacific_rules, now: friday_morning)

pub const sample = Setting(sample_rules, now: friday_afternoon)
pub const sample_at_seven_past = sample.at(seven_past)

pub const lunch_break = sample.adding("Suva is UTC+12\nSuva works Mon-Fri 9:00-12:00, 13:00-17:00")

pub const short_fridays =
  sample_at_seven_past.adding("Suva is UTC+12\nSuva works Mon-Thu 9:00-17:00, Fri 9:00-12:00")

// Auckland's clocks change during this shift, on 4 April and 26 September.
pub const night_desk = Setting(
  sample_rules.replace(
    "Auckland works Mon-Fri 9:00-17:00",
    "Auckland works Sat 22:00-6:00 overnight",
  ),
  now: friday_afternoon,
)

// It's midnight in Praia when Lisbon's clocks change.
pub const atlantic = Setting("""
  Lisbon is UTC
  Lisbon is UTC+1 from last Sun of Mar 1:00 to last Sun of Oct 2:00
  Lisbon works Mon-Tue 9:00-12:00, 18:00-24:00
  Praia is UTC-1
  """)

// It's New Year in West when East's clocks go back.
pub const date_line = Setting("""
  East is UTC+12
  East is UTC+13 from 31 Dec 2:00 to 2 Jan 0:30
  East works daily 9:00-17:00
  West is UTC-11
  West works daily 0:00-24:00
  """)

pub const out_of_years = "That falls outside the notepad’s years, 1970 to 2099."
