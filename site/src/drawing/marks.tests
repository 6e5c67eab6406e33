import ../answers/helpers { last_reply }
import ../reading/setup { read_setup }

// It's midnight in Praia when Lisbon's clocks change.
const rules = """
  Lisbon is UTC
  Lisbon is UTC+1 from last Sun of Mar 1:00 to last Sun of Oct 2:00
  Lisbon works Mon-Tue 9:00-12:00, 18:00-24:00
  Praia is UTC-1
  """

fn answer_to(line: Str) -> Answer {
  last_reply(line, rules: rules).answer() else panic("it has an answer")
}

fn copied(line: Str) -> List<Text> {
  text_to_copy(answer_to(line), read_setup(rules).offices).lines().map(row => "{row}")
}

test "a flag is copied as a flag, and other offices get both of a repeated time's instants" {
  expect copied("31 Oct 1:30") == [
    "Lisbon: Sunday 31 Oct, 01:30 happens twice",
    "Praia: Saturday 30 Oct, 23:30 or Sunday 31 Oct, 00:30",
  ]
  expect copied("28 March 1:30")
    == ["Lisbon: Sunday 28 Mar, 01:30 never happens", "Praia: Sunday 28 Mar, 00:00 at the change"]
}

test "several stretches are read by their first and last days, even if they end at midnight" {
  lisbon = copy read_setup(rules).offices[0]
  expect reading_in(lisbon, 0, answer_to("shared hours on Monday")) == "Monday 11 Jan"
  expect reading_in(lisbon, 0, answer_to("shared hours next week"))
    == "Monday 11 Jan to Tuesday 12 Jan"
}

test "an answer that falls in a repeated hour says which time round it is" {
  expect copied("30 Oct 23:30 in Praia")[0] == "Lisbon: Sunday 31 Oct, 01:30 (earlier)"
  expect copied("31 Oct 0:30 in Praia")[0] == "Lisbon: Sunday 31 Oct, 01:30 (later)"
}
