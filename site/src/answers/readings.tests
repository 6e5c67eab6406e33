import ../tests/helpers/settings { atlantic, date_line, sample, utc }
import ../timekeeping/dates { day_of, weekday_of }

fn copied(line: Str) -> List<Text> {
  text_to_copy(atlantic.answer(line), atlantic.offices, atlantic.now).lines().map(row => "{row}")
}

test "a flag is copied as a flag, and other offices get both of a repeated time's instants" {
  expect copied("31 Oct 1:30") == [
    "Lisbon: Sunday 31 Oct, 01:30 happens twice",
    "Praia: Saturday 30 Oct, 23:30 or Sunday 31 Oct, 00:30",
  ]
  expect copied("28 March 1:30")
    == ["Lisbon: Sunday 28 Mar, 01:30 never happens", "Praia: Sunday 28 Mar, 00:00 at the change"]
}

test "several stretches are read by their first and last days, even if they end at midnight" {
  lisbon = atlantic.offices[0]
  expect reading_in(lisbon, 0, atlantic.answer("shared hours on Monday")).text() == "Monday 11 Jan"
  expect reading_in(lisbon, 0, atlantic.answer("shared hours next week")).text()
    == "Monday 11 Jan to Tuesday 12 Jan"
}

test "an answer that falls in a repeated hour says which time round it is" {
  expect copied("30 Oct 23:30 in Praia")[0] == "Lisbon: Sunday 31 Oct, 01:30 (earlier)"
  expect copied("31 Oct 0:30 in Praia")[0] == "Lisbon: Sunday 31 Oct, 01:30 (later)"
}

// Each kind of answer, around the New Year of 2028.
const new_year_lines: [Str] = [
  "1 Jan 2028 noon",
  "31 Dec 2027",
  "1 Jan 2028",
  "1 Jan 2028 evening",
  "31 Dec 2027 2:30",
  "1 Jan 2028 23:45",
  "1 Jan 2028 23:45 (later)",
  "shared hours on 1 Jan 2028",
  "shared hours from 29 Dec 2027",
  "shared hours for West from 29 Dec 2027",
  "first shared 200 hours for West from 29 Dec 2027",
]

test "every date in a copy reads as the right day, and only has a year if it needs one" {
  // Each moment has the year that it is in East and in West.
  (now, years) = each(
    ("2027-06-01T00:00", [2027, 2027]),
    ("2028-01-01T00:00", [2028, 2027]),
    ("2028-06-01T00:00", [2028, 2028]),
    ("2029-06-01T00:00", [2029, 2029]),
  )
  setting = date_line.at(utc(now))
  for line in new_year_lines {
    answer = setting.answer(line)
    for place, row in text_to_copy(answer, setting.offices, setting.now).lines() {
      words = row.replace(",", " ,").words().list()
      expect words.has("Dec") or words.has("Jan")
      for at, word in words {
        if word is not "Dec" | "Jan" { continue }
        year = words.get(at + 1)?.to_int()
        day = day_of(
          year else years[place],
          if word == "Dec" { 12 } else { 1 },
          words[at - 1].to_int() else panic("that's a day"),
        )

        // In these years, no date falls on the same weekday twice.
        expect (row, day.map(it => weekday_of(it).title)) == (row, words[at - 2])
        expect year != years[place]
      }
    }
  }
}

test "a copy has a measure's length, and both ends of a measure or a count for each office" {
  expect copied("working hours from 28 Dec 2026 11am to Monday 4 Jan 2027 10am") == [
    "17 hours of working time in Lisbon",
    "Lisbon: Monday 28 Dec 2026, 11:00 to Monday 4 Jan, 10:00",
    "Praia: Monday 28 Dec 2026, 10:00 to Monday 4 Jan, 09:00",
  ]
  expect copied("2 working hours after Monday 11am") == [
    "Lisbon: Monday 11 Jan, 19:00, counted from Monday 11 Jan, 11:00",
    "Praia: Monday 11 Jan, 18:00, counted from Monday 11 Jan, 10:00",
  ]
}

test "only the office that was asked about is called open or closed" {
  expect copied("Is Lisbon open?")
    == ["Lisbon: Closed until Monday 11 Jan, 09:00", "Praia: Monday 11 Jan, 08:00"]
}

test "a count's reading keeps each date whole, and has its start aside" {
  apia = sample.offices[0]
  answer = sample.answer("4 working hours after Friday 3pm in Honolulu")
  expect reading_in(apia, 0, answer) == Reading {
    main: ["Tuesday 12 Jan, 09:00,"],
    aside: ["counted from", "Saturday 9 Jan, 14:00"],
  }
}
