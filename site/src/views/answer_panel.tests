import test_tabs { css, open_tab }
import ../sample { sample_rules }

with test_tabs

test "clicking an answer shows the lines that it used, at the top and beside it" {
  tab = open_tab("/")
  expect tab.texts(css(".line-number.used")) == ["8", "9"]
  tab.click(css(".reply strong", text: "Tuesday 23 Mar"))
  expect tab.texts(css(".panel h2")) == ["Tuesday 23 Mar in Auckland, 2027"]
  expect tab.texts(css(".line-number.used")) == ["4", "5", "6", "7"]
  expect tab.texts(css(".used-lines .ink")).join("\n") == sample_rules.lines()[3..7].join("\n")
  expect tab.is_visible("Pass over Friday 26 Mar (Good Friday), when Auckland is closed.")

  tab.click(css(".used-lines button", text: "7"))
  expect tab.is_focused("Office lines")
  tab.press("s")
  expect tab.value("Office lines").contains("Easter Mondays\n")
}

test "the answer follows the line that's being typed" {
  tab = open_tab("/")
  tab.type("Question lines", "now # é😀\nnoon in Seattle")
  expect tab.texts(css(".panel h2")) == ["Monday 1 Mar, 12:00 in Seattle, 2027"]
  tab.type("Question lines", "now\nnoon in Seat")
  expect tab.texts(css(".verdict"))
    == ["“Seat” isn’t one of your offices. You can add it at the top."]
  expect tab.count(css(".line-number.used")) == 0
  tab.type("Question lines", "")
  expect tab.texts(css(".panel h2")) == ["Right now"]
}

test "a repeated time asks which is meant, and writes the choice into the line" {
  tab = open_tab("/")
  tab.type("Question lines", "4 April 2:30 in Auckland to Apia # backup")
  expect tab.texts(css(".choices button")) == ["The earlier, at UTC+13", "The later, at UTC+12"]
  tab.click("The later, at UTC+12")
  expect tab.value("Question lines") == "4 April 2:30 in Auckland to Apia (later) # backup"
  expect tab.texts(css(".panel h2")) == ["Sunday 4 Apr, 03:30 in Apia, 2027"]
}

test "a skipped time is explained, and nothing is offered in its place" {
  tab = open_tab("/")
  tab.click(css(".reply strong", text: "02:30 never happens"))
  expect tab.texts(css(".verdict")) == [
    "Clocks go forward from 02:00 to 03:00, so Sunday 14 March 2027 has no 02:30. Choose another time.",
  ]
  expect tab.count(css(".choices button")) == 0
  expect tab.texts(css(".line-number.used")) == ["11", "12"]
}

test "an answer warns that a faulty line was left out" {
  tab = open_tab("/")
  expect tab.count(css(".caution")) == 0
  tab.paste("Office lines", "\nHonolooloo closes 8 Mar")
  expect tab.texts(css(".caution"))
    == ["This may be wrong, since it leaves out 1 faulty line at the top."]
}

test "copying gives a line for each office, with every stretch in it" {
  tab = open_tab("/")
  tab.click("Copy")
  expect tab.copied() == """
    Apia: Wednesday 10 Mar, 11:00
    Auckland: Wednesday 10 Mar, 11:00
    Honolulu: Tuesday 9 Mar, 12:00
    Seattle: Tuesday 9 Mar, 14:00
    """
  tab.type("Office lines", "Suva is UTC+12\nSuva works Tue-Wed 9am-5pm")
  tab.type("Question lines", "shared hours")
  tab.click("Copy")
  expect tab.copied() == "Suva: Tuesday 2 Mar, 09:00–17:00; Wednesday 3 Mar, 09:00–17:00"
}

test "a period that's over has no next slot, and the working says why" {
  tab = open_tab("/")
  tab.type("Question lines", "next shared hour with Auckland this morning")
  expect tab.texts(css(".panel h2")) == ["No shared time"]
  expect tab.texts(css(".working li > span")) == [
    "It’s now Monday 1 Mar, 22:00 in Apia.",
    "The morning is Monday 1 Mar, 06:00–12:00 in Apia.",
    "The period is over, so no working hours are left in it for Apia and Auckland.",
  ]
}

test "a list's only stretch has its own year, and not that of the period's start" {
  tab = open_tab("/")
  tab.paste("Office lines", "\nApia closes 24 Dec to 5 Jan")
  tab.type("Question lines", "shared hours with Auckland from 31 Dec 2027")
  expect tab.texts(css(".panel h2")) == ["Thursday 6 Jan, 09:00–16:30 in Apia, 2028"]
  expect tab.texts(css(".reply small")) == ["Apia, 2028"]
}

test "around New Year, each kind of answer has the year of the date that it shows" {
  set_time_limit(120s)
  tab = open_tab("/")
  tab.type("Office lines", "A is UTC+13\nA works Mon 9:00-17:00\nB is UTC-11")
  (line, date, year) = each(
    ("1 Jan 2028 9am", "Saturday 1 Jan", 2028),
    ("1 Jan 2028 9am to B", "Friday 31 Dec", 2027),
    ("31 Dec 2027 24:00", "Saturday 1 Jan", 2028),
    ("31 Dec 2027", "Friday 31 Dec", 2027),
    ("31 Dec", "Thursday 31 Dec", 2026),
    ("31 Dec 2027 evening + 1 day", "Saturday 1 Jan", 2028),
    ("next shared hour from 28 Dec", "Monday 3 Jan", 2028),
    ("shared hours from 27 Dec", "Monday 27 Dec", 2027),
    ("shared hours from 28 Dec", "Monday 3 Jan", 2028),
    ("shared hours from 26 Dec 2028 noon to B", "Sunday 31 Dec", 2028),
    ("shared hours from 1 Jan 2028 noon to B", "Sunday 2 Jan", 2028),
  )
  tab.type("Question lines", line)
  heading = tab.texts(css(".panel h2")).join("")
  expect heading.starts_with(date) and heading.ends_with(", {year}")
  expect tab.texts(css(".reply small")).join("").ends_with(", {year}") == (year != 2027)
}

test "a copied date has its year, unless that's the current one" {
  tab = open_tab("/")
  tab.type("Question lines", "1 Jan 2028 noon")
  tab.click("Copy")
  expect tab.copied() == """
    Apia: Saturday 1 Jan 2028, 12:00
    Auckland: Saturday 1 Jan 2028, 12:00
    Honolulu: Friday 31 Dec, 13:00
    Seattle: Friday 31 Dec, 15:00
    """
  tab.type("Question lines", "Monday 9am")
  tab.click("Copy")
  expect tab.copied() == """
    Apia: Monday 1 Mar, 09:00
    Auckland: Monday 1 Mar, 09:00
    Honolulu: Sunday 28 Feb, 10:00
    Seattle: Sunday 28 Feb, 12:00
    """
}

test "“Closed until” has the year of the opening, beside its line, in its heading and in its copy" {
  tab = open_tab("/")
  tab.type("Question lines", "Is Seattle open 31 Dec 2027 5pm?")
  expect tab.texts(css(".reply strong span")) == ["Closed until Monday", "3 Jan, 09:00"]
  expect tab.texts(css(".reply small")) == ["Seattle, 2028"]
  expect tab.texts(css(".panel h2")) == ["Closed until Monday 3 Jan, 09:00 in Seattle, 2028"]
  tab.click("Copy")
  expect tab.copied() == """
    Apia: Tuesday 4 Jan 2028, 06:00
    Auckland: Tuesday 4 Jan 2028, 06:00
    Honolulu: Monday 3 Jan 2028, 07:00
    Seattle: Closed until Monday 3 Jan 2028, 09:00
    """
}

test "several stretches, or none, have a place and a year beside their line but not in their heading" {
  (period, heading) = each(
    ("from 3 Jan 2028", "37 hours 30 minutes in 5 stretches"),
    ("on 2 Jan 2028", "No shared time"),
  )
  tab = open_tab("/")
  tab.type("Question lines", "shared hours with Auckland {period}")
  expect tab.texts(css(".reply small")) == ["Apia, 2028"]
  expect tab.texts(css(".panel h2")) == [heading]
}

test "a count over New Year has no year above a strip, and each of its dates has its own in a copy" {
  tab = open_tab("/")
  tab.type("Question lines", "2 working hours after 31 Dec 2027 4pm in Seattle")
  expect tab.texts(css(".place-3 .reading"))
    == ["Monday 3 Jan, 10:00, counted from Friday 31 Dec, 16:00"]
  tab.click("Copy")
  expect tab.copied() == """
    Apia: Tuesday 4 Jan 2028, 07:00, counted from Saturday 1 Jan 2028, 13:00
    Auckland: Tuesday 4 Jan 2028, 07:00, counted from Saturday 1 Jan 2028, 13:00
    Honolulu: Monday 3 Jan 2028, 08:00, counted from Friday 31 Dec, 14:00
    Seattle: Monday 3 Jan 2028, 10:00, counted from Friday 31 Dec, 16:00
    """
}

test "a length has its office and the year of its start, but a plain “Open” has no year" {
  tab = open_tab("/")
  tab.paste("Office lines", "\nSuva is UTC+12\nSuva works daily 0:00-24:00")
  tab.type(
    "Question lines",
    "Is Seattle open?\nIs Suva open 1 Jan 2028 noon?\nworking hours from 1 Jan 2028 to 4 Jan",
  )
  expect tab.texts(css(".reply strong")) == ["Closed until Monday 1 Mar, 09:00", "Open", "17 hours"]
  expect tab.texts(css(".reply small")) == ["Seattle", "Suva", "Apia, 2028"]
  expect tab.texts(css(".panel h2")) == ["17 hours in Apia, 2028"]
  expect tab.texts(css(".verdict"))
    == ["From Saturday 1 January 2028, 00:00 to Wednesday 5 January 2028, 00:00."]
  expect tab.texts(css(".line-number.used")) == ["1", "2"]
}

test "a length has a year just if it starts outside this one, on its office's clock" {
  set_time_limit(120s)
  tab = open_tab("/")
  for (ends, beside) in [
    ("between 7 Jan 3pm and 8 Jan 10am", "Apia"),
    ("between 31 Dec and 5 Jan", "Apia, 2026"),
    ("since 1 Sep", "Apia, 2026"),
    ("since 1 Jan", "Apia"),
    ("until 5 Jan 2028", "Apia"),
    ("from 3 Jan 2028 to 7 Jan", "Apia, 2028"),
    ("from 1 Sep to 30 Sep", "Apia"),
    ("in Honolulu since 1 Jan 9am in Apia", "Honolulu, 2026"),
    ("in Apia since 31 Dec 9am in Honolulu", "Apia"),
    ("in Honolulu from 1 Jan 2028 9am in Apia to 5 Jan", "Honolulu"),
    ("in Apia from 31 Dec 2027 9am in Honolulu to 5 Jan", "Apia, 2028"),
  ] {
    tab.type("Question lines", "working hours {ends}")
    expect (ends, tab.texts(css(".reply small"))) == (ends, [beside])
    expect (ends, tab.texts(css(".panel h2 small"))) == (ends, ["in {beside}"])
  }
}

test "the buttons settle a measure's two repeated ends, one after the other" {
  tab = open_tab("/")
  tab.paste("Office lines", "\nAuckland works Sun 0:00-6:00")
  tab.type("Question lines", "working hours in Auckland between 4 Apr 2:15 and 2:45")
  tab.click("The earlier, at UTC+13")
  expect tab.texts(css(".panel h2")) == ["02:45 happens twice in Auckland, 2027"]
  tab.click("The later, at UTC+12")
  expect tab.texts(css(".panel h2")) == ["1 hour 30 minutes in Auckland"]
}

test "a slot on the half hour is drawn and copied as any other, and its working gives the marks" {
  set_time_limit(120s)
  tab = open_tab("/")
  tab.type("Question lines", "next shared hour with Auckland after Tuesday 15:30")
  (readings, mark) = (tab.texts(css(".reading")), tab.attribute(css(".place-0 .mark"), "style"))
  tab.type("Question lines", "next shared hour with Auckland after Tuesday 15:07 on the half hour")
  expect tab.texts(css(".panel h2")) == ["Tuesday 2 Mar, 15:30–16:30 in Apia, 2027"]
  expect tab.texts(css(".reading")) == readings
  expect mark is not none and tab.attribute(css(".place-0 .mark"), "style") == mark
  expect tab.is_visible("Only allow a start at :00 or :30 on Apia’s clock.")
  tab.click("Copy")
  expect tab.copied() == """
    Apia: Tuesday 2 Mar, 15:30–16:30
    Auckland: Tuesday 2 Mar, 15:30–16:30
    Honolulu: Monday 1 Mar, 16:30–17:30
    Seattle: Monday 1 Mar, 18:30–19:30
    """
}

test "the panel tells an opening at home's time, a closing on the day reached, and a later end" {
  (line, heading) = each(
    ("Is Seattle open when it's 8 March 9am?", "Closed until Monday 8 Mar, 09:00 in Seattle, 2027"),
    ("2 working days after Saturday, 1 hour before closing", "Tuesday 9 Mar, 15:30 in Apia, 2027"),
    ("working hours from 8 March 9am to 2 weeks later", "85 hours in Apia"),
  )
  tab = open_tab("/")
  tab.type("Question lines", line)
  expect tab.texts(css(".panel h2")) == [heading]
}

test "a search “by” a day is refused, with what to say instead" {
  tab = open_tab("/")
  tab.type("Question lines", "next shared hour with Auckland by tomorrow")
  expect tab.texts(css(".verdict"))
    == ["A search can’t say “by”: “on” picks a day, and a “next” slot is already the earliest."]
}
