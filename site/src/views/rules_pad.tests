import test_tabs { css, open_tab }
import ../sample { sample_rules }

with test_tabs

test "picking a city adds its lines and its strip, but only once" {
  tab = open_tab("/")
  for _ in 0..2 {
    tab.type("Add a city", "riy")
    tab.press("enter")
  }

  expect tab.value("Office lines")
    == "{sample_rules}\nRiyadh is UTC+3\nRiyadh works Sun-Thu 9:00-17:00"
  expect tab.texts(css(".place-4 .reading")) == ["Wednesday 10 Mar, 01:00"]
}

test "hours that overlap an earlier line's are left out, until the day is taken out of that line" {
  tab = open_tab("/")
  week = "Suva is UTC+12\nSuva works Mon-Fri 9:00-17:00\nSuva works Fri 9:00-12:00"
  tab.type("Office lines", week)
  tab.type("Question lines", "closing Friday in Suva")
  expect tab.texts(css(".problems li"))
    == ["Line 3 is left out. These hours overlap Friday’s on line 2. Take Friday out of that line."]
  expect tab.count(css(".caution")) == 1

  tab.type("Office lines", week.replace("Mon-Fri", "Mon-Thu"))
  expect tab.count(css(".problems li, .caution")) == 0
  expect tab.texts(css(".reply strong")) == ["Friday 5 Mar, 12:00"]

  tab.paste("Office lines", "\nSuva works Fri 12:00-14:00\nSuva works Sun 22:00-10:00 overnight")
  expect tab.texts(css(".reply strong")) == ["Friday 5 Mar, 14:00"]
  expect tab.texts(css(".problems li"))
    == ["Line 5 is left out. These hours overlap Monday’s on line 2. Take Monday out of that line."]
}

test "a line that gives a day's hours twice is left out, until it gives them once" {
  tab = open_tab("/")
  week = "Suva is UTC+12\nSuva works Mon-Fri 9:00-17:00, Fri 9:00-12:00"
  tab.type("Office lines", week)
  tab.type("Question lines", "noon\nclosing Friday in Suva")
  expect tab.texts(css(".problems li"))
    == ["Line 2 is left out. These hours overlap on Friday. Give Friday’s hours only once."]
  expect tab.texts(css(".refusal"))
    == ["Suva has no working hours. Add “Suva works Mon-Fri 9:00-17:00” at the top."]
  tab.click(css(".reply strong"))
  expect tab.count(css(".caution")) == 1

  tab.type("Office lines", week.replace("Mon-Fri", "Mon-Thu"))
  expect tab.count(css(".problems li, .caution")) == 0
  expect tab.texts(css(".reply strong")) == ["Monday 1 Mar, 12:00", "Friday 5 Mar, 12:00"]
}
