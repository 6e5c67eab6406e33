// A page test begins on 1 March 2027, when it's Monday 22:00 in Apia and Sunday 23:00 in Honolulu.
import test_tabs { css, open_tab, wait }

with test_tabs

test "the first visit answers each of the sample's lines" {
  tab = open_tab("/")
  expect tab.texts(css(".reply strong")) == [
    "Tuesday 9 Mar, 12:00",
    "Wednesday 10 Mar, 11:00",
    "Tuesday 2 Mar, 09:00–10:00",
    "Sunday 28 Feb, 10:00",
    "24 hours in 4 stretches",
    "Tuesday 23 Mar",
    "02:30 happens twice",
    "02:30 never happens",
  ]
  expect tab.texts(css(".reply small"))
    == ["Honolulu", "Apia", "Apia", "Honolulu", "Apia", "Auckland", "Auckland", "Seattle"]
  expect tab.count(css(".problems li")) == 0
}

test "editing a line at the top changes the answers, and both texts outlast a reload" {
  tab = open_tab("/")
  tab.type("Question lines", "next working day in Honolulu")
  expect tab.texts(css(".reply strong")) == ["Monday 1 Mar, 23:00"]
  tab.paste("Office lines", "\nHonolulu closes 1 Mar")
  expect tab.texts(css(".reply strong")) == ["Tuesday 2 Mar, 23:00"]
  tab.reload()
  expect tab.texts(css(".reply strong")) == ["Tuesday 2 Mar, 23:00"]
}

test "two tabs that edit different texts keep each other's work" {
  (first, second) = (open_tab("/"), open_tab("/"))
  first.type("Office lines", "Suva is UTC+12")
  second.type("Question lines", "now")
  expect first.texts(css(".reply strong")) == ["Monday 1 Mar, 21:00"]
  expect second.value("Office lines") == "Suva is UTC+12"
}

test "answers follow the clock, and give the year if it isn't this one" {
  tab = open_tab("/")
  tab.type("Question lines", "now\n\n# Plans\n1 Feb 2028\n1 Feb\n31 Dec")
  wait(65s)
  expect tab.texts(css(".reply strong"))
    == ["Monday 1 Mar, 22:01", "Tuesday 1 Feb", "Monday 1 Feb", "Thursday 31 Dec"]
  expect tab.texts(css(".reply small")) == ["Apia", "Apia, 2028", "Apia", "Apia, 2026"]
}

test "mistakes are explained where they're made" {
  tab = open_tab("/")
  tab.type("Office lines", "Apia is UTC+13\nApia works Mon-Fri 9-5")
  tab.type("Question lines", "Fryday noon")
  expect tab.texts(css(".line-number.faulty")) == ["2"]
  expect tab.texts(css(".problems li"))
    == ["Line 2 is left out. Expected a time such as 9:00 or 5pm, but found “9”."]
  expect tab.texts(css(".reply")) == ["The notepad can’t make sense of “Fryday” here."]
}

test "starting over asks first" {
  tab = open_tab("/")
  tab.type("Question lines", "noon")
  tab.click("Start over")
  tab.click("Cancel")
  expect tab.value("Question lines") == "noon"
  tab.click("Start over")
  tab.click("Replace them")
  expect tab.count(css(".reply")) == 8
}

test "random clicking and typing never breaks the page" {
  set_time_limit(120s)
  open_tab("/").run_random_steps(60)
}

test "the place that the lines in use name first is home, and has the top strip" {
  tab = open_tab("/")
  rules = "Apia works Mon-Fri 8:00-16:30\nHonolulu is UTC-10\nApia is UTC+13"
  tab.type("Office lines", rules)
  tab.type("Question lines", "11 Jan 9am\n11 Jan 9am to Honolulu")
  expect tab.texts(css(".reply strong")) == ["Monday 11 Jan, 09:00", "Sunday 10 Jan, 10:00"]
  expect tab.texts(css(".reply small")) == ["Apia", "Honolulu"]
  expect tab.texts(css(".office label")) == ["Apia", "Honolulu"]

  // This line is left out.
  tab.type("Office lines", rules.replace("Mon-Fri", "Mon-Fri, Wed"))
  expect tab.texts(css(".reply small")) == ["Honolulu", "Honolulu"]
  expect tab.texts(css(".office label")) == ["Honolulu", "Apia"]
}
