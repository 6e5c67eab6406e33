import test_tabs { css, open_tab, role }
import ../reading/setup { read_setup }
import ../tests/helpers/settings { friday_morning, sample }

test "every example in the guide works" {
  expect read_setup(example_rules.map(example => example.line).join("\n")).problems.is_empty()
  questions = example_questions("Auckland", "Honolulu").map(example => example.line).join("\n")
  for reply in sample.at(friday_morning).replies(questions) { expect reply is :answered(_) }
}

test "clicking an example asks it about the person's own offices" with test_tabs {
  tab = open_tab("/")
  tab.type("Office lines", "Suva is UTC+12\nSuva works Mon 9am-5pm")
  tab.type("Question lines", "now\n")
  tab.click("What can I type?")
  tab.click(css(".example .ink", text: "Friday 3pm in Suva"))
  expect tab.count(role(:dialog)) == 0
  expect tab.value("Question lines") == "now\nFriday 3pm in Suva\n"
  expect tab.texts(css(".panel h2")) == ["Friday 5 Mar, 15:00 in Suva, 2027"]
}

test "the guide shows how to ask what time it is somewhere" with test_tabs {
  tab = open_tab("/")
  tab.click("What can I type?")
  tab.click(
    css(".example .ink", text: "What time is it in Honolulu when it’s Monday 9am in Auckland?")
  )
  expect tab.texts(css(".panel h2")) == ["Sunday 28 Feb, 10:00 in Honolulu, 2027"]
  expect tab.texts(css(".line-number.used")) == ["4", "5", "8"]
}

test "the guide has an example of each question about working time" with test_tabs {
  (example, heading) = each(
    ("4 working hours after Friday 3pm in Honolulu", "Monday 8 Mar, 10:00 in Honolulu, 2027"),
    ("Honolulu working hours between Monday 3pm and Wednesday 10am", "13 hours in Honolulu"),
    ("Is Honolulu open?", "Closed until Monday 1 Mar, 08:00 in Honolulu, 2027"),
    ("Is it open at 3pm in Honolulu?", "Closed until Monday 1 Mar, 08:00 in Honolulu, 2027"),
  )
  tab = open_tab("/")
  tab.click("What can I type?")
  tab.click(css(".example .ink", text: example))
  expect tab.texts(css(".panel h2")) == [heading]
}

test "the guide says how far back a date with no year can be" with test_tabs {
  tab = open_tab("/")
  tab.click("What can I type?")
  expect tab.is_visible("A date may be up to 60 days ago. Add the year for anything older.")
  tab.click(css(".example .ink", text: "7 Jan 3pm in Auckland"))
  expect tab.texts(css(".panel h2")) == ["Thursday 7 Jan, 15:00 in Auckland, 2027"]
}

test "the guide shows how to ask for a slot on the half hour" with test_tabs {
  tab = open_tab("/")
  tab.type("Office lines", "Suva is UTC+12\nSuva works Tue 9:10-17:00")
  tab.click("What can I type?")
  tab.click(css(".example .ink", text: "next shared hour with Suva on the half hour"))
  expect tab.texts(css(".panel h2")) == ["Tuesday 2 Mar, 09:30–10:30 in Suva, 2027"]
}
