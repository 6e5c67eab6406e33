import test_tabs { BoundingBox, BrowserTab, css, open_tab }

with test_tabs

// Where something is drawn, in hours from the left of a strip that covers so many.
fn hours_across(tab: BrowserTab, selector: Str, hours: Int) -> List<Text> {
  style = tab.attribute(css(selector), "style") else ""
  percents =
    style.words().list().filter_map(word => word.trim_suffix(";").strip_suffix("%")?.to_float())
  percents.map(percent => (percent * F64(hours) / 100.0).to_fixed(1))
}

test "every office reads the answer on its own weekday" {
  tab = open_tab("/")
  tab.type("Question lines", "8 March 9am")
  expect tab.texts(css(".reading"))
    == ["Monday 8 Mar, 09:00", "Monday 8 Mar, 09:00", "Sunday 7 Mar, 10:00", "Sunday 7 Mar, 12:00"]
  expect tab.texts(css(".offset")) == ["UTC+13", "UTC+13", "UTC−10", "UTC−8"]
  expect tab.texts(css(".day-gap")) == ["1 day behind", "1 day behind"]
}

test "days, working hours, the overlap and the answer are drawn where they fall" {
  tab = open_tab("/")

  // The strips start 36 hours earlier: Saturday 21:00 in Apia, and Saturday 00:00 in Seattle.
  tab.type("Question lines", "8 March 9am to Seattle")
  expect tab.count(css(".place-3 .day")) == 3 and tab.count(css(".place-0 .open")) == 2
  expect hours_across(tab, ".place-0 .day:nth-child(2)", 72) == ["3.0", "24.0"]
  expect tab.texts(css(".place-3 .day-name")) == ["Saturday 6", "Sunday 7", "Monday 8"]
  expect hours_across(tab, ".place-3 .open", 72) == ["57.0", "8.0"]
  expect tab.texts(css(".place-3 .open")) == ["09:00–17:00"]
  expect hours_across(tab, ".place-0 .shared", 72) == ["59.0", "6.0"]
  expect tab.count(css(".place-1 .shared")) == 0
  expect hours_across(tab, ".place-2 .mark", 72) == ["36.0"]
  expect tab.texts(css(".overlap strong")) == ["6 hours"]
  expect tab.texts(css(".overlap li span"))
    == ["Apia Tuesday 9 Mar, 08:00–14:00", "Seattle Monday 8 Mar, 11:00–17:00"]
}

test "a holiday is named on its own office's strip, and has no working hours" {
  tab = open_tab("/")
  tab.type("Question lines", "26 March in Honolulu")
  expect tab.texts(css(".place-2 .holiday-name")) == ["Kūhiō Day"]
  expect hours_across(tab, ".place-2 .holiday", 72) == ["24.0", "24.0"]
  expect hours_across(tab, ".place-2 .open", 72) == ["8.0", "9.0"]
  expect tab.texts(css(".place-0 .reading")) == ["Friday 26 Mar, 23:00 to Saturday 23:00"]
}

test "both instants of a repeated time are drawn" {
  tab = open_tab("/")
  tab.type("Question lines", "4 April 2:30 in Auckland")
  expect tab.count(css(".place-0 .doubtful")) == 2
  expect tab.texts(css(".place-2 .reading")) == ["Saturday 3 Apr, 03:30 or 04:30"]
  expect tab.texts(css(".change")) == ["Clocks go back from 03:00 to 02:00"]
}

test "with no question the strips show the present, and with no offices there are none" {
  tab = open_tab("/")
  tab.type("Question lines", "")
  expect tab.texts(css(".place-2 .reading")) == ["Sunday 28 Feb, 23:00"]
  tab.type("Office lines", "")
  expect tab.count(css(".strip")) == 0
}

test "each strip names the lines that set its clock" {
  tab = open_tab("/")
  expect tab.texts(css(".office .line-button")) == ["1", "4", "5", "8", "11"]
}

test "ticking offices changes whose overlap is drawn, until another answer is chosen" {
  tab = open_tab("/")
  expect tab.texts(css(".overlap strong")) == ["8 hours", "8 hours", "8 hours"]
  tab.click("Compare Seattle")
  tab.click("Compare Auckland")
  expect tab.texts(css(".overlap strong")) == ["5 hours", "5 hours", "5 hours"]
  for name in ["Apia", "Auckland", "Seattle"] { tab.click("Compare {name}") }
  expect tab.texts(css(".overlap p"))
    == ["An overlap takes two ticked offices that have working hours."]
  tab.click(css(".reply strong", text: "24 hours in 4 stretches"))
  expect tab.texts(css(".overlap strong")) == ["6 hours", "6 hours", "6 hours", "6 hours"]
}

test "the strips can be shortened, moved and brought back" {
  tab = open_tab("/")
  in_apia = css(".overlap li span:first-child")
  tab.click("Day")
  expect tab.texts(in_apia) == ["Apia Wednesday 10 Mar, 08:00–16:00"]
  tab.click("Later")
  tab.click("Later")
  expect tab.texts(in_apia) == ["Apia Thursday 11 Mar, 08:00–16:00"]
  tab.click("Back to the answer")
  tab.click("Earlier")

  // Both stretches run off the strips, and are still given in full.
  expect tab.texts(in_apia)
    == ["Apia Tuesday 9 Mar, 08:00–16:00", "Apia Wednesday 10 Mar, 08:00–16:00"]
}

test "pointing at a strip reads that moment in every office" {
  tab = open_tab("/")
  strip = css(".place-0 .strip")
  tab.point_at(strip, tab.bounding_box(strip).width / 4.0, 10.0)
  expect tab.texts(css(".probe")) == [
    "Tuesday 9 Mar, 17:00",
    "Tuesday 9 Mar, 17:00",
    "Monday 8 Mar, 18:00",
    "Monday 8 Mar, 20:00",
  ]
  tab.hover(css("h1"))
  expect tab.count(css(".probe")) == 0
}

test "the offices west of the date line are a day ahead of Honolulu" {
  expect open_tab("/").texts(css(".day-gap")) == ["1 day ahead", "1 day ahead"]
}

test "every stretch of a week's answer is marked, from its first day to its last" {
  tab = open_tab("/")
  tab.click(css(".reply strong", text: "24 hours in 4 stretches"))
  expect tab.count(css(".place-0 .mark")) == 4

  // The strips start at noon on Sunday in Apia, and the last stretch at 08:00 on Friday.
  expect hours_across(tab, ".place-0 .mark:last-child", 192) == ["116.0", "6.0"]
  expect tab.texts(css(".place-3 .reading")) == ["Monday 8 Mar to Thursday 11 Mar"]
}

test "the hours and the present are marked where they fall" {
  tab = open_tab("/")
  tab.type("Question lines", "1pm")
  tab.click("Day")
  expect tab.texts(css(".place-0 .tick")) == ["03", "06", "09", "12", "15", "18", "21"]
  expect hours_across(tab, ".place-0 .open + .tick", 24) == ["2.0"]
  expect hours_across(tab, ".place-0 .now", 24) == ["21.0"]
}

test "no marker is drawn through the hours or the names on a strip" {
  set_time_limit(120s)
  tab = open_tab("/")
  tab.resize(1440, 900)
  for line in [
    "9 Mar noon",
    "shared hour after 9 Mar noon",
    "26 Mar in Honolulu",
    "4 Apr 2:30 Auckland",
    "now",
  ] {
    tab.type("Question lines", line)
    words = tab.bounding_boxes(css(".open span, .day-name, .holiday-name"))
    for marker in tab.bounding_boxes(css(".mark, .now, .change")) {
      // An outline or a dot reaches this far outside its box.
      drawn = BoundingBox {
        x: marker.x - 3.0,
        y: marker.y - 2.0,
        width: marker.width + 6.0,
        height: marker.height + 4.0,
      }

      expect not words.any(box => box.overlaps(drawn))
    }
  }
}

test "at “Week”, each day has its date, on a wide screen and on a phone" {
  set_time_limit(120s)
  tab = open_tab("/")
  tab.resize(each(1440, 1024, 360), 900)
  tab.type("Question lines", "shared hours with Seattle from 29 March")
  dates: List<Text> = ["29 Mar", "30 Mar", "31 Mar", "1 Apr", "2 Apr", "3 Apr", "4 Apr"]

  // The strips begin and end with part of a day, which may have no room for a name.
  whole_days = css(".place-0 .day + .day:has(+ .day) .day-name")
  expect tab.texts(whole_days).map(name => name.words().list()[1..].join(" ")) == dates
  expect not tab.overflows_horizontally(css(".day"))

  tab.click("Later")
  expect tab.texts(whole_days)[0].ends_with(" 2 Apr")
}

fn open_with_desks(days: Str) -> BrowserTab {
  tab = open_tab("/")
  tab.type(
    "Office lines",
    "A is UTC\nA works {days} 0:00-24:00\nB is UTC+1\nB works {days} 0:00-24:00",
  )
  tab.type("Question lines", "Monday noon")
  tab.click("Day")
  tab
}

test "desks that stay open all week are given their true closing times" {
  set_time_limit(120s)
  tab = open_with_desks("Mon-Fri")
  expect tab.texts(css(".open")) == ["00:00 to Friday 24:00", "00:00 to Friday 24:00"]
  expect tab.texts(css(".overlap strong")) == ["119 hours"]
  expect tab.texts(css(".overlap li span:first-child")) == ["A Monday 1 Mar, 00:00 to Friday 23:00"]
}

test "desks that never close are given no opening or closing time" {
  set_time_limit(120s)
  tab = open_with_desks("daily")
  expect tab.texts(css(".open")) == ["The whole time", "The whole time"]
  expect tab.texts(css(".overlap strong")) == ["Over a week"]
  tab.paste("Office lines", "\nA closes 28 Feb\nB closes 3 Mar")
  expect tab.texts(css(".open")) == ["From Monday 1 Mar, 00:00", "Until Tuesday 2 Mar, 24:00"]
  expect tab.texts(css(".overlap strong")) == ["47 hours"]
}

test "a stretch of a week or more has the date that it ends on" {
  tab = open_with_desks("daily")
  tab.type("Question lines", "next shared 200 hours")
  expect tab.texts(css(".reply strong")) == ["Monday 1 Mar, 09:00 to Tuesday 9 Mar, 17:00"]
}

test "the key shows a box when the strips mark the answer with one" {
  set_time_limit(120s)
  tab = open_tab("/")
  tab.type("Question lines", "next shared hour with Auckland")
  expect tab.count(css(".place-0 .mark:not(.point)")) == 1
  expect tab.count(css(".legend .mark:not(.point)")) == 1
  expect tab.bounding_box(css(".legend .mark")).width > 10.0
}

test "the key has the mark that each kind of answer is drawn with, or none if there's no mark" {
  set_time_limit(120s)
  tab = open_tab("/")
  for line in [
    "",
    "noon",
    "Monday",
    "Monday morning",
    "next shared hour with Auckland",
    "shared hours with Seattle next week",
    "shared hours with Auckland on Sunday",
    "26 Sep 2:30 in Auckland",
    "4 Apr 2:30 in Auckland",
  ] {
    tab.type("Question lines", line)
    for kind in [".mark:not(.point)", ".point:not(.doubtful)", ".point.doubtful"] {
      expect (line, kind, tab.count(css(".legend {kind}")))
        == (line, kind, min(tab.count(css(".strip {kind}")), 1))
    }

    expect tab.has_text(css(".legend"), "Answer") == (tab.count(css(".strip .mark")) > 0)
  }
}

test "a count or a measure has both ends on every strip, and its stretches on its office's" {
  set_time_limit(120s)
  tab = open_tab("/")

  // The ends are 67 hours apart, in the middle of 72.
  for line in [
    "4 working hours after Friday 3pm in Honolulu",
    "4 Honolulu working hours before 8 March 10am to Apia",
    "working hours between Friday 3pm and Monday 10am in Honolulu",
  ] {
    tab.type("Question lines", line)
    for place in 0..4 { expect tab.count(css(".place-{place} .point")) == 2 }
    expect tab.count(css(".counted")) == 2
    expect hours_across(tab, ".place-2 .counted:has(+ .counted)", 72) == ["2.5", "2.0"]
    expect hours_across(tab, ".place-2 .counted + .counted", 72) == ["67.5", "2.0"]
    expect tab.texts(css(".legend li"))[..2] == ["Start and end", "Counted"]
    expect tab.texts(css(".line-number.used")).has("9")
  }

  expect tab.texts(css(".place-0 .reading")) == ["Saturday 6 Mar, 14:00 to Tuesday 9 Mar, 09:00"]
}

test "a count that ends in a flag is drawn as that flag alone" {
  tab = open_tab("/")
  tab.type("Question lines", "2 Apr 9am in Auckland + 1 working hour - 450 minutes + 2 days")
  expect tab.count(css(".place-0 .doubtful")) == 2 and tab.count(css(".place-0 .mark")) == 2
  expect tab.count(css(".counted")) == 0
}

test "on a phone, a count's deadline stands out from its start, and neither is split between rows" {
  set_time_limit(120s)
  tab = open_tab("/")
  tab.resize(390, 800)
  tab.type("Question lines", "4 working hours after Friday 3pm in Honolulu")
  tab.click(css(".reply"))
  expect tab.texts(css(".place-0 .reading"))
    == ["Tuesday 9 Mar, 09:00, counted from Saturday 6 Mar, 14:00"]
  expect tab.texts(css(".place-0 .reading small")) == ["counted from Saturday 6 Mar, 14:00"]

  parts = css(".place-0 .reading span")
  expect tab.texts(parts) == ["Tuesday 9 Mar, 09:00,", "counted from", "Saturday 6 Mar, 14:00"]
  [deadline, _, start] = tab.bounding_boxes(parts) else panic("it has three parts")
  expect start.height < deadline.height < 30.0
}

test "with two counts, the reading is counted from the start of the first" {
  tab = open_tab("/")
  tab.type(
    "Question lines",
    "2 working hours after 15 Jan 4pm in Honolulu + 2 Auckland working hours",
  )
  expect tab.texts(css(".panel h2")) == ["Wednesday 20 Jan, 11:00 in Auckland, 2027"]
  expect tab.texts(css(".place-2 .reading"))
    == ["Tuesday 19 Jan, 12:00, counted from Friday 15 Jan, 16:00"]
  expect tab.texts(css(".place-2 .reading small")) == ["counted from Friday 15 Jan, 16:00"]
}

test "at any width, every kind of reading has each date and its time on one row" {
  set_time_limit(120s)
  tab = open_tab("/")

  // Wednesday has the longest name.
  (line, parts) = each(
    (
      "1 working hour after 24 Mar 10am",
      "Wednesday 24 Mar, 11:00,|counted from|Wednesday 24 Mar, 10:00",
    ),
    (
      "working hours between 17 Mar 10am and 24 Mar 10am",
      "Wednesday 17 Mar, 10:00 to|Wednesday 24 Mar, 10:00",
    ),
    ("Is it open 24 Mar 3am?", "Closed until|Wednesday 24 Mar, 08:00"),
    ("23 Mar in Honolulu", "Tuesday 23 Mar, 23:00 to|Wednesday 23:00"),
    ("shared hours with Auckland from 17 Mar", "Wednesday 17 Mar to|Tuesday 23 Mar"),
    ("4 Apr 2:30 in Auckland", "Sunday 4 Apr, 02:30 or 03:30"),
  )
  tab.type("Question lines", line)
  expect tab.texts(css(".place-0 .reading span")).join("|") == parts
  for width in [320, 390, 1024, 1440] {
    tab.resize(width, 900)
    expect (width, tab.bounding_boxes(css(".reading span")).all(box => box.height < 30.0))
      == (width, true)
    expect not tab.overflows_horizontally(css("html, .office header"))
  }
}
