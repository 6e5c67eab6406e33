import test_tabs { css, open_tab }
import ../reading/tokens { place_key }

with test_tabs

test "an office's name in a question's parentheses has its color, and any other remark is gray" {
  tab = open_tab("/")
  tab.paste("Office lines", "\nApia closes 3 May (Honolulu)")
  tab.type("Question lines", "Friday noon (Honolulu time)\nFriday noon (call Honolulu)")
  expect tab.texts(css(".questions .ink .place-2")) == ["Honolulu"]
  expect tab.texts(css(".questions .ink-remark")) == ["(call Honolulu)"]
  expect tab.texts(css(".rules .ink-remark")).last() == "(Honolulu)"
}

const awkward_offices = """
  Apia is UTC+13
  São Paulo is UTC-3
  Island is UTC+1
  Island Time is UTC+2
  Later is UTC
  """

test "parentheses have the color of the office that they take the answer to, or else are gray" {
  set_time_limit(120s)
  tab = open_tab("/")
  name = each("sao PAULO", "Island", "Island Time", "Later", "Oslo")
  for form in [
    "(_)", "( _ )", "(_", "(_ time)", "(call _)", "(_ team)", "(_ time zone)", "(_ #2)",
  ] {
    note = form.replace("_", name)
    office_line = "Apia closes 1 Mar {note}"
    tab.type("Office lines", "{awkward_offices}\nApia works Mon 9:00-17:00\n{office_line}")
    tab.type("Question lines", "Friday noon {note}")
    answered_in = tab.texts(css(".reply .ink-place"))[0]
    if answered_in == "Apia" {
      expect tab.texts(css(".questions .ink span")) == ["Friday", "noon", note]
      expect tab.texts(css(".questions .ink-remark")) == [note]
    } else {
      colored = css(".questions .ink .ink-place")
      expect tab.texts(colored).map(place_key) == [place_key(answered_in)]
      expect tab.attribute(colored, "class") == tab.attribute(css(".reply .ink-place"), "class")
      expect (note, tab.count(css(".questions .ink-remark"))) == (note, 0)
    }

    // On an office's line they're only a remark, wherever that line is shown.
    tab.type("Question lines", "{office_line}\n1 working day after 28 Feb 2027")
    tab.click(css(".reply strong"))
    for part in [
      css(".rules .ink-remark"),
      css(".used-lines .ink-remark"),
      css(".questions .ink-remark"),
    ] {
      expect tab.texts(part) == [note]
    }
  }
}
