import test_tabs { css, open_tab }
import ../reading/tokens { place_key }

with test_tabs

test "an office's name in a question's parentheses has its color, and any other remark is gray" {
  tab = open_tab("/")
  tab.paste("Office lines", "\nApia closes 3 May (Honolulu)")
  tab.type("Question lines", "Friday noon (Honolulu time)\nFriday noon (call Honolulu)")
  expect tab.texts(css(".questions .ink .place-2")) == ["Honolulu"]
  expect tab.texts(css(".questions .ink-remark")) == ["(call Honolulu)"]
  expect tab.texts(css(".rules .ink-remark")).last() == "(Honolulu)"
}

const awkward_offices = """
  Apia is UTC+13
  Apia works daily 9:00-17:00
  São Paulo is UTC-3
  Island is UTC+1
  Island Time is UTC+2
  Later is UTC
  """

const forms: [Str] = [
  "(_)", "( _ )", "(_", "(_ time)", "(call _)", "(_ team)", "(_ time zone)", "(_ #2)",
]

test "parentheses have the color of the office that they take the answer to, or else are gray" {
  set_time_limit(120s)
  name = each("sao PAULO", "Island", "Island Time", "Later", "Oslo")
  notes = forms.map(form => form.replace("_", name))
  closures = List.filled_by(notes.size, at => "Apia closes {at + 1} Mar {notes[at]}").join("\n")
  tab = open_tab("/")
  tab.type("Question lines", notes.map(note => "Friday noon {note}").join("\n"))
  tab.type("Office lines", "{awkward_offices}\n{closures}")
  for at, note in notes {
    row = ".questions .pad-line:nth-of-type({at + 1})"
    (answered_in, colored) = (css("{row} .reply .ink-place"), css("{row} .ink .ink-place"))
    gray = tab.texts(css("{row} .ink-remark"))
    if tab.texts(answered_in) == ["Apia"] {
      expect (gray, tab.count(colored)) == ([note], 0)
    } else {
      expect (gray, tab.texts(colored).map(place_key))
        == ([], tab.texts(answered_in).map(place_key))
      expect tab.attribute(colored, "class") == tab.attribute(answered_in, "class")
    }
  }

  // On an office's line they're only a remark, wherever that line is shown.
  tab.type("Question lines", "{closures}\n1 working day after 28 Feb 2027")
  for part in [".rules", ".used-lines", ".questions"] {
    expect (part, tab.texts(css("{part} .ink-remark"))) == (part, notes)
  }
}
