import test_tabs { BrowserTab, css, open_tab }

with test_tabs

test "“New question” goes to one empty line, however often it's pressed" {
  tab = open_tab("/")
  tab.type("Question lines", "noon")
  tab.click("New question")
  tab.click("New question")
  for key in ["n", "o", "w"] { tab.press(key) }
  expect tab.value("Question lines") == "noon\nnow"
  expect tab.texts(css(".asked")) == ["now"]
}

test "clicking in a line or moving to it shows its answer" {
  tab = open_tab("/")
  line_height = tab.bounding_box(css(".questions .pad-line:last-child")).height
  tab.point_at("Question lines", 30.0, 2.5 * line_height)
  tab.pointer_down()
  tab.pointer_up()
  expect tab.texts(css(".asked")) == ["next shared hour with Auckland"]
  tab.press("down")
  expect tab.texts(css(".asked")) == ["Monday 9am to Honolulu"]
}

test "on a phone, everything fits, and an answer is one tap from its question" {
  tab = open_tab("/")
  tab.resize(360, 700)
  tab.click(css(".reply strong", text: "24 hours in 4 stretches"))
  expect not tab.overflows_horizontally(css("html"))
  expect 0.0 <= tab.bounding_box(css(".panel h2")).y < 200.0
  tab.click("Back to the questions")
  expect tab.bounding_box(css("#questions-title")).y.abs() < 100.0
}

test "on a wide screen, a question that wraps is one block, with its answer beside all of it" {
  tab = open_tab("/")
  tab.resize(1440, 900)
  long = "What time is it in Apia two working days after 15 Jan noon in Honolulu?"
  tab.type("Question lines", "{long}\nnoon")
  rows = tab.bounding_boxes(css(".questions .pad-line"))
  expect rows[1].height < rows[0].height <= 60.0
  expect tab.bounding_boxes(css(".reply")).map(box => (box.y, box.height))
    == rows.map(box => (box.y, box.height))

  // The field that's typed in has to wrap as its colored copy does.
  for (y, line) in [(rows[0].height - 5.0, long), (rows[0].height + 5.0, "noon")] {
    tab.point_at("Question lines", 10.0, y)
    tab.pointer_down()
    tab.pointer_up()
    expect tab.texts(css(".asked")) == [line]
  }
}

// Each row of this has a colored word in it, however it wraps.
const long_question = "noon{" + 1h in Auckland".repeat(8)}"

// Whether a row of letters would fit between two rows of the first question.
fn has_empty_row(tab: BrowserTab) -> Bool {
  words = tab.bounding_boxes(css(".questions .pad-line:first-of-type .ink span"))
  expect words[0].y < words[words.size - 1].y
  List
    .filled_by(words.size - 1, at => words[at + 1].y - words[at].y)
    .any(step => step > 2.0 * words[0].height)
}

test "on a phone, a question that wraps has no empty row in it" {
  set_time_limit(120s)
  tab = open_tab("/")
  tab.resize(390, 800)
  tab.type("Question lines", long_question)
  expect not has_empty_row(tab)
}

test "at any width, a question is one block that can be typed in, and its answer is whole" {
  set_time_limit(120s)
  tab = open_tab("/")
  tab.type("Question lines", "{long_question}\n1 Mar 2028 morning\nthat in Honolulu")
  for width in [320, 390, 600, 768, 1024, 1440] {
    tab.resize(width, 1600)
    expect (width, has_empty_row(tab)) == (width, false)
    expect not tab.overflows_horizontally(css(".reply, .reply *"))

    // The field has to wrap as its colored copy does.
    height = tab.bounding_box(css(".questions .pad-line:first-of-type")).height
    for (y, line) in [(height - 5.0, long_question), (height + 5.0, "1 Mar 2028 morning")] {
      tab.point_at("Question lines", 10.0, y)
      tab.pointer_down()
      tab.pointer_up()
      expect tab.texts(css(".asked")) == [line]
    }
  }
}

test "at any width, “Closed until” has room for its day and time" {
  set_time_limit(120s)
  tab = open_tab("/")
  tab.type("Question lines", "Is Honolulu open 24 Mar 3am?")
  expect tab.texts(css(".reply strong")) == ["Closed until Wednesday 24 Mar, 08:00"]
  for width in [320, 390, 1024, 1440] {
    tab.resize(width, 900)
    expect (width, tab.overflows_horizontally(css(".reply, .reply *"))) == (width, false)
  }
}
