import test_tabs { css, open_tab }

with test_tabs

test "an office's name in a question's parentheses has its color, and any other remark is gray" {
  tab = open_tab("/")
  tab.paste("Office lines", "\nApia closes 3 May (Honolulu)")
  tab.type("Question lines", "Friday noon (Honolulu time)\nFriday noon (call Honolulu)")
  expect tab.texts(css(".questions .ink .place-2")) == ["Honolulu"]
  expect tab.texts(css(".questions .ink-remark")) == ["(call Honolulu)"]
  expect tab.texts(css(".rules .ink-remark")).last() == "(Honolulu)"
}
