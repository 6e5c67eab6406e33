import test_tabs { css, open_tab }
import ../sample { sample_rules }

with test_tabs

test "picking a city adds its lines and its strip, but only once" {
  tab = open_tab("/")
  for _ in 0..2 {
    tab.type("Add a city", "riy")
    tab.press("enter")
  }

  expect tab.value("Office lines")
    == "{sample_rules}\nRiyadh is UTC+3\nRiyadh works Sun-Thu 9:00-17:00"
  expect tab.texts(css(".place-4 .reading")) == ["Wednesday 10 Mar, 01:00"]
}
