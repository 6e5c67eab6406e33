import ../tests/helpers/settings { atlantic, date_line }
import ./strips { window_around }

type Minutes = Int where 1 <= it <= 7 * 1440

test "both ends of a count or a measure are in view if they fit in a week" (drawn: Minutes) {
  minutes = each(drawn, 3 * 1440, 7 * 1440)
  line = each(
    "{minutes} West working minutes after 1 Feb noon",
    "{minutes} West working minutes before 1 Feb noon",
    "West working hours between 1 Feb noon and 1 Feb noon + {minutes} minutes",
  )
  answer = date_line.answer(line)
  zoom = usual_zoom(answer)
  window = window_around(subject_of(answer, zoom), zoom, 0)
  [one, other] = all_marks(answer) else panic("it has two ends")
  expect (one.from - other.from).abs() == minutes
    and window.has(one.from)
    and window.has(other.from)
}

test "if both ends don't fit, the strips show a count's answer, or a measure's start" {
  line = each("in 100 working hours", "100 working hours ago", "working hours until 1 May")
  answer = atlantic.answer(line)
  for zoom in Zoom.all {
    expect window_around(subject_of(answer, zoom), zoom, 0).has(answer.outcome.extent().from)
  }
}
