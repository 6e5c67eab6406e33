import ./calendar { Holiday }
import ./clock { Season }
import ./helpers { day_and_hour, nine_to_five }

const week = Span { from: day_and_hour(3, 12), until: day_and_hour(10, 12) }

test "across the date line, two five-day weeks share only four days" {
  expect shared_spans([nine_to_five(780), nine_to_five(-600)], week)
    == [4, 5, 6, 7].map(day => Span {
      from: day_and_hour(day, 20),
      until: day_and_hour(day + 1, 3),
    })
}

test "a holiday on either side removes that day's overlap" {
  var honolulu = nine_to_five(-600)
  honolulu.calendar.holidays[4] = Holiday { name: "Regatta", line: 3 }
  expect first_shared([nine_to_five(780), honolulu], week, 60) == day_and_hour(5, 20)
}

test "a slot has to fit before the first office closes" {
  offices = [nine_to_five(780), nine_to_five(-600)]
  expect first_shared(offices, Span { ..week, from: day_and_hour(5, 2) }, 60) == day_and_hour(5, 2)
  expect first_shared(offices, Span { ..week, from: day_and_hour(5, 2) + 1 }, 60)
    == day_and_hour(5, 20)
  expect first_shared(offices, week, 421) is none
}

test "a slot that waits for a mark keeps its length, and may have to wait for another day" {
  offices = [nine_to_five(780), nine_to_five(-600)]
  late = Span { ..week, from: day_and_hour(5, 1) + 7 }
  expect first_shared(offices, late, 90, starts: :on_the_half_hour) == day_and_hour(5, 1) + 30
  expect first_shared(offices, late, 60, starts: :on_the_hour) == day_and_hour(5, 2)
  expect first_shared(offices, late, 61, starts: :on_the_hour) == day_and_hour(5, 20)
}

test "the marks are on the first office's clock" {
  (london, mumbai) = (nine_to_five(0), nine_to_five(330))
  expect first_shared([london, mumbai], week, 60, starts: :on_the_hour) == day_and_hour(4, 9)
  expect first_shared([mumbai, london], week, 60, starts: :on_the_hour) == day_and_hour(4, 9) + 30
  expect first_shared([mumbai, london], week, 121, starts: :on_the_hour) is none
}

test "a clock change in the middle of a shift shortens it" {
  var office = nine_to_five(0)
  office.clock.seasons.push(Season {
    span: Span { ..week, from: day_and_hour(4, 12) },
    offset: 60,
    line: 3,
  })

  expect shared_spans([office], week)[0]
    == Span { from: day_and_hour(4, 9), until: day_and_hour(4, 16) }
}

test "offices that only touch share nothing" {
  expect shared_spans([nine_to_five(0), nine_to_five(480)], week).is_empty()
}
