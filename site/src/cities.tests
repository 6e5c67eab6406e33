import tzdata
import ./reading/setup { read_setup }
import ./sample { sample_rules }
import ./tests/helpers/settings { utc }
import ./timekeeping/clock { ClockChange }
import ./timekeeping/moments { Span }

const decade = Span { from: utc("2027-01-01T00:00"), until: utc("2037-01-01T00:00") }

fn expect_real_clock(rules: Str, city: City) {
  setup = read_setup(rules)
  expect setup.problems.is_empty()
  ours = setup.offices[setup.find(city.title) else panic("the lines name it")].clock
  real = tzdata.load(city.zone) else panic("that's a zone")

  var at = Moment.checked_from_ms(decade.from * 60_000) else panic("that's a moment")
  var changes = List<ClockChange>()
  expect ours.offset_at(decade.from) * 60 == real.offset_at(at).seconds
  while real.next_change(at) is some(next) and next.ms() / 60_000 < decade.until {
    (before, after) = (real.offset_at(at).seconds / 60, real.offset_at(next).seconds / 60)
    changes.push(ClockChange { at: next.ms() / 60_000, before, after })
    at = next
  }

  expect ours.changes_in(decade) == changes
}

test "for ten years, each city's lines agree with the time zone database to the minute" {
  for city in City.all { expect_real_clock(city.lines(), city) }
}

test "for ten years, the sample's clocks agree with the time zone database to the minute" {
  for city in [City.apia, City.auckland, City.honolulu, City.seattle] {
    expect_real_clock(sample_rules, city)
  }
}

expect cities_to_add(" SAO ", Setup {}) == [:sao_paulo]

expect cities_to_add("ba", Setup {}).first() == :brisbane
  and cities_to_add("s", Setup {}).first() == :sao_paulo

expect cities_to_add("nuku'a", Setup {}) == [:nukualofa]
