// Ready-made lines for some cities. Once they're in the notepad, only the lines count.
import ./answers/wording { offset_text }
import ./reading/setup { Setup }
import ./reading/tokens { place_key }
import ./timekeeping/moments { Offset, minutes_per_hour }

// When clocks are an hour ahead. Europe changes at one instant, so its local times differ.
pub table Summer | dates: Str {
  america        | "second Sun of Mar 2:00 to first Sun of Nov 2:00"
  west_europe    | "last Sun of Mar 1:00 to last Sun of Oct 2:00"
  mid_europe     | "last Sun of Mar 2:00 to last Sun of Oct 3:00"
  east_europe    | "last Sun of Mar 3:00 to last Sun of Oct 4:00"
  australia      | "first Sun of Oct 2:00 to first Sun of Apr 3:00"
  new_zealand    | "last Sun of Sep 2:00 to first Sun of Apr 3:00"
}

// `zone` is the city's name in the IANA time zone database, which a test compares it with.
pub table City | title: Str     | zone: Str             | standard: Offset | summer: Summer? {
  adelaide     | "Adelaide"     | "Australia/Adelaide"  | 570              | :australia
  anchorage    | "Anchorage"    | "America/Anchorage"   | -540             | :america
  apia         | "Apia"         | "Pacific/Apia"        | 780              | none
  athens       | "Athens"       | "Europe/Athens"       | 120              | :east_europe
  auckland     | "Auckland"     | "Pacific/Auckland"    | 720              | :new_zealand
  berlin       | "Berlin"       | "Europe/Berlin"       | 60               | :mid_europe
  brisbane     | "Brisbane"     | "Australia/Brisbane"  | 600              | none
  chicago      | "Chicago"      | "America/Chicago"     | -360             | :america
  denver       | "Denver"       | "America/Denver"      | -420             | :america
  dubai        | "Dubai"        | "Asia/Dubai"          | 240              | none
  hong_kong    | "Hong Kong"    | "Asia/Hong_Kong"      | 480              | none
  honolulu     | "Honolulu"     | "Pacific/Honolulu"    | -600             | none
  jakarta      | "Jakarta"      | "Asia/Jakarta"        | 420              | none
  johannesburg | "Johannesburg" | "Africa/Johannesburg" | 120              | none
  kathmandu    | "Kathmandu"    | "Asia/Kathmandu"      | 345              | none
  kiritimati   | "Kiritimati"   | "Pacific/Kiritimati"  | 840              | none
  lagos        | "Lagos"        | "Africa/Lagos"        | 60               | none
  london       | "London"       | "Europe/London"       | 0                | :west_europe
  los_angeles  | "Los Angeles"  | "America/Los_Angeles" | -480             | :america
  manila       | "Manila"       | "Asia/Manila"         | 480              | none
  mexico_city  | "Mexico City"  | "America/Mexico_City" | -360             | none
  mumbai       | "Mumbai"       | "Asia/Kolkata"        | 330              | none
  nairobi      | "Nairobi"      | "Africa/Nairobi"      | 180              | none
  new_york     | "New York"     | "America/New_York"    | -300             | :america
  noumea       | "Nouméa"       | "Pacific/Noumea"      | 660              | none
  nukualofa    | "Nukuʻalofa"   | "Pacific/Tongatapu"   | 780              | none
  pago_pago    | "Pago Pago"    | "Pacific/Pago_Pago"   | -660             | none
  papeete      | "Papeete"      | "Pacific/Tahiti"      | -600             | none
  paris        | "Paris"        | "Europe/Paris"        | 60               | :mid_europe
  rarotonga    | "Rarotonga"    | "Pacific/Rarotonga"   | -600             | none
  riyadh       | "Riyadh"       | "Asia/Riyadh"         | 180              | none
  sao_paulo    | "São Paulo"    | "America/Sao_Paulo"   | -180             | none
  seattle      | "Seattle"      | "America/Los_Angeles" | -480             | :america
  seoul        | "Seoul"        | "Asia/Seoul"          | 540              | none
  shanghai     | "Shanghai"     | "Asia/Shanghai"       | 480              | none
  singapore    | "Singapore"    | "Asia/Singapore"      | 480              | none
  suva         | "Suva"         | "Pacific/Fiji"        | 720              | none
  sydney       | "Sydney"       | "Australia/Sydney"    | 600              | :australia
  tokyo        | "Tokyo"        | "Asia/Tokyo"          | 540              | none
  toronto      | "Toronto"      | "America/Toronto"     | -300             | :america
}

pub fn City.lines(self) -> Text {
  var lines: List<Text> = ["{@title} is {typed_offset(@standard)}"]
  if @summer is some(summer) {
    lines.push("{@title} is {typed_offset(@standard + minutes_per_hour)} from {summer.dates}")
  }

  week = if self == :riyadh { "Sun-Thu" } else { "Mon-Fri" }
  lines.push("{@title} works {week} 9:00-17:00")
  lines.join("\n")
}

fn typed_offset(offset: Offset) -> Text { offset_text(offset).replace("−", "-") }

// Those that begin with the search come first.
pub fn cities_to_add(search: Str, setup: Setup) -> List<City> {
  wanted = place_key(search)
  City.all
    .filter(city => place_key(city.title).contains(wanted) and setup.find(city.title) is none)
    .sorted_by(city => not place_key(city.title).starts_with(wanted))
}
