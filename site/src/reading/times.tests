import ./reader { Unreadable }

fn time_in(text: Str) -> Int {
  var reader = Reader(text)
  read_time(edit reader)
}

fn offset_in(text: Str) -> Int {
  var reader = Reader(text)
  read_offset(edit reader)
}

fn duration_in(text: Str) -> Int? {
  var reader = Reader(text)
  eat_duration(edit reader)
}

expect time_in(each("noon", "12pm", "12:00")) == 720
expect time_in(each("12:05 a.m.", "0:05", "00:05")) == 5
expect time_in(each("9:30PM", "21:30")) == 1290
expect time_in("24:00") == 1440

expect time_in(each("9", "13pm", "0am", "24:01", "9:60", "9:5", "midnight", "")) fails Unreadable {
  ..,
}

expect offset_in("UTC") == 0 and offset_in("utc+5:45") == 345 and offset_in("GMT−9:30") == -570
expect offset_in(each("UTC+14:01", "UTC+0530", "UTC+5.5", "UTC+", "+13")) fails Unreadable { .. }

expect duration_in(each("90 minutes", "1h30m", "an hour and thirty minutes")) == 90
expect duration_in("forty-five min") == 45 and duration_in("half an hour") == 30
expect duration_in("2 days") is none

table Key    | typed: Str | digit: Int? {
  wide_one   | "１"       | 1
  wide_zero  | "０"       | 0
  arabic     | "٥"        | 5
  hindi      | "७"        | 7
  wide_minus | "－"       | none
  wide_plus  | "＋"       | none
  hyphen     | "‑"        | none
  point      | "."        | none
  wide_point | "．"       | none
  apostrophe | "’"        | none
}

type Keys = List<Key> where 1 <= it.size <= 4

test "on any keyboard, a count is read just if it's nothing but digits" (keys: Keys) {
  digits = keys.filter_map(key => key.digit).map(digit => "{digit}")
  count = if digits.size == keys.size { digits.join("").to_int() } else { none }
  expect duration_in("{keys.map(key => key.typed).join("")} minutes") == count
}
