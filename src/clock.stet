// Times of day, to the minute.

pub const minutes_per_day = 24 * 60

// Minutes since midnight.
pub type Minute = Int where 0 <= it < minutes_per_day

// The minute after a span's last, which may be the midnight that ends the day.
pub type End = Int where 0 < it <= minutes_per_day

pub const midnight: Minute = 0

pub type Minutes = Int where it >= 0, "can't be negative"

// Reads a time on the 24-hour clock, such as "9:05" or "17:30".
pub fn parse(text: Str) -> Minute? {
  (hour_digits, some(minute_digits)) = text.cut(':') else return none
  if hour_digits.size > 2 or minute_digits.size != 2 { return none }
  hour = try hour_digits.parse_digits(10)
  minute = try minute_digits.parse_digits(10)
  if hour >= 24 or minute >= 60 { return none }
  Int(hour) * 60 + Int(minute)
}

// Reads the time that a span ends at, which may be "24:00".
pub fn parse_end(text: Str) -> Int? {
  if text == "24:00" { minutes_per_day } else { parse(text) }
}

pub fn text(minute: Int) -> Text { "{(minute / 60).zero_pad(2)}:{(minute % 60).zero_pad(2)}" }

expect parse("9:05") == 545
expect text(545) == "09:05"
expect parse(each("", "9", "9:5", ":05", "24:00", "9:60", "-1:00", "009:00", "9:00:00")) is none

test "every time reads back as it was written" {
  for minute in 0..minutes_per_day { expect parse(text(minute)) == minute }
}
