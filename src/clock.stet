// Times as people write them. A night race counts on past midnight, as timetables do, so that 24:10
// can't be mistaken for a time before the first start.
import ./event { Minute }

// Reads 9:05, 09:05 or the Finnish 9.05, up to 47:59.
pub fn parse(text: Str) -> Minute? {
  [hour_digits, minute_digits] = text.split_in(ascii_set(":.")) else return none
  if hour_digits.size > 2 or minute_digits.size != 2 { return none }
  hour = try hour_digits.parse_digits(10)
  minute = try minute_digits.parse_digits(10)
  if hour < 48 and minute < 60 { Int(hour) * 60 + Int(minute) } else { none }
}

pub fn show(minute: Minute) -> Text {
  claim reads_as(result, minute)

  "{(minute / 60).zero_pad(2)}:{(minute % 60).zero_pad(2)}"
}

// Reads what `show` wrote, which may be later than any time in an event file.
pub fn parse_shown(text: Str) -> Minute? {
  (hour_digits, some(minute_digits)) = text.cut(':') else return none
  if minute_digits.size != 2 { return none }
  hour = try u32.of(try hour_digits.parse_digits(10))
  minute = try minute_digits.parse_digits(10)
  if minute < 60 { Int(hour) * 60 + Int(minute) } else { none }
}

// The text is hours, a colon and two digits of minutes. Unlike `parse`, this has no latest time.
pub spec fn reads_as(text: [u8], minute: Int) -> Bool {
  colon = text.size - 3
  colon > 0
    and text[colon] == ':'
    and text[..colon].parse_digits(10) is some(hours)
    and text[colon + 1..].parse_digits(10) is some(minutes)
    and minutes < 60
    and hours * 60 + minutes == minute
}

expect parse(each("9:05", "09:05", "9.05")) == 545
expect parse(each("", "9", "9:5", "9:60", "48:00", "-9:05", "9:+5", ":05", "9:05:00")) is none
expect parse_shown(each("", "09", "09:5", "09:60", "-9:05", "9999999999999999:00")) is none
expect show(545) == "09:05" and show(1450) == "24:10"

test "every time reads back as it's shown" {
  for minute in 0..48 * 60 { expect parse(show(minute)) == minute }
  for minute in 0..101 * 60 { expect parse_shown(show(minute)) == minute }
}
