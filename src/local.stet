// The clinic's own clock, which is a fixed distance from UTC.

// In minutes east of Greenwich.
pub type UtcOffset = Int where -12 * 60 <= it <= 14 * 60

// Reads an offset such as "+05:30".
pub fn parse_offset(text: Str) -> UtcOffset? {
  [sign, _, _, ':', _, _] = text.bytes else return none
  hours = try text.bytes[1..3].parse_digits(10)
  minutes = try text.bytes[4..].parse_digits(10)
  if minutes >= 60 { return none }
  match sign {
    '+' => UtcOffset.of(hours * 60 + minutes)
    '-' => UtcOffset.of(-(hours * 60 + minutes))
    else => none
  }
}

pub fn format_offset(offset: UtcOffset) -> Text {
  sign = if offset < 0 { "-" } else { "+" }
  "{sign}{(offset.abs() / 60).zero_pad(2)}:{(offset.abs() % 60).zero_pad(2)}"
}
