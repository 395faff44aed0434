// The clinic's own clock, which is a fixed distance from UTC.
import ./readings { format_time }

// In minutes east of Greenwich.
pub type UtcOffset = Int where -12 * 60 <= it <= 14 * 60

// Reads an offset such as "+05:30".
pub fn parse_offset(text: Str) -> UtcOffset? {
  [sign, _, _, ':', _, _] = text.bytes else return none
  hours = try text.bytes[1..3].parse_digits(10)
  minutes = try text.bytes[4..].parse_digits(10)
  if minutes >= 60 { return none }
  match sign {
    '+' => UtcOffset.of(hours * 60 + minutes)
    '-' => UtcOffset.of(-(hours * 60 + minutes))
    else => none
  }
}

pub fn format_offset(offset: UtcOffset) -> Text {
  sign = if offset < 0 { "-" } else { "+" }
  "{sign}{(offset.abs() / 60).zero_pad(2)}:{(offset.abs() % 60).zero_pad(2)}"
}

// The start of the local day that this moment is in.
pub fn last_midnight(at: Moment, offset: UtcOffset) -> Moment {
  claim every moment: Moment {
    if is_midnight(moment, offset) and moment <= at { moment <= result }
  }

  at - 1us * (at.micros() + (1m * offset).micros()).floor_mod(24h.micros())
}

// For claims, which shouldn't rely on `last_midnight`.
pub spec fn is_midnight(at: Moment, offset: UtcOffset) -> Bool {
  (at.micros() + offset * 60_000_000) % 24h.micros() == 0
}

// RFC 3339 can write the years from 0 to 9999.
const first_writable = Moment.from_seconds(-62_167_219_200)
const end_of_writable = Moment.from_seconds(253_402_300_800)

// RFC 3339 with the offset. A time that can't be written that way is shown in UTC, and not moved.
// The exception is the end of a period's last possible day, which is shown a millisecond early.
pub fn format_local(at: Moment, offset: UtcOffset) -> Text {
  on_clock = at + 1m * offset
  if offset == 0 or on_clock < first_writable or on_clock > end_of_writable {
    return format_time(at)
  }

  format_time(on_clock).replace("Z", format_offset(offset))
}
