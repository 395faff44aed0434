import time
import ./helpers { midnight }

test "of all that have an offset's shape, just those from -12:00 to +14:00 are read" {
  for hours in 0..100 {
    for minutes in 0..100 {
      digits = "{hours.zero_pad(2)}:{minutes.zero_pad(2)}"
      size = hours * 60 + minutes
      expect parse_offset("+{digits}")
        == if minutes < 60 and digits <= "14:00" { size } else { none }
      expect parse_offset("-{digits}")
        == if minutes < 60 and digits <= "12:00" { -size } else { none }
    }
  }
}

test "nothing of another shape is an offset" {
  for text in ["", "Z", "05:30", "005:30", "+5:30", "+0530", "+05", "+05.30", "+05:30:00"] {
    expect parse_offset(text) is none
  }

  for text in [" 05:30", "+05:30 ", "++5:30", "+-5:30", "+05:+3", "+05:3x", "+é:30", "−05:30"] {
    expect parse_offset(text) is none
  }
}

test "each offset reads back" {
  for offset in -720..=840 { expect parse_offset(format_offset(offset)) == offset }
}

test "a time is shown by the clinic's clock, with its offset" {
  expect format_local(midnight, 0) == "2027-01-07T00:00:00Z"
  expect format_local(midnight, 330) == "2027-01-07T05:30:00+05:30"
  expect format_local(midnight + 500ms, -30) == "2027-01-06T23:30:00.500-00:30"
  expect format_local(midnight + 5us, 840) == "2027-01-07T14:00:00.000005+14:00"
}

test "a time that's shown is the same moment, even at the ends of the calendar" {
  for text in ["0000-01-01T00:00:00Z", "0000-01-01T06:00:00Z", "9999-12-31T19:59:59.999999Z"] {
    at = time.parse(text) else panic("it's a time")
    for offset in -720..=840 { expect time.parse(format_local(at, offset)) == at }
  }
}
