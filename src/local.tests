test "of all that have an offset's shape, just those from -12:00 to +14:00 are read" {
  for hours in 0..100 {
    for minutes in 0..100 {
      digits = "{hours.zero_pad(2)}:{minutes.zero_pad(2)}"
      size = hours * 60 + minutes
      expect parse_offset("+{digits}")
        == if minutes < 60 and digits <= "14:00" { size } else { none }
      expect parse_offset("-{digits}")
        == if minutes < 60 and digits <= "12:00" { -size } else { none }
    }
  }
}

test "nothing of another shape is an offset" {
  for text in ["", "Z", "05:30", "005:30", "+5:30", "+0530", "+05", "+05.30", "+05:30:00"] {
    expect parse_offset(text) is none
  }

  for text in [" 05:30", "+05:30 ", "++5:30", "+-5:30", "+05:+3", "+05:3x", "+é:30", "−05:30"] {
    expect parse_offset(text) is none
  }
}

test "each offset reads back" {
  for offset in -720..=840 { expect parse_offset(format_offset(offset)) == offset }
}
