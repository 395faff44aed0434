import ./helpers { midnight, minute, reading }

test "a line is a time and a temperature" {
  expect parse("2027-01-07T00:05:00Z 4.5") == reading(5, 4.5)
  expect parse("2027-01-07T02:05:00+02:00,-0.0625\r") == reading(5, -0.0625)
  expect parse(" 2027-01-07T00:00:00.25Z \t +8 ") == Entry.raw(midnight + 250ms, 8)
}

test "extra decimal places are rounded off" {
  expect parse("2027-01-07T00:00:00Z 4.300000000000001") == reading(0, 4.3)
  expect parse("2027-01-07T00:00:00Z 7.99999") == reading(0, 8)
}

test "a temperature reads back as it's printed" (value: Temperature) {
  expect parse_rounded_temperature(format_degrees(value)) == value
}

test "anything else is refused" {
  expect parse(
    each("", "4.5", "2027-01-07T00:00:00Z 4,5", "2027-01-07T00:00:00Z 4 C")
  ) fails :bad_shape
  expect parse(
    "{each("7-01-07T00:00:00Z", "2027-02-30T00:00:00Z", "2027-01-07T00:00:00")} 4"
  ) fails :bad_time
  expect parse(
    "2027-01-07T00:00:00Z {each("ERR", "NaN", "inf", "1e300", "100001")}"
  ) fails :bad_temperature
}

test "a summary has the minimum, maximum, sum and count" {
  summary = reading(1, 5).merged(reading(0, 3)).merged(reading(2, 4.5))
  expect summary == Entry { first: minute(0), last: minute(2), min: 3, max: 5, sum: 12.5, count: 3 }
  expect summary.covers(reading(2, 4.5))
  expect not summary.covers(each(reading(3, 4), reading(-1, 4), reading(1, 5.1), reading(1, 2.9)))
}

test "a time shows a fraction only if it has one" {
  expect format_time(midnight) == "2027-01-07T00:00:00Z"
  expect format_time(midnight + 5us) == "2027-01-07T00:00:00.000005Z"
}
