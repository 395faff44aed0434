import ./helpers { reading }

test "it doesn't matter where the input is cut into pieces" {
  text = "2027-01-07T00:00:00Z 4\r\n\nERR\n2027-01-07T00:01:00Z 5\n".bytes
  cut = each(0..=text.size)
  var input = Input()
  first = input.feed(text[..cut])
  second = input.feed(text[cut..])
  expect first.readings + second.readings == [reading(0, 4), reading(1, 5)]
  expect first.refusals + second.refusals == [Refusal { line_number: 3, problem: :bad_shape }]
  expect input.finish() is none
}

test "an endless line is refused in little memory, and the next one is read" {
  var input = Input()
  expect input.feed("2027-01-07T00:00:00Z 4" + " ".repeat(5000)) == Arrivals {}
  expect input.partial.size == max_line_bytes + 1
  expect input.feed("\n2027-01-07T00:01:00Z 5\n") == Arrivals {
    readings: [reading(1, 5)],
    refusals: [Refusal { line_number: 1, problem: :too_long }],
  }
}
