import ./helpers { reading }

test "it doesn't matter where the input is cut into pieces" {
  text = "2027-01-07T00:00:00Z 4\r\n\nERR\n2027-01-07T00:01:00Z 5\n".bytes
  cut = each(0..=text.size)
  var input = Input()
  first = input.feed(text[..cut])
  second = input.feed(text[cut..])
  expect first.readings + second.readings == [reading(0, 4), reading(1, 5)]
  expect first.refusals + second.refusals == [Refusal { line_number: 3, problem: :bad_shape }]
  expect input.finish() is none
}

test "an endless line is refused in little memory, and the next one is read" {
  var input = Input()
  expect input.feed("2027-01-07T00:00:00Z 4" + " ".repeat(5000))
    == Arrivals { refusals: [Refusal { line_number: 1, problem: :too_long }] }
  expect input.partial.size == max_line_bytes + 1
  expect input.feed("\n2027-01-07T00:01:00Z 5\n") == Arrivals { readings: [reading(1, 5)] }
}

// What a serial line may send. A few pieces of filler make a line that's near the limit.
table Piece | text: Str                | times: Int {
  good      | "2027-01-07T00:00:00Z 4" | 1
  newline   | "\n"                     | 1
  cr        | "\r"                     | 1
  blanks    | " "                      | 501
  noise     | "x"                      | 512
}

test "whatever has arrived, each line of it that's over 1,024 bytes has been refused, just once" (
  pieces: [Piece],
) {
  var input = Input(), sent = "", refusals = List<Refusal>(), reading_count = 0
  for piece in pieces {
    text = piece.text.repeat(piece.times)
    sent += text
    arrivals = input.feed(text)
    refusals += arrivals.refusals
    reading_count += arrivals.readings.size
    for at, line in sent.split('\n').list() {
      problems = refusals.filter(it => it.line_number == at + 1).map(it => it.problem)
      expect if line.size > 1024 { problems == [:too_long] } else { not problems.has(:too_long) }
    }
  }

  // Each line that's long or isn't blank is either a reading or a refusal.
  if input.finish() is some(refusal) { refusals.push(refusal) }
  expect reading_count + refusals.size
    == sent.split('\n').list().count(line => line.size > 1024 or not line.is_blank())
}

test "a line may have 1,024 bytes, and no more" {
  size = each(1024, 1025)
  var input = Input()
  expect input.feed("2027-01-07T00:00:00Z 4".pad_end(size)).refusals.size == size - 1024
  expect input.feed("\n") == Arrivals { readings: List.filled(1025 - size, reading(0, 4)) }
}
