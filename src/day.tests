import ./helpers { midnight, reading }

const today = time.date(midnight)

fn sample() -> List<Entry> { [reading(0, 4).merged(reading(2, 5.5)), reading(3, 9.25)] }

test "a file is text, with a checksum on each line" {
  expect encode(sample())
    == "00:00:00 00:02:00 4 5.5 9.5 2 fc2298d6\n00:03:00 9.25 fd895539\n".bytes
}

type Offset = Duration where 0s <= it < 24h

test "entries read back as they were written" (
  a: Offset,
  b: Offset,
  x: Temperature,
  y: Temperature,
) {
  raw = Entry.raw(midnight + a, x)
  entry = each(raw, raw.merged(Entry.raw(midnight + b, y)))
  expect decode(today, encode([entry])).entries() == [entry]
}

test "a reading is only added once, whether it's raw or in a summary" {
  var day = decode(today, encode(sample()))
  expect day.add(each(reading(0, 4), reading(2, 5.5))) == :in_condensed_time
  expect day.add(reading(3, 9.25)) == :repeat
  expect day.entries() == sample()
}

test "a reading that can't be a repeat is added, even at a time that has one" {
  var day = decode(today, encode(sample()))
  fresh = each(reading(1, 12), reading(1, 3), reading(3, 9.5))
  expect day.add(fresh) == :new
  expect day.entries().has(fresh) and day.entries().size == 3
}

test "a torn last line counts for nothing, and isn't damage" {
  file = encode(sample())
  first_line = encode(sample()[..1])
  day = decode(today, file[..each(first_line.size..file.size - 1)])
  expect day.entries() == sample()[..1] and day.damaged().is_empty()
}

test "a damaged byte is noticed, and never changes a reading" (position: u8, byte: u8) {
  var file = encode(sample())
  at = Int(position) % (file.size - 1)
  if file[at] == byte { return }
  file[at] = byte
  day = decode(today, file)
  expect not day.damaged().is_empty()
  expect day.entries().all(entry => sample().has(entry))
  expect decode(today, day.encode_with(day.entries())).damaged() == day.damaged()
}

test "a line that makes no sense is damage, even with the right checksum" {
  fields = each(
    "00:00:00 00:01:00 4 5 9 1",
    "00:01:00 00:00:00 4 5 9 2",
    "00:00:00 00:01:00 5 4 9 2",
    "00:00:00 4 5",
  )
  day = decode(today, "{fields} {checksum(today, fields)}{each("\n", "")}")
  expect day.entries().is_empty() and day.damaged().size == 1
}

test "stale lines at the end of a file don't count again" {
  stale = encode([reading(0, 4), reading(2, 5.5), reading(24 * 60 + 9, 4)] + sample())
  expect decode(today, encode(sample()) + stale).entries() == sample()
}
