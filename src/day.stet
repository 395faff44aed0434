// One UTC day of history, and the file that holds it. A line is a raw reading or a summary:
//
//     TIME VALUE CHECKSUM
//     FIRST LAST MIN MAX SUM COUNT CHECKSUM
import crc
import time
import ./readings { Degrees, Entry, Temperature, format_degrees, format_time }

// A line that fails its checksum counts for nothing, but is kept for a person to look at.
type Line = sound(Entry) | damaged(List<u8>)

pub type Day {
  pub readonly date: time.Date,
  raw: Set<Entry> = Set(),
  summaries: List<Entry> = [],
  lines: List<Line> = [],  // In the file's order, which is all that places a damaged line in time.
}

pub fn Day.new(date: time.Date) -> Day { Day { date } }

// A summary no longer knows its readings, so one that's within its times and temperatures may or
// may not be a repeat.
pub type Status = new | repeat | in_condensed_time

pub fn Day.status_of(self, entry: Entry) -> Status {
  // A reading is only called a repeat if the day has that very reading.
  claim if result is :repeat { @entries().has(entry) }

  if @raw.has(entry) { return :repeat }
  if @summaries.any(summary => summary.covers(entry)) { :in_condensed_time } else { :new }
}

// Whether the entry may have been counted already.
pub fn Day.holds(self, entry: Entry) -> Bool { @status_of(entry) is not :new }

// Returns the status that the entry had, and changes nothing unless it was new.
pub fn Day.add(edit self, entry: Entry) -> Status {
  require entry.date() == @date
  claim result == (old self).status_of(entry) and @holds(entry)
  claim if result is not :new { identical(self, old self) }
  claim every other: Entry {
    if (old self).holds(other) { @holds(other) }
  }

  // It's only refused if it could be a repeat, and otherwise it's counted once.
  claim if result is not :new { (old self).entries().any(kept => kept.covers(entry)) }
  claim if result is :new | :repeat { @entries().has(entry) }
  claim @reading_count()
    == (old self).reading_count() + if result is :new { entry.count } else { 0 }

  status = @status_of(entry)
  if status is not :new { return status }
  if entry.is_raw() { _ = @raw.add(entry) } else { @summaries.push(entry) }
  @lines.push(:sound(entry))
  :new
}

// In order of their first times. They can overlap, if the sender's clock was set back.
pub fn Day.entries(self) -> List<Entry> {
  claim result.sum(entry => entry.count) == @reading_count()

  (@summaries + @raw.keys()).sorted_by(entry => entry.first)
}

pub spec fn Day.reading_count(self) -> Int {
  @summaries.sum(entry => entry.count) + @raw.keys().sum(entry => entry.count)
}

pub fn Day.damaged(self) -> List<List<u8>> {
  @lines.filter_map(line => if line is :damaged(text) { copy text } else { none })
}

// A sound line that's next to a damaged one, and which side of it it's on.
type Neighbor = above(Entry) | below(Entry)

fn Day.neighbors_of_damage(self) -> List<Neighbor> {
  claim every at in 1..@lines.size {
    if @lines[at - 1] is :sound(above) and @lines[at] is :damaged(_) { result.has(:above(above)) }
  }

  claim every at in 1..@lines.size {
    if @lines[at - 1] is :damaged(_) and @lines[at] is :sound(below) { result.has(:below(below)) }
  }

  var found = List<Neighbor>()
  for at in 1..@lines.size {
    if @lines[at - 1] is :sound(above) and @lines[at] is :damaged(_) { found.push(:above(above)) }
    if @lines[at - 1] is :damaged(_) and @lines[at] is :sound(below) { found.push(:below(below)) }
  }

  found
}

// The sound lines that are next to a damaged one.
pub fn Day.beside_damage(self) -> List<Entry> {
  @neighbors_of_damage().map(neighbor => match neighbor {
    :above(entry) | :below(entry) => entry
  })
}

// A moment of each wait that's beside a damaged line, in order. It's the first of the wait that
// follows the sound line above, or the last of the wait that leads up to the sound line below.
pub fn Day.doubts(self) -> List<Moment> {
  claim result.is_sorted()

  // However many lines in a row are damaged, the nearest sound one on each side is found.
  claim every to in 1..@lines.size {
    every from in 0..to {
      (if @lines[from] is :sound(above) and is_damage(@lines, from + 1, to + 1) {
        result.has(above.last)
      })
        and (if @lines[to] is :sound(below) and is_damage(@lines, from, to) {
          result.has(below.first - 1us)
        })
    }
  }

  moments = @neighbors_of_damage().map(neighbor => match neighbor {
    :above(entry) => entry.last
    :below(entry) => entry.first - 1us
  })

  moments.sorted()
}

spec fn is_damage(lines: [Line], from: Int, to: Int) -> Bool {
  every at in from..to { lines.get(at) is some(:damaged(_)) }
}

// A file's lines, each with its newline. A last line that has none is given one if its checksum is
// right. Otherwise it's a write that a power cut tore, and is left out.
pub fn whole_lines(date: time.Date, file: [u8]) -> List<u8> {
  ended = if file.find_last('\n') is some(at) { at + 1 } else { 0 }
  if checked_fields(date, file[ended..]) is none {
    copy file[..ended]
  } else {
    concat([file, "\n"])
  }
}

pub fn decode(date: time.Date, file: [u8]) -> Day {
  var day = Day(date)
  for line in whole_lines(date, file).split('\n') {
    if decode_line(date, line) is some(entry) {
      // After a power cut, some disks show a freed block at the end of a file. It may have valid
      // lines from before this day was condensed, and `add` keeps those from counting again.
      if day.add(entry) is not :new { day.lines.push(:sound(entry)) }
    } else if not line.is_empty() {
      day.lines.push(:damaged(line))
    }
  }

  day
}

// The file for this day with condensed `entries` in place of its own. They have to leave those
// `beside_damage` as they are. It's about to replace the only copy of the readings, so it's read
// back first.
pub fn Day.encode_with(self, entries: [Entry]) -> List<u8> {
  file = if @damaged().is_empty() { encode(entries) } else { @encode_in_place(entries) }
  read_back = decode(@date, file)
  kept = read_back.entries()
  if kept.size != entries.size
      or Set.of(kept) != Set.of(entries)
      or read_back.doubts() != @doubts() {
    panic("a day has to read back")
  }

  file
}

// Sorting could give a damaged line other neighbors. So it stays where it is, as they do, and every
// other entry takes the place of the line that it begins with.
fn Day.encode_in_place(self, entries: [Entry]) -> List<u8> {
  neighbors = Set.of(@beside_damage())
  var unwritten = entries.filter(entry => not neighbors.has(entry)).group_by(entry => entry.first)
  var file = List<u8>()
  for line in @lines {
    file += match line {
      :damaged(text) => concat([text, "\n"])
      :sound(entry) if neighbors.has(entry) => encode([entry])
      :sound(entry) => encode(unwritten.swap_remove(entry.first) else continue)
    }
  }

  file
}

pub fn encode(entries: [Entry]) -> List<u8> {
  var file = List<u8>()
  for entry in entries {
    fields = format_fields(entry)
    file.extend("{fields} {checksum(entry.date(), fields)}\n")
  }

  file
}

// The date is part of the checksum, so that a line is only valid in its own day's file.
fn checksum(date: time.Date, fields: [u8]) -> Text {
  Int(crc.crc32(u32.wrap(date.day_number()), fields)).hex(8)
}

fn format_fields(entry: Entry) -> Text {
  first = format_clock(entry.first)
  if entry.is_raw() { return "{first} {format_degrees(entry.min)}" }
  values = [entry.min, entry.max, entry.sum].map(format_degrees).join(" ")
  "{first} {format_clock(entry.last)} {values} {entry.count}"
}

fn format_clock(at: Moment) -> Text { format_time(at)["2027-01-07T".size..].trim_suffix("Z") }

// What comes before the line's checksum, if that's right.
fn checked_fields(date: time.Date, line: [u8]) -> [u8]? {
  (fields, stated) = line.cut_last(' ')
  if try stated == checksum(date, fields).bytes { fields } else { none }
}

fn decode_line(date: time.Date, line: [u8]) -> Entry? {
  fields = try checked_fields(date, line)
  text = try fields.utf8()
  match text.words().list() {
    [at, value] => Entry.raw(try parse_clock(date, at), try parse_exact_temperature(value))
    [first, last, min, max, sum, count] => summary_of(
      try parse_clock(date, first),
      try parse_clock(date, last),
      try parse_exact_temperature(min),
      try parse_exact_temperature(max),
      try Degrees.read(sum),
      try count.to_int(),
    )
    else => none
  }
}

fn summary_of(
  first: Moment,
  last: Moment,
  min: Temperature,
  max: Temperature,
  sum: Degrees,
  count: Int,
) -> Entry? {
  if first > last or min > max or count < 2 { return none }
  Entry { first, last, min, max, sum, count }
}

fn parse_clock(date: time.Date, text: Str) -> Moment? { time.parse("{date}T{text}Z") }

// Unlike input, a file only has what `format_degrees` wrote, so nothing is rounded.
fn parse_exact_temperature(text: Str) -> Temperature? { Temperature.of(try Degrees.read(text)) }
