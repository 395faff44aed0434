// Readings and summaries of them, and the line that a reading arrives as.
import time

pub type Degrees = Decimal(4)

// Wide enough for either scale, and for the error values that sensors send, such as -127.
pub type Temperature = Degrees where -100_000 <= it <= 100_000

// The readings from `first` to `last`. A raw reading is an entry whose count is 1.
pub data Entry {
  first: Moment,
  last: Moment,
  min: Temperature,
  max: Temperature,
  sum: Degrees,
  count: Int,
} where first <= last, min <= max, count >= 1

pub fn Entry.raw(at: Moment, value: Temperature) -> Entry {
  Entry { first: at, last: at, min: value, max: value, sum: value, count: 1 }
}

pub fn Entry.is_raw(self) -> Bool { @count == 1 }

pub fn Entry.date(self) -> time.Date { time.date(@first) }

// The summary of both entries' readings.
pub fn Entry.merged(self, other: Entry) -> Entry {
  Entry {
    first: min(@first, other.first),
    last: max(@last, other.last),
    min: min(@min, other.min),
    max: max(@max, other.max),
    sum: @sum + other.sum,
    count: @count + other.count,
  }
}

// Whether `other` lies within this entry's times and temperatures, as all that went into it does.
pub fn Entry.covers(self, other: Entry) -> Bool {
  // The claims on condensing rely on this function, so it mustn't say yes too easily.
  claim if result {
    @first <= other.first <= @last and @first <= other.last <= @last
  }

  claim if result { @min <= other.min <= @max and @min <= other.max <= @max }

  @first <= other.first and other.last <= @last and @min <= other.min and other.max <= @max
}

pub table Problem | message: LogLine {
  bad_shape       | "expected a time and a temperature"
  bad_time        | "expected a time such as 2027-01-07T08:00:00Z"
  bad_temperature | "expected a temperature such as 4.5"
  too_long        | "the line is too long"
  cut_off         | "the input ended in the middle of this line"
}

// Reads a line such as "2027-01-07T08:00:00Z 4.5".
pub fn parse(line: [u8]) -> Entry {
  text = line.utf8() else fail Problem.bad_shape
  fields = text.replace(",", " ")
  words = fields.words().list()
  [when, value] = words else fail Problem.bad_shape
  at = time.parse(when) else fail Problem.bad_time
  Entry.raw(at, parse_rounded_temperature(value) else fail Problem.bad_temperature)
}

// A script that prints floats may send 4.300000000000001, so extra places are rounded off.
fn parse_rounded_temperature(text: Str) -> Temperature? {
  Temperature.of(try Degrees.from_float(try text.to_float(), :half_even))
}

pub fn format_degrees(value: Degrees) -> Text { value.text().without_trailing_zeros() }

// RFC 3339 in UTC, with a fraction of a second only if there is one.
pub fn format_time(at: Moment) -> Text { time.format(at).replace(".000Z", "Z") }
