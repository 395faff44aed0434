// Short ways for the tests to write times and readings.
import ./readings { Entry, Temperature }

pub const midnight = Moment.from_seconds(1_799_280_000)  // The start of 2027-01-07.

pub fn minute(n: Int) -> Moment { midnight + 1m * n }

pub fn reading(at_minute: Int, value: Temperature) -> Entry { Entry.raw(minute(at_minute), value) }
