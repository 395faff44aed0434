// The readings that the next one is likely to follow. It may begin an excursion, so the margin
// around these has to stay raw.
import time
import ./readings { Entry }

// After a longer jump forward, the sender's clock may be wrong, and may come back to where it was.
// A shorter one is taken for the van being switched off.
pub const long_jump = 24h * 30

pub type Recent {
  // The newest reading, and the last one before each long jump.
  ends: List<Entry> = [],
  // After the sender's clock has been set back, the next reading follows this one instead.
  pub readonly last_arrival: Entry? = none,
  // If days are mixed, it may follow the last of any day that was in the last batch.
  last_of_each_day: List<Entry> = [],
}

// Which recent readings may have some of a day within their margin.
pub type Hold =
  | newest_or_last  // One of `newest_and_last`.
  | mixed_day       // Only one of `last_of_each_day`.
  | nothing

pub fn Recent.new() -> Recent { Recent {} }

// The margin around each of these has to stay raw.
pub fn Recent.all(self) -> List<Entry> { @newest_and_last() + @last_of_each_day }

fn Recent.newest_and_last(self) -> List<Entry> {
  if @last_arrival is some(last) { @ends + [last] } else { @ends }
}

pub fn Recent.hold_on(self, date: time.Date, margin: Duration) -> Hold {
  if @newest_and_last().any(entry => reaches(entry, margin, date)) { return :newest_or_last }
  if @last_of_each_day.any(entry => reaches(entry, margin, date)) { :mixed_day } else { :nothing }
}

fn reaches(entry: Entry, margin: Duration, date: time.Date) -> Bool {
  time.date(entry.first - margin) <= date <= time.date(entry.last + margin)
}

pub fn Recent.note_batch(edit self, batch: [Entry]) {
  if batch.is_empty() { return }
  var last_of = Map<time.Date, Entry>()
  for reading in batch {
    @note_arrival(reading)
    last_of[reading.date()] = reading
  }

  @last_of_each_day = last_of.values()
}

pub fn Recent.note_arrival(edit self, reading: Entry) {
  claim @newest_and_last().has(reading)

  @note_saved(reading)
  @last_arrival = reading
}

pub fn Recent.note_saved(edit self, entry: Entry) {
  // Neither an old reading nor one that's far in the future displaces the newest.
  claim every end in old @ends {
    if entry.last < end.last or entry.last - end.last > long_jump { @ends.has(end) }
  }

  claim any end in @ends { 0s <= end.last - entry.last <= long_jump }

  @ends.retain(end => not follows(entry, end))
  if not @ends.any(end => follows(end, entry)) { @ends.push(entry) }
}

fn follows(later: Entry, earlier: Entry) -> Bool { 0s <= later.last - earlier.last <= long_jump }
