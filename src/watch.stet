// Keeps the spells up to date as readings arrive, in any order. A reading only changes the time
// between the entries on each side of it, so a long spell is never gone through again.
import sorted { SortedMap }
import time
import ./readings { Entry }
import ./rules { Rules }
import ./spells { Kind, Spells }

// An alarm that a reading has made or lengthened.
pub data Alert { kind: Kind, start: Moment }

data Extent { from: Moment, to: Moment }

// `entries` are untangled, and go by their first times. Spells go by their ends, and only the kinds
// whose alarms are on have any.
pub type Watch {
  rules: Rules,
  entries: SortedMap<Moment, Entry> = SortedMap(),
  spells: Map<Kind, SortedMap<Moment, Extent>>,
}

pub fn Watch.new(rules: Rules) -> Watch {
  Watch {
    rules,
    spells: Map.of(kinds_with_alarms(rules), kind => (kind, SortedMap<Moment, Extent>())),
  }
}

fn kinds_with_alarms(rules: Rules) -> List<Kind> {
  Kind.all.filter(kind => kind.setting(rules) is not none)
}

fn extents(rules: Rules, kind: Kind, entries: [Entry]) -> List<Extent> {
  var spells = Spells(rules, kind)
  spells.add(entries)
  spells.found.map(spell => Extent { from: spell.from, to: spell.to })
}

// Puts these entries, which are untangled, in place of those that it had of the day.
pub fn Watch.set_day(edit self, date: time.Date, entries: [Entry]) {
  whole = Extent { from: date.start_of_day(), to: date.start_of_day() + 24h - 1us }
  @entries.remove_range(whole.from, whole.from + 24h)
  for entry in entries { _ = @entries.put(entry.first, entry) }
  (nearby, changed) = @with_neighbors(entries, whole)
  for kind, edit spells in @spells {
    _ = redraw(edit spells, changed, extents(@rules, kind, nearby))
  }
}

pub fn Watch.add(edit self, reading: Entry) -> List<Alert> {
  var entry = reading
  if @last_before(reading.first + 1us) is some(found) and reading.first <= found.last {
    entry = found.merged(reading)
  }

  _ = @entries.put(entry.first, entry)
  (nearby, changed) = @with_neighbors([entry], Extent { from: entry.first, to: entry.last })
  var alerts = List<Alert>()
  for kind, edit spells in @spells {
    (before, after) = redraw(edit spells, changed, extents(@rules, kind, nearby))
    for spell in after {
      has_grown = not before.any(was => was.from <= spell.from and spell.to <= was.to)
      if has_grown and kind.is_alarm(@rules, spell.to - spell.from) {
        alerts.push(Alert { kind, start: spell.from })
      }
    }
  }

  alerts
}

fn Watch.last_before(self, moment: Moment) -> Entry? {
  for entry in @entries.iter().less_than(moment).descending() { return entry.value }
  none
}

fn Watch.first_after(self, moment: Moment) -> Entry? {
  for entry in @entries.iter().greater_than(moment) { return entry.value }
  none
}

// Adds the entry on each side to those that are `inside` the extent, and widens it to take them in.
fn Watch.with_neighbors(self, inside: [Entry], extent: Extent) -> (List<Entry>, Extent) {
  (before, after) = (@last_before(extent.from), @first_after(extent.to))
  var nearby = List<Entry>()
  if before is some(entry) { nearby.push(entry) }
  nearby.extend(inside)
  if after is some(entry) { nearby.push(entry) }
  (nearby, Extent { from: before?.first else extent.from, to: after?.last else extent.to })
}

// Puts `inside` in place of what the spells had of the `changed` time. Returns the spells that
// reach that time, as they were and as they are.
fn redraw(
  edit spells: SortedMap<Moment, Extent>,
  changed: Extent,
  take inside: List<Extent>,
) -> (List<Extent>, List<Extent>) {
  var before = List<Extent>()
  for spell in spells.iter().at_least(changed.from) {
    if spell.value.from > changed.to { break }
    before.push(spell.value)
  }

  var pieces = inside
  if before.first() is some(first) and first.from < changed.from {
    pieces.insert(0, Extent { from: first.from, to: changed.from })
  }

  if before.last() is some(last) and last.to > changed.to {
    pieces.push(Extent { from: changed.to, to: last.to })
  }

  after = joined(pieces)
  for spell in before { _ = spells.remove(spell.to) }
  for spell in after { _ = spells.put(spell.to, spell) }
  (before, after)
}

fn joined(pieces: [Extent]) -> List<Extent> {
  var whole = List<Extent>()
  for piece in pieces {
    if edit whole.last() is some(last) and last.to == piece.from {
      last.to = piece.to
    } else {
      whole.push(piece)
    }
  }

  whole
}

// Just the first and last of each run of entries that are judged alike. They give the same spells.
pub fn outline(rules: Rules, entries: [Entry]) -> List<Entry> {
  entries
    .chunks_by(entry => (Kind.warm.is_beyond(rules, entry), Kind.cold.is_beyond(rules, entry)))
    .flat_map(run => if run.size <= 2 { copy run } else { [run[0], run[run.size - 1]] })
}

// Whether an alarm's spell might begin before these entries and end after them.
pub fn may_pass_through(rules: Rules, entries: [Entry]) -> Bool {
  if entries.is_empty() { return true }
  whole = Extent { from: entries[0].first, to: entries[entries.size - 1].last }

  // Two spells can touch at a single moment that's in range.
  whole.from == whole.to
    or kinds_with_alarms(rules).any(kind => extents(rules, kind, entries) == [whole])
}
