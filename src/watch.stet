// Keeps the spells up to date as readings arrive, in any order. A reading only changes the time
// between the entries on each side of it, so a long spell is never gone through again.
import ./readings { Entry }
import ./rules { Rules }
import ./spells { Kind, Spells }

// An alarm that a reading has made or lengthened.
pub data Alert { kind: Kind, start: Moment }

data Extent { from: Moment, to: Moment }

// `entries` are untangled. Only the kinds whose alarms are on have `spells`.
pub type Watch { rules: Rules, entries: List<Entry>, spells: Map<Kind, List<Extent>> }

pub fn Watch.new(rules: Rules, take entries: List<Entry>) -> Watch {
  spells = Map.of(watched(rules), kind => (kind, extents(rules, kind, entries)))
  Watch { rules, entries, spells }
}

fn watched(rules: Rules) -> List<Kind> { Kind.all.filter(kind => kind.setting(rules) is not none) }

fn extents(rules: Rules, kind: Kind, entries: [Entry]) -> List<Extent> {
  var spells = Spells(rules, kind)
  spells.add(entries)
  spells.found.map(spell => Extent { from: spell.from, to: spell.to })
}

pub fn Watch.add(edit self, reading: Entry) -> List<Alert> {
  at = @entries.partition_point(entry => entry.last < reading.first)
  if edit @entries.get(at) is some(entry) and entry.first <= reading.first {
    entry = entry.merged(reading)
  } else {
    @entries.insert(at, reading)
  }

  nearby = @entries[max(at - 1, 0)..min(at + 2, @entries.size)]
  changed = Extent { from: nearby[0].first, to: nearby[nearby.size - 1].last }
  var alerts = List<Alert>()
  for kind, edit spells in @spells {
    for grown in redraw(edit spells, changed, extents(@rules, kind, nearby)) {
      if kind.is_alarm(@rules, grown.to - grown.from) {
        alerts.push(Alert { kind, start: grown.from })
      }
    }
  }

  alerts
}

// Puts `inside` in place of what the spells had of the `changed` time. Returns the spells that have
// gained any time.
fn redraw(edit spells: List<Extent>, changed: Extent, inside: [Extent]) -> List<Extent> {
  start = spells.partition_point(spell => spell.to < changed.from)
  end = spells.partition_point(spell => spell.from <= changed.to)
  before = spells[start..end]
  var pieces = copy inside
  if before.first() is some(first) and first.from < changed.from {
    pieces.insert(0, Extent { from: first.from, to: changed.from })
  }

  if before.last() is some(last) and last.to > changed.to {
    pieces.push(Extent { from: changed.to, to: last.to })
  }

  after = joined(pieces)
  grown =
    after.filter(spell => not before.any(was => was.from <= spell.from and spell.to <= was.to))
  spells.remove_range(start, end)
  for offset, spell in after { spells.insert(start + offset, spell) }
  grown
}

fn joined(pieces: [Extent]) -> List<Extent> {
  var whole = List<Extent>()
  for piece in pieces {
    if edit whole.last() is some(last) and last.to == piece.from {
      last.to = piece.to
    } else {
      whole.push(piece)
    }
  }

  whole
}

// Just the first and last of each run of entries that are judged alike. They give the same spells.
pub fn outline(rules: Rules, entries: [Entry]) -> List<Entry> {
  entries
    .chunks_by(entry => (Kind.warm.is_beyond(rules, entry), Kind.cold.is_beyond(rules, entry)))
    .flat_map(run => if run.size <= 2 { copy run } else { [run[0], run[run.size - 1]] })
}

// Whether an alarm's spell might begin before these entries and end after them.
pub fn may_pass_through(rules: Rules, entries: [Entry]) -> Bool {
  if entries.is_empty() { return true }
  whole = Extent { from: entries[0].first, to: entries[entries.size - 1].last }

  // Two spells can touch at a single moment that's in range.
  whole.from == whole.to or watched(rules).any(kind => extents(rules, kind, entries) == [whole])
}
