// Replaces calm stretches with summaries.
import ./local { is_midnight, last_midnight }
import ./readings { Entry }
import ./rules { Rules, is_out }
import ./timeline { is_in_order, is_recorded, is_untangled }

// Condenses one day's entries, which are in order of their first times.
//
// Everything within the margin of an excursion stays as it is, so `nearby` is the entries of this
// day and of the days on each side. The same goes for the margin around `recent` readings, since
// the next reading after one of those may begin an excursion. `pinned` entries stay too, with no
// margin.
pub fn condense(
  rules: Rules,
  entries: [Entry],
  nearby: [Entry],
  recent: [Entry],
  pinned: [Entry],
) -> List<Entry> {
  proved require is_in_order(entries)

  // Each reading counts exactly once.
  claim result.sum(entry => entry.count) == entries.sum(entry => entry.count)
  claim result.sum(entry => entry.sum.units) == entries.sum(entry => entry.sum.units)

  // No extreme is lost, and a reading that's sent again is still known.
  claim every entry in entries {
    any kept in result { kept.covers(entry) }
  }

  // Nothing is made up. A summary that's too wide would take new readings for repeats.
  claim every kept in result { stands_for_a_run(kept, entries) }

  // Excursions keep their readings, and no summary is made that's out of range.
  claim every entry in entries {
    if is_out(rules, entry) { result.has(entry) }
  }

  claim every kept in result {
    if is_out(rules, kept) { entries.has(kept) }
  }

  // So does everything within the margin.
  claim every entry in entries {
    if nearby.any(other => is_out(rules, other) and is_within(entry, other, rules.margin))
        or recent.any(other => is_within(entry, other, rules.margin)) {
      result.has(entry)
    }
  }

  // So does whatever shares any time with a pinned entry.
  claim every entry in entries {
    if pinned.any(other => is_within(entry, other, 0s)) { result.has(entry) }
  }

  // No summary covers time when nothing was recorded.
  claim every kept in result {
    every moment: Moment {
      if kept.first <= moment <= kept.last { is_recorded(rules, entries, moment) }
    }
  }

  // None crosses a local midnight, unless one of the entries already did.
  claim every kept in result { joins_no_days(rules, kept, entries) }

  excursions = timeline.untangle(in_order(nearby)).filter(entry => not rules.is_calm(entry))
  wanted = in_order(excursions + recent)
  protected = timeline.untangle(wanted)

  // Merging has lost no excursion and no recent reading.
  prove every other in nearby + recent {
    if is_out(rules, other) or recent.has(other) {
      any whole in wanted { whole.covers(other) }
    }
  }

  held = held_back(entries, protected, rules.margin, timeline.untangle(in_order(pinned)))
  summarize(rules, entries, held)
}

// The stretches of time that have to stay as they are. Entries that overlap stay or go together.
// Otherwise a new summary could cover one that stays, which would then be taken for a repeat.
fn held_back(
  entries: [Entry],
  protected: [Entry],
  margin: Duration,
  pinned: [Entry],
) -> List<Entry> {
  proved require is_in_order(entries) and is_untangled(protected) and is_untangled(pinned)
  claim is_untangled(result)
  claim every entry in entries {
    if protected.any(other => is_within(entry, other, margin))
        or pinned.any(other => is_within(entry, other, 0s)) {
      result.any(group => is_within(entry, group, 0s))
    }
  }

  groups = timeline.untangle(entries)
  held = groups.filter(group => is_near(group, protected, margin) or is_near(group, pinned, 0s))

  // If an entry is within the margin, so is its group.
  prove every entry in entries {
    every group in groups {
      if group.covers(entry)
          and (protected.any(other => is_within(entry, other, margin))
            or pinned.any(other => is_within(entry, other, 0s))) {
        held.has(group) and is_within(entry, group, 0s)
      }
    }
  }

  held
}

fn in_order(entries: [Entry]) -> List<Entry> { entries.sorted_by(entry => entry.first) }

// Leaves alone whatever is out of range, or shares any time with `held`.
fn summarize(rules: Rules, entries: [Entry], held: [Entry]) -> List<Entry> {
  proved require is_in_order(entries) and is_untangled(held)

  // Each reading counts exactly once.
  claim result.sum(entry => entry.count) == entries.sum(entry => entry.count)
  claim result.sum(entry => entry.sum.units) == entries.sum(entry => entry.sum.units)

  // No extreme is lost, and a reading that's sent again is still known.
  claim every entry in entries {
    any kept in result { kept.covers(entry) }
  }

  // Nothing is made up. A summary that's too wide would take new readings for repeats.
  claim every kept in result { stands_for_a_run(kept, entries) }

  // Excursions keep their readings, and no summary is made that's out of range.
  claim every entry in entries {
    if is_out(rules, entry) { result.has(entry) }
  }

  claim every kept in result {
    if is_out(rules, kept) { entries.has(kept) }
  }

  claim every entry in entries {
    if held.any(other => is_within(entry, other, 0s)) { result.has(entry) }
  }

  claim every kept in result {
    every moment: Moment {
      if kept.first <= moment <= kept.last { is_recorded(rules, entries, moment) }
    }
  }

  claim every kept in result { joins_no_days(rules, kept, entries) }

  // `is_open` says that the last condensed entry may take in more.
  var condensed = List<Entry>(), is_open = false
  spec var run_start = 0
  for at, entry in entries {
    // What's done so far has lost nothing.
    invariant condensed.sum(each => each.count) == entries[..at].sum(each => each.count)
    invariant if is_open {
      condensed.size > 0 and not is_out(rules, condensed[condensed.size - 1])
    }

    invariant every kept in condensed {
      at > 0
        and kept.first <= entries[at - 1].first
        and any source in entries { source.last == kept.last }
    }

    invariant every kept in condensed { joins_no_days(rules, kept, entries) }

    // The last entry stands for the run that's being gathered.
    invariant 0 <= run_start <= at
    invariant if is_open {
      is_summary_of(condensed[condensed.size - 1], entries[run_start..at])
    }

    invariant every done in entries[..at] {
      if is_out(rules, done) or held.any(other => is_within(done, other, 0s)) {
        condensed[..if is_open { condensed.size - 1 } else { condensed.size }].has(done)
      }
    }

    is_kept = not rules.is_calm(entry) or is_near(entry, held, 0s)
    last = condensed.size - 1
    if is_open and not is_kept and continues(rules, condensed[last], entry) {
      condensed[last] = condensed[last].merged(entry)
    } else {
      condensed.push(entry)
      spec run_start = at
    }

    proof is_a_run(condensed[condensed.size - 1], entries, run_start, at + 1)

    is_open = not is_kept
  }

  condensed
}

// A report takes all of a summary's time as recorded, so one must never reach across a gap. It also
// ends with the hour, which still lets a calm day fit in one block of the disk.
//
// A report can't split a summary, so one ends with the local day too. If it already crosses that
// midnight, it still takes in what overlaps it, which could otherwise be taken for a repeat.
fn continues(rules: Rules, summary: Entry, next: Entry) -> Bool {
  next.first - summary.last <= rules.max_gap
    and next.first.round_down(1h) == summary.first.round_down(1h)
    and last_midnight(next.first, rules.utc_offset) <= summary.last
}

fn is_near(entry: Entry, protected: [Entry], margin: Duration) -> Bool {
  proved require is_untangled(protected)
  claim result == protected.any(other => is_within(entry, other, margin))

  at = protected.partition_point(other => entry.first - other.last > margin)
  protected.get(at) is some(other) and other.first - entry.last <= margin
}

spec fn is_within(a: Entry, b: Entry, margin: Duration) -> Bool {
  a.first - b.last <= margin and b.first - a.last <= margin
}

spec fn joins_no_days(rules: Rules, summary: Entry, entries: [Entry]) -> Bool {
  every moment: Moment {
    if is_midnight(moment, rules.utc_offset) and summary.first < moment <= summary.last {
      any entry in entries { entry.first < moment <= entry.last }
    }
  }
}

// The summary's times, minimum, maximum, sum and count are exactly those of `run`.
spec fn is_summary_of(summary: Entry, run: [Entry]) -> Bool {
  summary.count == run.sum(entry => entry.count)
    and summary.sum.units == run.sum(entry => entry.sum.units)
    and run.all(entry => summary.covers(entry))
    and run.any(entry => entry.first == summary.first)
    and run.any(entry => entry.last == summary.last)
    and run.any(entry => entry.min == summary.min)
    and run.any(entry => entry.max == summary.max)
}

spec fn stands_for_a_run(summary: Entry, entries: [Entry]) -> Bool {
  opaque
  any to in 0..=entries.size {
    any from in 0..to { is_summary_of(summary, entries[from..to]) }
  }
}

proof fn is_a_run(summary: Entry, entries: [Entry], from: Int, to: Int) {
  require 0 <= from < to <= entries.size, is_summary_of(summary, entries[from..to])
  claim stands_for_a_run(summary, entries)
}
