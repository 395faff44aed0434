// Replaces calm stretches with summaries.
import ./readings { Entry }
import ./rules { Rules }
import ./timeline

// Condenses one day's entries, which are in order of their first times.
//
// Everything within the margin of an excursion stays as it is, so `nearby` is the entries of this
// day and of the days on each side. The same goes for the margin around `recent` readings, since
// the next reading after one of those may begin an excursion.
pub fn condense(rules: Rules, entries: [Entry], nearby: [Entry], recent: [Entry]) -> List<Entry> {
  excursions = timeline.untangle(in_order(nearby)).filter(entry => not rules.is_calm(entry))
  summarize(rules, entries, timeline.untangle(in_order(excursions + recent)))
}

fn in_order(entries: [Entry]) -> List<Entry> { entries.sorted_by(entry => entry.first) }

// `protected` is untangled.
fn summarize(rules: Rules, entries: [Entry], protected: [Entry]) -> List<Entry> {
  var condensed = List<Entry>(), stretch: Entry? = none
  for entry in entries {
    is_kept = not rules.is_calm(entry) or is_near(entry, protected, rules.margin)
    if stretch is some(summary) {
      if not is_kept and continues(rules, summary, entry) {
        stretch = summary.merged(entry)
        continue
      }

      condensed.push(summary)
    }

    if is_kept { condensed.push(entry) }
    stretch = if is_kept { none } else { entry }
  }

  if stretch is some(summary) { condensed.push(summary) }
  condensed
}

// A report takes all of a summary's time as recorded, so one must never reach across a gap. It also
// ends with the hour, which still lets a calm day fit in one block of the disk.
fn continues(rules: Rules, summary: Entry, next: Entry) -> Bool {
  next.first - summary.last <= rules.max_gap
    and next.first.round_down(1h) == summary.first.round_down(1h)
}

fn is_near(entry: Entry, protected: [Entry], margin: Duration) -> Bool {
  at = protected.partition_point(other => entry.first - other.last > margin)
  protected.get(at) is some(other) and other.first - entry.last <= margin
}
