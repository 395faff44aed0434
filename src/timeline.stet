// Decides which time was recorded, and which of that was in range.
import ./readings { Entry }
import ./rules { Rules, is_out }

// Recorded time. `excursion` summarizes the readings that put it out of range, if there are any.
pub data Span { from: Moment, to: Moment, excursion: Entry? } where from <= to

pub fn Span.is_safe(self) -> Bool { @excursion is none }

pub spec fn is_in_order(entries: [Entry]) -> Bool {
  every j in 0..entries.size {
    every i in 0..j { entries[i].first <= entries[j].first }
  }
}

pub spec fn is_untangled(entries: [Entry]) -> Bool {
  every j in 0..entries.size {
    every i in 0..j { entries[i].last < entries[j].first }
  }
}

// The moment is within an entry, or between two that are no more than the allowed gap apart.
pub spec fn is_recorded(rules: Rules, entries: [Entry], moment: Moment) -> Bool {
  any before in entries {
    any after in entries {
      before.first <= moment <= after.last and after.first - before.last <= rules.max_gap
    }
  }
}

// Merges entries that share any time, so that where they disagree, the one out of range decides.
// They have to be in order of their first times.
pub fn untangle(entries: [Entry]) -> List<Entry> {
  proved require is_in_order(entries)
  claim is_untangled(result)
  claim every entry in entries {
    any merged in result { merged.covers(entry) }
  }

  // It makes up no time.
  claim every merged in result {
    every moment: Moment {
      if merged.first <= moment <= merged.last {
        any entry in entries { entry.first <= moment <= entry.last }
      }
    }
  }

  var apart = List<Entry>()
  for at, entry in entries {
    invariant every merged in apart { at > 0 and merged.first <= entries[at - 1].first }

    if edit apart.last() is some(last) and entry.first <= last.last {
      last = last.merged(entry)
    } else {
      apart.push(entry)
    }
  }

  apart
}

// The time that untangled entries account for, in order. All other time is unrecorded.
pub fn spans(rules: Rules, entries: [Entry]) -> List<Span> {
  // Time when nothing was recorded is in no span, so it can't be taken for safe.
  claim every span in result {
    every moment: Moment {
      if span.from <= moment <= span.to { is_recorded(rules, entries, moment) }
    }
  }

  // No safe span so much as touches a reading that's out of range.
  claim if is_untangled(entries) {
    every span in result {
      every entry in entries {
        if span.excursion is none and is_out(rules, entry) {
          entry.last < span.from or span.to < entry.first
        }
      }
    }
  }

  var found = List<Span>()
  for at, entry in entries {
    if at > 0 and between(rules, entries[at - 1], entry) is some(span) { found.push(span) }
    found.push(Span { from: entry.first, to: entry.last, excursion: excursion_in(rules, entry) })
  }

  found
}

// Nobody knows just when the fridge crossed a limit, so the whole wait between a reading in range
// and one out of range counts as out of range.
fn between(rules: Rules, before: Entry, after: Entry) -> Span? {
  if after.first - before.last > rules.max_gap { return none }
  excursion = excursion_in(rules, before) else excursion_in(rules, after)
  Span { from: before.last, to: after.first, excursion }
}

fn excursion_in(rules: Rules, entry: Entry) -> Entry? {
  if rules.is_calm(entry) { none } else { entry }
}
