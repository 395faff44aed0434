// Decides which time was recorded, and which of that was in range.
part proofs/timeline

import ./readings { Entry }
import ./rules { Rules, is_out }

// Recorded time. `excursion` summarizes the readings that put it out of range, if there are any.
pub data Span { from: Moment, to: Moment, excursion: Entry? } where from <= to

pub fn Span.is_safe(self) -> Bool { @excursion is none }

pub spec fn is_in_order(entries: [Entry]) -> Bool {
  every j in 0..entries.size {
    every i in 0..j { entries[i].first <= entries[j].first }
  }
}

pub spec fn is_untangled(entries: [Entry]) -> Bool {
  every j in 0..entries.size {
    every i in 0..j { entries[i].last < entries[j].first }
  }
}

// The moment is within an entry, or between two that are no more than the allowed gap apart.
pub spec fn is_recorded(rules: Rules, entries: [Entry], moment: Moment) -> Bool {
  any before in entries {
    any after in entries {
      before.first <= moment <= after.last and after.first - before.last <= rules.max_gap
    }
  }
}

// The moment is recorded in that way, and nothing from the one entry to the other is out of range.
pub spec fn is_safe_at(rules: Rules, entries: [Entry], moment: Moment) -> Bool {
  opaque
  any before in entries {
    any after in entries { shows_safe(rules, entries, before, after, moment) }
  }
}

spec fn shows_safe(
  rules: Rules,
  entries: [Entry],
  before: Entry,
  after: Entry,
  moment: Moment,
) -> Bool {
  before.first <= moment <= after.last
    and after.first - before.last <= rules.max_gap
    and every other in entries {
      if is_out(rules, other) { other.last < before.first or after.last < other.first }
    }
}

pub spec fn is_safe_throughout(rules: Rules, entries: [Entry], span: Span) -> Bool {
  every moment: Moment {
    if span.from <= moment <= span.to { is_safe_at(rules, entries, moment) }
  }
}

// Each moment of `merged` is in one of the entries that went into it.
pub spec fn is_made_of(merged: Entry, entries: [Entry]) -> Bool {
  every moment: Moment {
    if merged.first <= moment <= merged.last {
      any entry in entries { entry.first <= moment <= entry.last and merged.covers(entry) }
    }
  }
}

// Joins days together. `seen` is all of their entries, and `previous` is the last, once untangled.
pub type Timeline {
  previous: Entry? = none,
  pub readonly seen: ProofOnly<List<Entry>> = proof_only([]),
}
  claim if @previous is some(last) {
    is_made_of(last, @seen)
      and every entry in @seen { last.covers(entry) or entry.last < last.first }
  } else {
    @seen.is_empty()
  }

pub fn Timeline.new() -> Timeline {
  claim result.seen.is_empty()

  Timeline {}
}

// Returns the spans that the next day adds, including the one that leads into it.
pub fn Timeline.add(edit self, rules: Rules, entries: [Entry]) -> List<Span> {
  proved require is_in_order(entries)
  claim @seen == old @seen + entries
  claim every span in result {
    if span.excursion is none { is_safe_throughout(rules, @seen, span) }
  }

  // A later day can't put earlier time out of range.
  claim every moment: Moment {
    if is_safe_at(rules, old @seen, moment) { is_safe_at(rules, @seen, moment) }
  }

  if @previous is some(previous) and entries.first() is some(next) and next.first <= previous.last {
    panic("days have to be added oldest first")
  }

  spec earlier = @seen
  var apart = untangle(entries)
  spec groups = apart
  if @previous is some(previous) { apart.insert(0, previous) }
  var found = spans(rules, apart)
  proof joins(@previous, earlier, entries, groups, apart)
  prove every span in found {
    if span.excursion is none { is_safe_throughout(rules, earlier + entries, span) }
  } by {
    span_is_grounded(rules, apart, earlier + entries, span)
  }

  prove every moment: Moment {
    if is_safe_at(rules, earlier, moment) { is_safe_at(rules, earlier + entries, moment) }
  }

  // The previous entry's own span was added with its day.
  if @previous is not none { _ = found.remove(0) }
  @previous = apart.last()
  @seen = proof_only(@seen + entries)
  found
}

// Merges entries that share any time, so that where they disagree, the one out of range decides.
// They have to be in order of their first times.
pub fn untangle(entries: [Entry]) -> List<Entry> {
  proved require is_in_order(entries)
  claim is_untangled(result)
  claim every entry in entries {
    any merged in result { merged.covers(entry) }
  }

  // It makes up no time.
  claim every merged in result { is_made_of(merged, entries) }

  var apart = List<Entry>()
  for at, entry in entries {
    invariant every merged in apart { at > 0 and merged.first <= entries[at - 1].first }

    if edit apart.last() is some(last) and entry.first <= last.last {
      last = last.merged(entry)
    } else {
      apart.push(entry)
    }
  }

  apart
}

// The time that untangled entries account for, in order. All other time is unrecorded.
pub fn spans(rules: Rules, entries: [Entry]) -> List<Span> {
  // Time when nothing was recorded is in no span, so it can't be taken for safe.
  claim every span in result {
    every moment: Moment {
      if span.from <= moment <= span.to { is_recorded(rules, entries, moment) }
    }
  }

  // No safe span so much as touches a reading that's out of range.
  claim if is_untangled(entries) {
    every span in result {
      every entry in entries {
        if span.excursion is none and is_out(rules, entry) {
          entry.last < span.from or span.to < entry.first
        }
      }
    }
  }

  claim if is_untangled(entries) {
    every span in result {
      if span.excursion is none { is_safe_throughout(rules, entries, span) }
    }
  }

  var found = List<Span>()
  for at, entry in entries {
    if at > 0 and between(rules, entries[at - 1], entry) is some(span) { found.push(span) }
    found.push(Span { from: entry.first, to: entry.last, excursion: excursion_in(rules, entry) })
  }

  found
}

// Nobody knows just when the fridge crossed a limit, so the whole wait between a reading in range
// and one out of range counts as out of range.
fn between(rules: Rules, before: Entry, after: Entry) -> Span? {
  if after.first - before.last > rules.max_gap { return none }
  excursion = excursion_in(rules, before) else excursion_in(rules, after)
  Span { from: before.last, to: after.first, excursion }
}

fn excursion_in(rules: Rules, entry: Entry) -> Entry? {
  if rules.is_calm(entry) { none } else { entry }
}
