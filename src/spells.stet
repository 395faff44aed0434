// Finds the stretches of time that the fridge spent beyond one end of its range.
import ./readings { Entry, Temperature }
import ./rules { Rules }
import ./timeline { is_untangled }

pub type Kind = warm | cold

// Whether any of the entry's readings is beyond this end of the range.
pub fn Kind.is_beyond(self, rules: Rules, entry: Entry) -> Bool {
  match self {
    :warm => entry.max > rules.high
    :cold => entry.min < rules.low
  }
}

// How long a spell of this kind has to last to be an alarm. It's none if that alarm is off.
pub fn Kind.setting(self, rules: Rules) -> Duration? {
  match self {
    :warm => rules.warm_alarm
    :cold => rules.cold_alarm
  }
}

pub fn Kind.is_alarm(self, rules: Rules, length: Duration) -> Bool {
  @setting(rules) is some(least) and length >= least
}

pub data Spell {
  from: Moment,
  to: Moment,
  min: Temperature,  // These are of its entries that are beyond the range.
  max: Temperature,
  unrecorded: Duration = 0s,
} where from <= to

// For claims, which shouldn't rely on `is_beyond`.
pub spec fn is_out_as(rules: Rules, kind: Kind, entry: Entry) -> Bool {
  (kind is :warm and rules.high < entry.max) or (kind is :cold and rules.low > entry.min)
}

// The entries from `first` to `last` are all beyond the range, whatever the waits between them.
pub spec fn is_run(rules: Rules, kind: Kind, entries: [Entry], first: Int, last: Int) -> Bool {
  0 <= first <= last < entries.size
    and every at in first..=last { is_out_as(rules, kind, entries[at]) }
}

// Where an entry's time starts, with the wait before it unless that's too long.
pub spec fn start_of(rules: Rules, entries: [Entry], at: Int) -> Moment {
  require 0 <= at < entries.size

  if at > 0 and entries[at].first - entries[at - 1].last <= rules.max_gap {
    entries[at - 1].last
  } else {
    entries[at].first
  }
}

pub spec fn end_of(rules: Rules, entries: [Entry], at: Int) -> Moment {
  require 0 <= at < entries.size

  if at + 1 < entries.size and entries[at + 1].first - entries[at].last <= rules.max_gap {
    entries[at + 1].first
  } else {
    entries[at].last
  }
}

// The moment is in an entry that's beyond the range, in one of its waits, or between two such.
spec fn is_exposed(rules: Rules, kind: Kind, entries: [Entry], moment: Moment) -> Bool {
  any at in 0..entries.size {
    is_out_as(rules, kind, entries[at])
      and (start_of(rules, entries, at) <= moment <= end_of(rules, entries, at)
        or (at > 0
          and is_out_as(rules, kind, entries[at - 1])
          and entries[at - 1].last <= moment <= entries[at].first))
  }
}

// The spells of one kind, in order. `seen` is all the entries so far, and `previous` is the last.
pub type Spells {
  pub readonly rules: Rules,
  pub readonly kind: Kind,
  pub readonly found: List<Spell> = [],
  previous: Entry? = none,
  pub readonly seen: ProofOnly<List<Entry>> = proof_only([]),
}
  // No run is missed, cut in two or shortened.
  claim every last in 0..@seen.size {
    every first in 0..=last {
      if is_run(@rules, @kind, @seen, first, last) {
        any spell in @found {
          spell.from <= start_of(@rules, @seen, first) and end_of(@rules, @seen, last) <= spell.to
        }
      }
    }
  }

  // No spell has any other time.
  claim every spell in @found {
    every moment: Moment {
      if spell.from <= moment <= spell.to { is_exposed(@rules, @kind, @seen, moment) }
    }
  }

  // Spells that touch are one.
  claim every j in 0..@found.size {
    every i in 0..j { @found[i].to < @found[j].from }
  }

  claim is_untangled(@seen) and @previous == @seen.last()
  claim every spell in @found { @previous is some(last) and spell.to <= last.last }

pub fn Spells.new(rules: Rules, kind: Kind) -> Spells {
  claim result.rules == rules and result.kind == kind and result.seen.is_empty()

  Spells { rules, kind }
}

// The entries have to be untangled, and later than any that were added before.
pub fn Spells.add(edit self, entries: [Entry]) {
  claim @rules == old @rules and @kind == old @kind and @seen == old @seen + entries

  for entry in entries { @add_entry(entry) }
}

fn Spells.add_entry(edit self, entry: Entry) {
  claim @rules == old @rules and @kind == old @kind and @seen == old @seen + [entry]

  is_beyond = @kind.is_beyond(@rules, entry)
  var from = entry.first
  if @previous is some(previous) {
    if entry.first <= previous.last { panic("entries have to be added in order") }
    wait = entry.first - previous.last
    is_recorded = wait <= @rules.max_gap
    if is_recorded { from = previous.last }

    // An outage only belongs to a spell that's still there after it.
    if @kind.is_beyond(@rules, previous) and (is_recorded or is_beyond) {
      edit spell = @found.last() else panic("the previous entry is in a spell")
      spell.to = entry.first
      if not is_recorded { spell.unrecorded += wait }
    }
  }

  @previous = entry
  @seen = proof_only(@seen + [entry])
  if not is_beyond { return }
  if edit @found.last() is some(spell) and spell.to >= from {
    (spell.to, spell.min, spell.max) =
      (entry.last, min(spell.min, entry.min), max(spell.max, entry.max))
  } else {
    @found.push(Spell { from, to: entry.last, min: entry.min, max: entry.max })
  }
}

// Whether a later reading has ended the spell.
pub fn Spells.is_over(self, spell: Spell) -> Bool {
  @previous is not some(last) or spell.to < last.last or not @kind.is_beyond(@rules, last)
}
