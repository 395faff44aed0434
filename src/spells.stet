// Finds the stretches of time that the fridge spent beyond one end of its range.
import ./readings { Entry, Temperature }
import ./rules { Rules }

pub type Kind = warm | cold

// Whether any of the entry's readings is beyond this end of the range.
pub fn Kind.is_beyond(self, rules: Rules, entry: Entry) -> Bool {
  match self {
    :warm => entry.max > rules.high
    :cold => entry.min < rules.low
  }
}

// How long a spell of this kind has to last to be an alarm. It's none if that alarm is off.
pub fn Kind.setting(self, rules: Rules) -> Duration? {
  match self {
    :warm => rules.warm_alarm
    :cold => rules.cold_alarm
  }
}

pub fn Kind.is_alarm(self, rules: Rules, length: Duration) -> Bool {
  @setting(rules) is some(least) and length >= least
}

pub data Spell {
  from: Moment,
  to: Moment,
  min: Temperature,  // These are of its entries that are beyond the range.
  max: Temperature,
  unrecorded: Duration = 0s,
} where from <= to

// The spells of one kind, in order.
pub type Spells {
  rules: Rules,
  pub readonly kind: Kind,
  pub readonly found: List<Spell> = [],
  previous: Entry? = none,
}

pub fn Spells.new(rules: Rules, kind: Kind) -> Spells { Spells { rules, kind } }

// The entries have to be untangled, and later than any that were added before.
pub fn Spells.add(edit self, entries: [Entry]) {
  for entry in entries { @add_entry(entry) }
}

fn Spells.add_entry(edit self, entry: Entry) {
  is_beyond = @kind.is_beyond(@rules, entry)
  var from = entry.first
  if @previous is some(previous) {
    if entry.first <= previous.last { panic("entries have to be added in order") }
    wait = entry.first - previous.last
    is_recorded = wait <= @rules.max_gap
    if is_recorded { from = previous.last }

    // An outage only belongs to a spell that's still there after it.
    if @kind.is_beyond(@rules, previous) and (is_recorded or is_beyond) {
      edit spell = @found.last() else panic("the previous entry is in a spell")
      spell.to = entry.first
      if not is_recorded { spell.unrecorded += wait }
    }
  }

  @previous = entry
  if not is_beyond { return }
  if edit @found.last() is some(spell) and spell.to >= from {
    (spell.to, spell.min, spell.max) =
      (entry.last, min(spell.min, entry.min), max(spell.max, entry.max))
  } else {
    @found.push(Spell { from, to: entry.last, min: entry.min, max: entry.max })
  }
}

// Whether a later reading has ended the spell.
pub fn Spells.is_over(self, spell: Spell) -> Bool {
  @previous is not some(last) or spell.to < last.last or not @kind.is_beyond(@rules, last)
}
