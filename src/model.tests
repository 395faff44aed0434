// A slow, plain version of spells, which goes by the rules' words and shares no code with them.
import ./readings { Entry, Temperature }

pub data ModelSpell {
  from: Moment,
  to: Moment,
  extreme: Temperature,
  unrecorded: Duration,
  is_over: Bool,
  readings: List<Entry>,
}

// What's known of one moment, or of all of a summary's time.
data Slot { from: Moment, to: Moment, beyond: List<Entry> }

fn slots_of(all: [Entry], is_warm: Bool) -> List<Slot> {
  times = all.map(one => (one.first, one.last))
  widest =
    times.filter(it => not times.any(other => other != it and other.0 <= it.0 and it.1 <= other.1))
  Set.of(widest).keys().sorted().map(((from, to)) => Slot {
    from,
    to,
    beyond: Set.of(all)
      .keys()
      .filter(one => from <= one.first <= to and if is_warm { one.max > 8 } else { one.min < 2 })
      .sorted_by(one => (one.first, one.min)),
  })
}

// For a range of 2 to 8. The entries may be in any order, but no two summaries may overlap.
pub fn model_spells(all: [Entry], is_warm: Bool, max_gap: Duration = 2m) -> List<ModelSpell> {
  slots = slots_of(all, is_warm)
  var spells = List<ModelSpell>()
  for run in slots.chunks_by(slot => slot.beyond.is_empty()) {
    if run[0].beyond.is_empty() { continue }
    var from = run[0].from, to = run[run.size - 1].to
    before = slots.last_where(slot => slot.to < from)
    after = slots.first_where(slot => slot.from > to)
    if before is some(slot) and from - slot.to <= max_gap { from = slot.to }
    if after is some(slot) and slot.from - to <= max_gap { to = slot.from }

    var readings = run.flat_map(slot => copy slot.beyond), unrecorded = 0s
    for at in 1..run.size {
      wait = run[at].from - run[at - 1].to
      if wait > max_gap { unrecorded += wait }
    }

    if spells.last()?.to == from and spells.pop() is some(touching) {
      from = touching.from
      readings = touching.readings + readings
      unrecorded += touching.unrecorded
    }

    values = readings.map(one => one.min).sorted()
    extreme = values[if is_warm { values.size - 1 } else { 0 }]
    spells.push(ModelSpell { from, to, extreme, unrecorded, is_over: after is not none, readings })
  }

  spells
}

// The starts of the alarms that one more reading makes or lengthens.
pub fn model_gains(all: [Entry], reading: Entry, is_warm: Bool, least: Duration) -> List<Moment> {
  before = model_spells(all, is_warm)
  model_spells(all + [reading], is_warm)
    .filter(spell => spell.to - spell.from >= least)
    .filter(spell => not before.any(was => was.from <= spell.from and spell.to <= was.to))
    .map(spell => spell.from)
}
