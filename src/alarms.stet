// Lists the spells that lasted long enough to spoil the medicine.
import time
import ./day { Day }
import ./local { UtcOffset, format_local }
import ./readings { Entry, format_degrees }
import ./report { Period, describe_time }
import ./rules { Rules }
import ./spells { Kind, Spell, Spells, end_of, is_out_as, is_run, start_of }
import ./timeline

pub data Alarm { kind: Kind, spell: Spell, is_over: Bool }

// A spell is judged whole, however far it reaches, so this needs every day and not just a period's.
pub type History {
  rules: Rules,
  warm: Spells,
  cold: Spells,
  lists_readings: Bool,
  readings: List<Entry> = [],  // Those out of range, in order, if they're to be listed.
}
  claim @warm.rules == @rules and @warm.kind is :warm
  claim @cold.rules == @rules and @cold.kind is :cold and @cold.seen == @warm.seen

pub fn History.new(rules: Rules, lists_readings: Bool) -> History {
  claim result.rules == rules and result.warm.seen.is_empty()

  History { rules, warm: Spells(rules, :warm), cold: Spells(rules, :cold), lists_readings }
}

// Days have to be added oldest first.
pub fn History.add(edit self, day: Day) {
  claim @rules == old @rules and @warm.seen == old @warm.seen + timeline.untangle(day.entries())

  entries = day.entries()
  apart = timeline.untangle(entries)
  @warm.add(apart)
  @cold.add(apart)
  if @lists_readings {
    @readings += entries
      .filter(entry => entry.is_raw() and not @rules.is_calm(entry))
      .sorted_by(reading => (reading.first, reading.min))
  }
}

// In order of their starts. The sort is stable, so warm comes first in a tie.
pub fn History.alarms(self, period: Period) -> List<Alarm> {
  // A run that's long enough and bears on the period is within one alarm, whatever its outages.
  claim every kind: Kind {
    every last in 0..@warm.seen.size {
      every first in 0..=last {
        if is_run(@rules, kind, @warm.seen, first, last) {
          from = start_of(@rules, @warm.seen, first)
          to = end_of(@rules, @warm.seen, last)
          if is_due(@rules, period, kind, from, to, last + 1 < @warm.seen.size) {
            any alarm in result {
              alarm.kind == kind and alarm.spell.from <= from and to <= alarm.spell.to
            }
          }
        }
      }
    }
  }

  // Nothing is listed but whole spells that are due.
  claim every alarm in result {
    (if alarm.kind is :warm { @warm.found } else { @cold.found }).has(alarm.spell)
      and is_due(@rules, period, alarm.kind, alarm.spell.from, alarm.spell.to, alarm.is_over)
  }

  // An alarm is "not over" just if it has the newest entry, and that's beyond the range.
  claim every alarm in result {
    @warm.seen.last() is some(newest)
      and alarm.is_over
        == not (is_out_as(@rules, alarm.kind, newest) and newest.last <= alarm.spell.to)
  }

  claim every at in 1..result.size { result[at - 1].spell.from <= result[at].spell.from }

  all = alarms_among(@rules, @warm) + alarms_among(@rules, @cold)
  all.filter(alarm => alarm.bears_on(period)).sorted_by(alarm => alarm.spell.from)
}

// A stretch of time is as long as its kind's setting, and has to be listed for the period.
spec fn is_due(
  rules: Rules,
  period: Period,
  kind: Kind,
  from: Moment,
  to: Moment,
  is_over: Bool,
) -> Bool {
  (if kind is :warm { rules.warm_alarm } else { rules.cold_alarm }) is some(least)
    and to - from >= least
    and (if period.to is some(date) { period.since_midnight(date, from) < 24h.micros() })
    and (if period.from is some(date) and is_over { period.since_midnight(date, to) >= 0 })
}

fn alarms_among(rules: Rules, spells: Spells) -> List<Alarm> {
  claim every spell in spells.found {
    if spells.kind.is_alarm(rules, spell.to - spell.from) {
      any alarm in result {
        alarm.kind == spells.kind
          and alarm.spell == spell
          and alarm.is_over == spells.is_over(spell)
      }
    }
  }

  spells.found
    .filter(spell => spells.kind.is_alarm(rules, spell.to - spell.from))
    .map(spell => Alarm { kind: spells.kind, spell, is_over: spells.is_over(spell) })
}

fn Alarm.bears_on(self, period: Period) -> Bool {
  (period.end() is not some(end) or @spell.from < end)
    and (period.start() is not some(start) or @spell.to >= start or not @is_over)
}

pub fn Alarm.reaches(self, date: time.Date) -> Bool {
  time.date(@spell.from) <= date <= time.date(@spell.to)
}

// The settings, and then the alarms.
pub fn History.describe(self, alarms: [Alarm]) -> Text {
  var text = """
    Warm alarm:    {describe_setting(@rules.warm_alarm, "above {format_degrees(@rules.high)}")}
    Cold alarm:    {describe_setting(@rules.cold_alarm, "below {format_degrees(@rules.low)}")}
    Alarms:        {alarms.size}

    """

  for alarm in alarms {
    text += "  {alarm.describe(@rules.utc_offset)}\n"
    for reading in @readings_during(alarm.spell) {
      if alarm.kind.is_beyond(@rules, reading) {
        taken = format_local(reading.first, @rules.utc_offset)
        text += "    {taken} {format_degrees(reading.min)}\n"
      }
    }
  }

  text
}

fn History.readings_during(self, spell: Spell) -> [Entry] {
  start = @readings.partition_point(reading => reading.first < spell.from)
  end = @readings.partition_point(reading => reading.first <= spell.to)
  @readings[start..end]
}

fn describe_setting(setting: Duration?, limit: Str) -> Text {
  "{time.format_duration(setting else return "off")} {limit}"
}

fn Alarm.describe(self, offset: UtcOffset) -> Text {
  var text = describe_time(@spell.from, @spell.to, offset)
  text += match @kind {
    :warm => ", up to {format_degrees(@spell.max)}"
    :cold => ", down to {format_degrees(@spell.min)}"
  }

  if @spell.unrecorded > 0s {
    text += ", {time.format_duration(@spell.unrecorded)} unrecorded"
  }

  if not @is_over { text += ", not over" }
  text
}
