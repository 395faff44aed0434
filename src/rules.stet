// What the clinic has chosen for one fridge.
import json { Json }
import time
import ./local { UtcOffset }
import ./readings { Entry, Temperature }

// These are at most a day, so that a day's readings only bear on the days next to it.
pub type MaxGap = time.Seconds where 0s < it <= 24h
pub type Margin = time.Seconds where 0s <= it <= 24h

pub type Budget = Int where it >= 48 * 1024

// How long a spell has to last to be an alarm.
pub type AlarmTime = time.Seconds where 0s <= it <= 24h

pub data Rules {
  low: Temperature,
  high: Temperature,
  max_gap: MaxGap,                // A longer silence between readings is unrecorded time.
  margin: Margin,                 // Readings this close to an excursion stay raw.
  budget: Budget,                 // In bytes.
  warm_alarm: AlarmTime? = none,  // None is off.
  cold_alarm: AlarmTime? = none,
  utc_offset: UtcOffset = 0,
} where low <= high

pub Rules is Json {
  is_saved = true
  omits_defaults = true
  max_gap as "max_gap_seconds"
  margin as "margin_seconds"
  budget as "budget_bytes"
  warm_alarm as "warm_alarm_seconds"
  cold_alarm as "cold_alarm_seconds"
  utc_offset as "utc_offset_minutes"
}

// Whether all of an entry's readings are in range. The range includes its ends.
pub fn Rules.is_calm(self, entry: Entry) -> Bool { @low <= entry.min and entry.max <= @high }

pub fn Rules.has_alarms(self) -> Bool { @warm_alarm is not none or @cold_alarm is not none }

// Whether a history that was condensed under these rules means the same under `other`.
pub fn Rules.judges_like(self, other: Rules) -> Bool {
  @low == other.low and @high == other.high and @max_gap == other.max_gap
}

// For claims, which shouldn't rely on `is_calm`: some reading of the entry is out of range.
pub spec fn is_out(rules: Rules, entry: Entry) -> Bool {
  entry.min < rules.low or entry.max > rules.high
}
