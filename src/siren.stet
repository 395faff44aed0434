// Announces alarms while the logger runs.
import io
import system
import time
import ./disk/folder { Folder }
import ./disk/open_days { OpenDays }
import ./local { format_local }
import ./readings { Entry }
import ./rules { Rules }
import ./space { DayFile }
import ./timeline { untangle }
import ./watch { Alert, Watch, may_pass_through, outline }

pub type Siren {
  folder: read Folder,
  rules: Rules,
  watch: Watch,
  // The days that the watch has any of.
  watched: Set<time.Date> = Set(),
  // It has all of these, which are open.
  whole: Set<time.Date> = Set(),
  // It has an outline of each other day that their spells may reach. This says whether a spell may
  // pass through it.
  outlined: Map<DayFile, Bool> = Map(),
  // If one of those days couldn't be read, the hour of the reading that needed it.
  failed_in: Moment? = none,
  announced: Set<Alert> = Set(),
}

pub fn Siren.new(folder: Folder, rules: Rules) -> Siren {
  Siren { folder, rules, watch: Watch(rules) }
}

pub fn Siren.has_sounded(self) -> Bool { not @announced.is_empty() }

// For when a day has been read again, since it may have been condensed or moved away.
pub fn Siren.forget_day(edit self, date: time.Date) { _ = @whole.swap_remove(date) }

// `open` already has the readings in `saved`.
pub fn Siren.note_saved(edit self, open: OpenDays, saved: [Entry]) {
  if not @rules.has_alarms() or saved.is_empty() { return }
  hour = saved[0].first.round_down(1h)
  if saved.any(reading => not @whole.has(reading.date())) or (@failed_in else hour) != hour {
    @catch_up(open, saved, hour)
  }

  for reading in saved {
    for alert in @watch.add(reading) { @announce(alert) }
  }
}

fn Siren.announce(edit self, alert: Alert) {
  if not @announced.add(alert) { return }
  start = format_local(alert.start, @rules.utc_offset)
  message = "a {alert.kind.name} spell that began at {start} has lasted long enough to spoil the "
    + "medicine."
  Log.line("fridge: ALARM: {system.unquoted_line(message)}")
}

// Brings the watch to the history as it was before these readings were saved.
fn Siren.catch_up(edit self, open: OpenDays, saved: [Entry], hour: Moment) {
  files = Map.of(@folder.days(), file => (file.date, file))
  @whole.retain(date => open.has(date) and files.has(date))
  fresh = Set.of(saved)
  for reading in saved {
    date = reading.date()
    if not @whole.add(date) { continue }
    @watch.set_day(date, untangle(open.entries(date).filter(entry => not fresh.has(entry))))
  }

  // From each whole day, go each way as far as a day that no spell passes through.
  @failed_in = none
  known = replace(edit @outlined, Map())
  dates = Set.of(files.keys()).union(@whole).keys().sorted()
  for sweep in [dates, dates.reversed()] {
    var is_reached = false
    for date in sweep {
      if @whole.has(date) {
        is_reached = true
      } else if is_reached and files.get(date) is some(file) {
        is_reached = @outlined.get(file)
          else known.get(file)
          else (@add_outline(date) catch io.Error(_) {
            @failed_in = hour
            continue
          })

        @outlined[file] = is_reached
      }
    }
  }

  needed = Set.of(@outlined.map((file, _) => file.date)).union(@whole)
  for date in @watched.difference(needed) { @watch.set_day(date, []) }
  @watched = needed
}

// Returns whether a spell may pass through the day.
fn Siren.add_outline(edit self, date: time.Date) -> Bool {
  entries = outline(@rules, untangle(@folder.read(date).entries()))
  @watch.set_day(date, entries)
  may_pass_through(@rules, entries)
}
