// Announces alarms while the logger runs.
import io
import system
import time
import ./folder { Folder, OpenDay }
import ./local { format_local }
import ./readings { Entry }
import ./rules { Rules }
import ./space { DayFile }
import ./timeline { untangle }
import ./watch { Alert, Watch, may_pass_through, outline }

pub type Siren {
  folder: read Folder,
  rules: Rules,
  // It has all of the open day, and an outline of each other day that its spells may reach.
  watch: Watch? = none,
  // Those outlines, so that a long spell's days aren't all read again at each midnight.
  outlines: Map<DayFile, List<Entry>> = Map(),
  // If one of those days couldn't be read, the hour of the reading that needed it.
  failed_in: Moment? = none,
  announced: Set<Alert> = Set(),
}

pub fn Siren.new(folder: Folder, rules: Rules) -> Siren { Siren { folder, rules } }

pub fn Siren.has_sounded(self) -> Bool { not @announced.is_empty() }

// For when another day is opened, or the same one has been condensed.
pub fn Siren.forget_day(edit self) { @watch = none }

// `day` already has the readings in `saved`.
pub fn Siren.note_saved(edit self, day: OpenDay, saved: [Entry]) {
  require saved.size > 0

  if not @rules.has_alarms() { return }
  hour = saved[0].first.round_down(1h)
  var watch = match @watch.take() {
    some(current) if @failed_in is none or @failed_in == hour => current
    else => @watch_before(day, saved)
  }

  for reading in saved {
    for alert in watch.add(reading) { @announce(alert) }
  }

  @watch = watch
}

fn Siren.announce(edit self, alert: Alert) {
  if not @announced.add(alert) { return }
  start = format_local(alert.start, @rules.utc_offset)
  message = "a {alert.kind.name} spell that began at {start} has lasted long enough to spoil the "
    + "medicine."
  Log.line("fridge: ALARM: {system.unquoted_line(message)}")
}

// A watch on the history as it was before these readings were saved.
fn Siren.watch_before(edit self, day: OpenDay, saved: [Entry]) -> Watch {
  files = @folder.days()
  date = saved[0].date()
  var known = replace(edit @outlines, Map())
  @failed_in = none
  hour = saved[0].first.round_down(1h)
  earlier = @reach(files.filter(file => file.date < date).reversed(), edit known, hour)
  later = @reach(files.filter(file => file.date > date), edit known, hour)
  fresh = Set.of(saved)
  own = untangle(day.entries().filter(entry => not fresh.has(entry)))
  Watch(@rules, earlier.reversed().join([]) + own + later.join([]))
}

// The outlines of these days, which come nearest first, as far as one that no spell passes through.
fn Siren.reach(
  edit self,
  files: [DayFile],
  edit known: Map<DayFile, List<Entry>>,
  hour: Moment,
) -> List<List<Entry>> {
  var found = List<List<Entry>>()
  for file in files {
    entries = known.swap_remove(file) else (@read_outline(file.date) catch io.Error(_) {
      @failed_in = hour
      continue
    })

    @outlines[file] = entries
    found.push(entries)
    if not may_pass_through(@rules, entries) { break }
  }

  found
}

fn Siren.read_outline(self, date: time.Date) -> List<Entry> {
  outline(@rules, untangle(@folder.read(date).entries()))
}
