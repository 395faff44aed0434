// Saves readings as they arrive.
import io
import system
import time
import ./batches { batches }
import ./budget { Keeper }
import ./disk/appending { Outcome, append }
import ./disk/folder { Folder }
import ./disk/open_days { OpenDays }
import ./input { Input, Refusal }
import ./readings { Entry, format_time }
import ./rules { Rules }
import ./siren { Siren }

pub data Tally {
  saved: Int = 0,
  repeated: Int = 0,
  refused: Int = 0,
  in_condensed_time: Int = 0,
  bad_days: Set<time.Date> = Set(),  // Those whose files kept a reading from being saved.
  has_warned: Bool = false,          // About space.
  has_alarmed: Bool = false,
}

spec fn Tally.total(self) -> Int { @saved + @repeated + @refused + @in_condensed_time }

type Logger {
  folder: read Folder,
  rules: Rules,
  keeper: Keeper,
  siren: Siren,
  open_days: OpenDays = OpenDays(),
  tally: Tally = Tally {},
}

// Logs standard input until it ends. What has been read is on the disk before any more is read, so
// there's nothing to do when the program is stopped.
pub fn run(folder: Folder) -> Tally {
  _lock = folder.lock()
  rules = folder.rules()
  log_input(folder, rules) catch e {
    folder.check_is_same(rules)  // If the folder has gone, that's the cause to give.
    fail e
  }
}

fn log_input(folder: Folder, rules: Rules) -> Tally {
  folder.recover()
  var logger = Logger { folder, rules, keeper: Keeper(folder, rules), siren: Siren(folder, rules) }
  var input = Input()
  logger.keeper.fit()
  while io.read_stdin_chunk() is some(chunk) {
    arrivals = input.feed(chunk)
    for batch in take batches(arrivals.readings) {
      var rest = batch
      while not rest.is_empty() { rest = logger.save(rest) }
    }

    for refusal in arrivals.refusals { logger.refuse(refusal) }
  }

  if input.finish() is some(refusal) { logger.refuse(refusal) }
  Tally {
    ..logger.tally,
    has_warned: logger.keeper.warnings.has_warned,
    has_alarmed: logger.siren.has_sounded(),
  }
}

// Returns the readings that are still to be saved. There are only any if the disk has just filled.
fn Logger.save(edit self, batch: [Entry]) -> List<Entry> {
  // Each of the others is in exactly one of the counts.
  claim if succeeds {
    @tally.total() + result.size == (old @tally).total() + batch.size
  }

  @folder.check_is_same(@rules)
  var written = Map<time.Date, List<Outcome>>()
  @write(batch, edit written) catch e {
    _ = @note(batch, written)  // The days that were saved may have an alarm.
    fail e
  }

  // An alarm comes before condensing, which may take a while, or fail.
  rest = @note(batch, written)
  @open_days.close_idle()
  @keeper.fit()
  rest
}

// It stops after a day that found the disk full, since condensing needs the rest of the spare room.
fn Logger.write(edit self, batch: [Entry], edit written: Map<time.Date, List<Outcome>>) {
  claim @tally == old @tally

  for date, same_day in batch.group_by(reading => reading.date()) {
    appended = append(@folder, edit @open_days, same_day)
    if appended.is_reopened { @siren.forget_day(date) }
    @keeper.note_growth(appended)
    written[date] = take appended.outcomes
    if appended.found_disk_full { return }
  }
}

// Counts and judges the readings in the order that they came. Returns those whose days weren't
// written.
fn Logger.note(edit self, batch: [Entry], written: Map<time.Date, List<Outcome>>) -> List<Entry> {
  claim if succeeds {
    @tally.total() + result.size == (old @tally).total() + batch.size
  }

  var held = List<Entry>(), saved = List<Entry>(), rest = List<Entry>()
  var noted_counts = Map<time.Date, Int>()
  for reading in batch {
    date = reading.date()
    outcomes = written.get(date) else {
      rest.push(reading)
      continue
    }

    edit noted = noted_counts.get_or_insert(date, 0)
    noted += 1
    match outcomes[noted - 1] {
      :refused(reason) => {
        @refuse_for_day(date, reason)
        continue
      }
      :saved => {
        @tally.saved += 1
        saved.push(reading)
      }
      :repeat => @tally.repeated += 1
      :in_condensed_time => @note_condensed(reading)
    }

    held.push(reading)
  }

  // A refused reading mustn't take the margin away from the newest that was saved.
  @keeper.note_arrivals(held)
  @siren.note_saved(@open_days, saved)
  rest
}

// The warning can't wait for the tally, since a run usually ends in a power cut.
fn Logger.note_condensed(edit self, reading: Entry) {
  if @tally.in_condensed_time == 0 {
    message = "the reading at {format_time(reading.first)} is in condensed time, so it wasn't "
      + "saved. Either it was sent again, or the sender's clock is wrong. "
      + "Any more of these are only counted."
    Log.line("fridge: warning: {system.unquoted_line(message)}")
  }

  @tally.in_condensed_time += 1
}

fn Logger.refuse_for_day(edit self, date: time.Date, reason: io.Error) {
  if @tally.bad_days.add(date) {
    Log.line("fridge: warning: can't save readings for {date}: {reason}")
  }

  @tally.refused += 1
}

fn Logger.refuse(edit self, refusal: Refusal) {
  Log.line("fridge: line {refusal.line_number}: {refusal.problem.message}")
  @tally.refused += 1
}
