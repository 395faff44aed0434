// Saves readings as they arrive.
import io
import system
import time
import ./budget { Keeper }
import ./folder { Folder, OpenDays }
import ./input { Input, Refusal }
import ./readings { Entry, format_time }
import ./rules { Rules }
import ./siren { Siren }
import ./space { least_spare }

pub data Tally {
  saved: Int = 0,
  repeated: Int = 0,
  refused: Int = 0,
  in_condensed_time: Int = 0,
  bad_days: Set<time.Date> = Set(),  // Those whose files kept a reading from being saved.
  has_warned: Bool = false,          // About space.
  has_alarmed: Bool = false,
}

spec fn Tally.total(self) -> Int { @saved + @repeated + @refused + @in_condensed_time }

// This many readings fit in a block, so a backlog can't run far past the budget before it's
// condensed.
const max_batch = 100

type Logger {
  folder: read Folder,
  rules: Rules,
  keeper: Keeper,
  siren: Siren,
  open_days: OpenDays = OpenDays(),
  tally: Tally = Tally {},
}

// Logs standard input until it ends. What has been read is on the disk before any more is read, so
// there's nothing to do when the program is stopped.
pub fn run(folder: Folder) -> Tally {
  _lock = folder.lock()
  rules = folder.rules()
  log_input(folder, rules) catch e {
    folder.check_is_same(rules)  // If the folder has gone, that's the cause to give.
    fail e
  }
}

fn log_input(folder: Folder, rules: Rules) -> Tally {
  folder.recover()
  var logger = Logger { folder, rules, keeper: Keeper(folder, rules), siren: Siren(folder, rules) }
  var input = Input()
  logger.keeper.fit()
  while io.read_stdin_chunk() is some(chunk) {
    arrivals = input.feed(chunk)
    for same_day in arrivals.readings.chunks_by(reading => reading.date()) {
      for batch in same_day.chunks(max_batch) { logger.save(batch) }
    }

    for refusal in arrivals.refusals { logger.refuse(refusal) }
  }

  if input.finish() is some(refusal) { logger.refuse(refusal) }
  Tally {
    ..logger.tally,
    has_warned: logger.keeper.has_warned,
    has_alarmed: logger.siren.has_sounded(),
  }
}

fn Logger.save(edit self, batch: [Entry]) {
  // Each reading is in exactly one of the counts.
  claim if succeeds { @tally.total() == (old @tally).total() + batch.size }

  @folder.check_is_same(@rules)
  appended = @keeper.with_room(least_spare, () => @folder.append(edit @open_days, batch))
  var held = List<Entry>(), saved = List<Entry>()
  for at, reading in batch {
    match appended.statuses[at] {
      :new if appended.obstacle is some(obstacle) => {
        @refuse_for_day(reading.date(), obstacle)
        continue
      }
      :new => {
        @tally.saved += 1
        saved.push(reading)
      }
      :repeat => @tally.repeated += 1
      :in_condensed_time => @note_condensed(reading)
    }

    held.push(reading)
  }

  // An alarm comes before condensing, which may take a while, or fail.
  if appended.is_reopened { @siren.forget_day(batch[0].date()) }
  @siren.note_saved(@open_days, saved)

  // A refused reading mustn't take the margin away from the newest that was saved.
  @keeper.note_arrivals(held, appended)
  @open_days.close_idle()
  @keeper.fit()
}

// The warning can't wait for the tally, since a run usually ends in a power cut.
fn Logger.note_condensed(edit self, reading: Entry) {
  if @tally.in_condensed_time == 0 {
    message = "the reading at {format_time(reading.first)} is in condensed time, so it wasn't "
      + "saved. Either it was sent again, or the sender's clock is wrong. "
      + "Any more of these are only counted."
    Log.line("fridge: warning: {system.unquoted_line(message)}")
  }

  @tally.in_condensed_time += 1
}

fn Logger.refuse_for_day(edit self, date: time.Date, obstacle: io.Error) {
  if @tally.bad_days.add(date) {
    Log.line("fridge: warning: can't save readings for {date}: {obstacle}")
  }

  @tally.refused += 1
}

fn Logger.refuse(edit self, refusal: Refusal) {
  Log.line("fridge: line {refusal.line_number}: {refusal.problem.message}")
  @tally.refused += 1
}
