// Saves readings as they arrive.
import io
import ./budget { Keeper }
import ./folder { Folder, OpenDay }
import ./input { Input, Refusal }
import ./readings { Entry }

pub data Tally { saved: Int = 0, repeated: Int = 0, refused: Int = 0, has_warned: Bool = false }

// This many readings fit in a block, so a backlog can't run far past the budget before it's
// condensed.
const max_batch = 100

type Logger { folder: Folder, keeper: Keeper, open_day: OpenDay? = none, tally: Tally = Tally {} }

// Logs standard input until it ends. What has been read is on the disk before any more is read, so
// there's nothing to do when the program is stopped.
pub fn run(folder: Folder) -> Tally {
  _lock = folder.lock()
  rules = folder.rules()
  folder.recover()
  var logger = Logger { folder, keeper: Keeper(folder, rules) }, input = Input()
  logger.keeper.fit()
  while io.read_stdin_chunk() is some(chunk) {
    arrivals = input.feed(chunk)
    for same_day in arrivals.readings.chunks_by(reading => reading.date()) {
      for batch in same_day.chunks(max_batch) { logger.save(batch) }
    }

    for refusal in arrivals.refusals { logger.refuse(refusal) }
  }

  if input.finish() is some(refusal) { logger.refuse(refusal) }
  Tally { ..logger.tally, has_warned: logger.keeper.has_warned }
}

fn Logger.save(edit self, batch: [Entry]) {
  appended = @keeper.with_room(() => @folder.append(edit @open_day, batch))
  @tally.saved += appended.count
  @tally.repeated += batch.size - appended.count
  @keeper.note_arrivals(batch, appended.growth)
  @keeper.fit()
}

fn Logger.refuse(edit self, refusal: Refusal) {
  Log.line("fridge: line {refusal.line_number}: {refusal.problem.message}")
  @tally.refused += 1
}
