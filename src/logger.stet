// Saves readings as they arrive.
import io
import ./folder { Folder, OpenDay }
import ./input { Input, Refusal }
import ./readings { Entry }

pub data Tally { saved: Int = 0, repeated: Int = 0, refused: Int = 0 }

type Logger { folder: Folder, open_day: OpenDay? = none, tally: Tally = Tally {} }

// Logs standard input until it ends. What has been read is on the disk before any more is read, so
// there's nothing to do when the program is stopped.
pub fn run(folder: Folder) -> Tally {
  _ = folder.rules()
  _lock = folder.lock()
  var logger = Logger { folder }, input = Input()
  while io.read_stdin_chunk() is some(chunk) {
    arrivals = input.feed(chunk)
    for batch in arrivals.readings.chunks_by(reading => reading.date()) { logger.save(batch) }
    for refusal in arrivals.refusals { logger.refuse(refusal) }
  }

  if input.finish() is some(refusal) { logger.refuse(refusal) }
  logger.tally
}

fn Logger.save(edit self, batch: [Entry]) {
  saved = @folder.append(edit @open_day, batch)
  @tally.saved += saved
  @tally.repeated += batch.size - saved
}

fn Logger.refuse(edit self, refusal: Refusal) {
  Log.line("fridge: line {refusal.line_number}: {refusal.problem.message}")
  @tally.refused += 1
}
