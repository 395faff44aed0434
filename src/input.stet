// Turns the pieces that arrive on standard input into readings.
import ./readings { Entry, Problem }

// Far longer than any reading. It keeps a noisy serial line from filling the memory.
const max_line_bytes = 1024

pub data Refusal { line_number: Int, problem: Problem }
pub data Arrivals { readings: List<Entry> = [], refusals: List<Refusal> = [] }

// `partial` is the line that's still arriving. Once that's too long, the rest of it is dropped.
pub type Input { partial: List<u8> = [], line_number: Int = 1 }

pub fn Input.new() -> Input { Input {} }

pub fn Input.feed(edit self, chunk: [u8]) -> Arrivals {
  var arrivals = Arrivals {}
  for byte in chunk {
    if byte == '\n' {
      @end_line(edit arrivals)
    } else if not @is_too_long() {
      @partial.push(byte)

      // This can't wait for the line's end, since a sensor may never send one.
      if @is_too_long() { arrivals.refusals.push(@refusal(:too_long)) }
    }
  }

  arrivals
}

fn Input.is_too_long(self) -> Bool { @partial.size > max_line_bytes }

// A blank line is skipped, and one that's too long has been refused already.
fn Input.has_line_to_judge(self) -> Bool { not @is_too_long() and not @partial.trim().is_empty() }

fn Input.refusal(self, problem: Problem) -> Refusal {
  Refusal { line_number: @line_number, problem }
}

fn Input.end_line(edit self, edit arrivals: Arrivals) {
  if @has_line_to_judge() {
    arrivals.readings.push(readings.parse(@partial)) catch problem {
      arrivals.refusals.push(@refusal(problem))
    }
  }

  @partial.clear()
  @line_number += 1
}

// A last line with no newline is refused. If the sender died while writing 45.0, it would read
// as 4.
pub fn Input.finish(self) -> Refusal? {
  if @has_line_to_judge() { @refusal(:cut_off) } else { none }
}
