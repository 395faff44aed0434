// Turns the pieces that arrive on standard input into readings.
import ./readings { Entry, Problem }

// Far longer than any reading. It keeps a noisy serial line from filling the memory.
const max_line_bytes = 1024

pub data Refusal { line_number: Int, problem: Problem }
pub data Arrivals { readings: List<Entry> = [], refusals: List<Refusal> = [] }

// `partial` is the line that's still arriving. Once that's too long, the rest of it is dropped.
pub type Input { partial: List<u8> = [], line_number: Int = 1 }

pub fn Input.new() -> Input { Input {} }

pub fn Input.feed(edit self, chunk: [u8]) -> Arrivals {
  var arrivals = Arrivals {}
  for byte in chunk {
    if byte == '\n' {
      @end_line(edit arrivals)
    } else if @partial.size <= max_line_bytes {
      @partial.push(byte)
    }
  }

  arrivals
}

fn Input.end_line(edit self, edit arrivals: Arrivals) {
  {
    if @partial.size > max_line_bytes { fail Problem.too_long }
    if not @partial.trim().is_empty() { arrivals.readings.push(readings.parse(@partial)) }
  } catch problem {
    arrivals.refusals.push(Refusal { line_number: @line_number, problem })
  }

  @partial.clear()
  @line_number += 1
}

// A last line with no newline is refused. If the sender died while writing 45.0, it would read
// as 4.
pub fn Input.finish(self) -> Refusal? {
  if @partial.trim().is_empty() { return none }
  Refusal { line_number: @line_number, problem: :cut_off }
}
