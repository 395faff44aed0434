// The file `spare`. Condensing has to write a day's copy before it can free anything, so this file
// holds room for that, and gives it up when the disk is full.
import io
import ../space { on_disk }
import ./folder { Folder }

const name = "spare"

// The budget sets this much aside for it. Any more counts against the budget.
pub const least_spare = 16 * 1024

// The whole spare file has room for a copy of the largest day that may yet be condensed.
pub fn whole_size(largest_day: Int) -> Int { on_disk(max(largest_day, least_spare)) }

// Whether the budget has room for the history and for a spare file of this size.
pub fn fits(budget: Int, needed: Int, spare: Int) -> Bool { spare - least_spare <= budget - needed }

// The size to give the spare file, which is `held` now, if condensing may need `wanted`.
pub fn size_to_hold(budget: Int, needed: Int, wanted: Int, held: Int) -> Int {
  require wanted >= least_spare

  // It never takes the folder past the budget, and is only too small where it would.
  claim if needed <= budget { needed - least_spare + result <= budget }
  claim result >= wanted or (needed <= budget < needed - least_spare + wanted)
  claim result >= least_spare

  // Shrinking it only to write it again would wear the disk.
  if held > wanted and fits(budget, needed, held) { return held }
  if needed > budget or fits(budget, needed, wanted) { wanted } else { least_spare }
}

// Runs `write`, and for as long as the disk is full, gives it `step` more of the spare file's room
// and runs it again. Returns its result, and whether the disk was full.
pub fn with_room<T: Owned>(
  folder: Folder,
  step: Int,
  write: fn() -> T fails io.Error,
) -> (T, Bool) {
  var was_full = false
  loop {
    written = write() catch io.Error(e) {
      if e.reason is not :full or not release(folder, step) { fail e }
      was_full = true
      continue
    }

    return (written, was_full)
  }
}

pub fn size_in(folder: Folder) -> Int { folder.handle.stat(name)?.size else 0 }

// Returns false if the disk has no room for all of it.
pub fn resize(folder: Folder, size: Int) -> Bool {
  if size_in(folder) == size { return true }
  write_file(folder, size) catch io.Error(e) {
    match e.reason {
      :full => return false
      :denied => {}   // The folder is write-protected, so there's no condensing to make room for.
      :missing => {}  // It was moved away meanwhile, and the next call makes another.
      else => fail e
    }
  }

  true
}

// Gives up this much of the spare file. Returns false if it had none to give.
fn release(folder: Folder, size: Int) -> Bool {
  before = size_in(folder)
  _ = resize(folder, max(before - size, 0))
  size_in(folder) < before
}

fn write_file(folder: Folder, size: Int) {
  if size == 0 { return folder.handle.remove(name) }
  file = folder.handle.open_to_write(name) catch io.Error { reason: :denied | :link, .. } {
    folder.handle.remove(name)  // It may have been write-protected along with the days.
    folder.handle.open_to_write(name)
  }

  before = file.size()
  if size < before { file.resize(size) }

  // A disk that compresses its files would give zeros no space.
  for at in before..size by least_spare { file.add(Random.bytes(min(size - at, least_spare))) }
  file.sync() catch e {
    folder.handle.remove(name)  // Its size no longer says how much of the disk it holds.
    fail e
  }
}
