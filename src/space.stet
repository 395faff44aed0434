// How much of the budget a history uses.
import time

pub data DayFile { date: time.Date, size: Int }

// Linux's usual file systems give out space in blocks of this size.
pub const block = 4096

// Condensing has to write before it can free anything, so a file holds at least this much for a
// full disk.
pub const least_spare = 16 * 1024

// The part of the budget that's for that much of the spare file, rules.json, the readings that have
// just arrived and the copy of a day that's being condensed.
pub const set_aside = 32 * 1024

pub fn on_disk(size: Int) -> Int { size.round_up(block) }

// What a file's name takes in its folder. Ten years of them come to about 130K on ext4.
const name_size = 64

// The folder's first block is among what's set aside.
pub fn needed(files: [DayFile]) -> Int {
  set_aside + files.sum(file => on_disk(file.size)) + files.size * name_size / block * block
}

// The most that `needed` can rise by when a day's file grows. A file that was empty may be new, and
// its name may begin another of the folder's blocks.
pub fn growth(size_before: Int, size_after: Int) -> Int {
  on_disk(size_after) - on_disk(size_before) + if size_before == 0 { block } else { 0 }
}

// The logger adds up `growth`, and only measures the folder once that total is over the budget. So
// it must never fall short, whether the file is new or not.
pub proof fn growth_is_enough(others: [DayFile], before: DayFile, after: DayFile) {
  require others.size < 4_000_000  // There are fewer dates than this.

  claim needed(others + [after]) <= needed(others) + growth(0, after.size)
  claim needed(others + [after]) <= needed(others + [before]) + growth(before.size, after.size)
}

// Whether the budget has room for the history and for a spare file of this size.
pub fn fits(budget: Int, needed: Int, spare: Int) -> Bool { spare - least_spare <= budget - needed }

// The size to give the spare file, which is `held` now, if condensing may need `wanted`.
pub fn spare_to_hold(budget: Int, needed: Int, wanted: Int, held: Int) -> Int {
  require wanted >= least_spare

  // It never takes the folder past the budget, and is only too small where it would.
  claim if needed <= budget { needed - least_spare + result <= budget }
  claim result >= wanted or (needed <= budget < needed - least_spare + wanted)
  claim result >= least_spare

  // Shrinking it only to write it again would wear the disk.
  if held > wanted and fits(budget, needed, held) { return held }
  if needed > budget or fits(budget, needed, wanted) { wanted } else { least_spare }
}

pub fn format_size(size: Int) -> Text { "{size.ceil_div(1024)}K" }

expect [0, 1, 4096, 4097].map(on_disk) == [0, 4096, 4096, 8192]

test "the names of many days take blocks too" {
  file = DayFile { date: time.date(Moment.epoch()), size: 100 }
  expect needed(List.filled(63, file)) == set_aside + 63 * 4096
  expect needed(List.filled(64, file)) == set_aside + 65 * 4096
}
