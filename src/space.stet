// How much of the budget a history uses.
import time

pub data DayFile { date: time.Date, size: Int }

// Linux's usual file systems give out space in blocks of this size.
pub const block = 4096

// The part of the budget that's for the smallest spare file, rules.json, the readings that have
// just arrived and the copy of a day that's being condensed.
pub const set_aside = 32 * 1024

pub fn on_disk(size: Int) -> Int { size.round_up(block) }

// What a file's name takes in its folder. Ten years of them come to about 130K on ext4.
const name_size = 64

// The folder's first block is among what's set aside.
pub fn needed(files: [DayFile]) -> Int {
  set_aside + files.sum(file => on_disk(file.size)) + files.size * name_size / block * block
}

// The most that `needed` can rise by when a day's file grows. A file that was empty may be new, and
// its name may begin another of the folder's blocks.
pub fn growth(size_before: Int, size_after: Int) -> Int {
  on_disk(size_after) - on_disk(size_before) + if size_before == 0 { block } else { 0 }
}

// The logger adds up `growth`, and only measures the folder once that total is over the budget. So
// it must never fall short, whether the file is new or not.
pub proof fn growth_is_enough(others: [DayFile], before: DayFile, after: DayFile) {
  require others.size < 4_000_000  // There are fewer dates than this.

  claim needed(others + [after]) <= needed(others) + growth(0, after.size)
  claim needed(others + [after]) <= needed(others + [before]) + growth(before.size, after.size)
}

pub fn format_size(size: Int) -> Text { "{size.ceil_div(1024)}K" }

expect [0, 1, 4096, 4097].map(on_disk) == [0, 4096, 4096, 8192]

test "the names of many days take blocks too" {
  file = DayFile { date: time.date(Moment.epoch()), size: 100 }
  expect needed(List.filled(63, file)) == set_aside + 63 * 4096
  expect needed(List.filled(64, file)) == set_aside + 65 * 4096
}
