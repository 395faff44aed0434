// The logger's warnings about space.
import io
import system
import time
import ./disk/folder { Folder }
import ./rules { Rules }
import ./space { format_size }

const interval = 1h

pub type Limit = budget | disk

// Why condensing didn't make enough room.
pub table Shortfall | words: Str {
  nothing_left      | "what's left can't be condensed"
  no_room           | "the disk has no room for the copy that condensing needs"
}

pub type SpaceWarnings {
  last_given: Map<Limit, MonotonicTime> = Map(),
  pub readonly has_warned: Bool = false,
}
  claim @has_warned or @last_given.is_empty()

pub fn SpaceWarnings.new() -> SpaceWarnings { SpaceWarnings {} }

pub fn SpaceWarnings.is_due(self, limit: Limit) -> Bool {
  claim result or @has_warned

  @last_given.get(limit) is not some(then) or Clock.monotonic() - then >= interval
}

// To be true, this has to follow a try at condensing every day.
pub fn SpaceWarnings.warn_of_full(
  edit self,
  folder: Folder,
  rules: Rules,
  limit: Limit,
  shortfall: Shortfall,
) {
  claim if succeeds or old @has_warned { @has_warned }
  claim if @has_warned and not old @has_warned { Log.line called }

  if not @is_due(limit) { return }
  files = folder.days()
  @last_given[limit] = Clock.monotonic()
  @has_warned = true
  var out_of_range = 0
  for file in files {
    day = folder.read(file.date) catch io.Error(_) { continue }  // This only words the warning.
    out_of_range += day.entries().count(entry => not rules.is_calm(entry))
  }

  what_is_full = match limit {
    :budget => "the budget of {format_size(rules.budget)}"
    :disk => "the disk"
  }

  message = "{what_is_full} is full, and {shortfall.words} "
    + "({out_of_range.with_noun("excursion reading", "excursion readings")} in "
    + "{files.size.with_noun("day", "days")}). Logging goes on while the disk has room. "
    + "Give it more space, or move old days elsewhere."
  Log.line("fridge: warning: {system.unquoted_line(message)}")
}

pub fn SpaceWarnings.warn_of_bad_day(edit self, date: time.Date, problem: io.Error) {
  claim @has_warned and Log.line called

  Log.line("fridge: warning: can't condense {date}: {problem}")
  @has_warned = true
}
