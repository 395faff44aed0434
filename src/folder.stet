// The folder that holds one fridge's history: its rules, and a file for each day.
import error
import io
import json
import system
import time
import ./rules { Rules }

pub type Folder { path: Path }

pub data DayFile { date: time.Date, size: Int }

pub fn Folder.new(path: Path) -> Folder { Folder { path } }

// Keeps other writers out until it's dropped. The kernel releases it if the process dies.
pub fn Folder.lock(self) -> io.Lock {
  io.lock("{@path}/", 0s) catch io.Error { reason: :busy, .. } {
    fail error.other("a logger is already using this folder")
  }
}

pub fn Folder.rules(self) -> Rules {
  @saved_rules() else fail error.other("this folder has no rules.json, so run `fridge setup` first")
}

fn Folder.saved_rules(self) -> Rules? {
  saved = io.read("{@path}/rules.json") catch io.Error { reason: :missing, .. } { return none }
  json.decode_saved<Rules>(saved) catch e { fail error.other("rules.json can't be read: {e}") }
}

pub fn Folder.set_up(self, rules: Rules) {
  io.make_folders(@path)
  _lock = @lock()
  if @saved_rules() is some(current) and not current.judges_like(rules) and not @days().is_empty() {
    fail error.other("the range and --max-gap can't change once there are readings")
  }

  io.save("{@path}/rules.json", json.encode(rules) + "\n")
}

// Lists the daily files, oldest first.
pub fn Folder.days(self) -> List<DayFile> {
  io.list(@path).filter_map(entry => {
    date = try time.Date.parse(try entry.name.strip_suffix(".day"))
    DayFile { date, size: entry.stat.size }
  })
}
