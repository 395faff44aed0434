// The folder that holds one fridge's history: its rules, and a file for each day. This file opens
// it, and makes sure that it's still the same one.
part day_files, rules_file

import error
import file_changes
import file_details
import file_trees
import io
import json
import system
import time
import ../day { Day }
import ../rules { Rules }
import ../space { DayFile }

// Every file is reached through `handle`, so another folder that takes this one's name is never
// touched. `place` and `rules_file` are as they were when it was opened.
pub type Folder { internal handle: io.Folder, path: Path, place: Text, rules_file: io.Stat? }

pub fn Folder.open_to_read(path: Path) -> Folder {
  handle = io.Folder.open_to_read(path) catch io.Error { reason: :missing, .. } {
    fail not_set_up()
  }

  Folder.of(handle, path)
}

pub fn Folder.open_to_edit(path: Path) -> Folder { Folder.of(io.Folder.open_to_edit(path), path) }

fn Folder.of(take handle: io.Folder, path: Path) -> Folder {
  rules_file = handle.stat("rules.json")
  Folder { handle, path, place: io.real_path(path), rules_file }
}

// Fails unless the folder is still where it was opened, and hasn't been given other rules.
pub fn Folder.check_is_same(self, rules: Rules) {
  own = @handle.stat() else fail gone()
  if io.stat(@path) is not some(found) or not found.is_same_file(own) { fail gone() }

  // A path such as "." follows its folder around.
  place = io.real_path(@path) catch io.Error { reason: :missing, .. } { fail gone() }
  if place != @place { fail gone() }

  if @has_other_rules(rules) { fail gone() }
}

fn gone() -> error.Error {
  error.other("the folder was renamed, removed or replaced while the logger ran")
}

// Keeps other writers out until it's dropped. The kernel releases it if the process dies.
pub fn Folder.lock(self) -> io.Lock {
  @handle.lock(0s) catch io.Error { reason: :busy, .. } {
    fail error.other("a logger is already using this folder")
  }
}

// A handle follows no link, but a file may be a link to another in the folder.
fn Folder.resolve(self, name: Str) -> Text {
  if @handle.stat(name)?.kind != :link { return name }
  file_details.resolve_inside_text(@path, name, :follow) catch _ {
    fail @handle.error(name, :denied)
  }
}

// This is none if there's no such file.
fn Folder.contents_of(self, name: Str) -> List<u8>? {
  @handle.read(@resolve(name)) catch io.Error { reason: :missing, .. } { none }
}
