// The folder's rules.json.
part of folder

fn not_set_up() -> error.Error {
  error.other("this folder has no rules.json, so run `fridge setup` first")
}

pub fn Folder.rules(self) -> Rules { @saved_rules() else fail not_set_up() }

fn Folder.saved_rules(self) -> Rules? {
  saved = try @contents_of("rules.json")
  json.decode_saved<Rules>(saved) catch e { fail error.other("rules.json can't be read: {e}") }
}

// `choose` gets the current rules, if there are any, and returns the new ones.
pub fn Folder.set_up(self, choose: fn(Rules?) -> Rules) {
  _lock = @lock()
  saved = @saved_rules()
  rules = choose(saved)
  if saved is some(current) and not current.judges_like(rules) and not @days().is_empty() {
    fail error.other("the range and --max-gap can't change once there are readings")
  }

  @handle.save(@resolve("rules.json"), json.encode(rules) + "\n")
}

// Another folder's files may have been copied in. Rules that are merely lost or unreadable are no
// reason to stop logging.
fn Folder.has_other_rules(self, rules: Rules) -> Bool {
  if @handle.stat("rules.json") == @rules_file { return false }
  saved = @saved_rules() catch _ { none }
  saved is some(current) and current != rules
}

// If even rules.json can't be read, it's the disk that's failing, and not one day's file.
internal fn Folder.is_readable(self) -> Bool {
  _ = @contents_of("rules.json") catch _ { return false }
  true
}
