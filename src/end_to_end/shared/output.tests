// What the commands print.
import server/scenarios { CommandResult }
import /src/readings { format_time }

pub fn tally(saved: Int, repeated: Int) -> CommandResult {
  CommandResult { stdout: "{saved} saved, {repeated} already recorded, 0 refused\n" }
}

pub const full_warning =
  "fridge: warning: the budget of 48K is full, and what's left can't be condensed "

pub fn condensed_warning(at: Str) -> Text {
  "fridge: warning: the reading at {at} is in condensed time, so it wasn't saved. Either it was "
    + "sent again, or the sender's clock is wrong. Any more of these are only counted.\n"
}

pub fn refusal_warning(date: Str, reason: Str) -> Text {
  "fridge: warning: can't save readings for {date}: \"van/{date}.day\": {reason}\n"
}

pub fn alarm_line(kind: Str, start: Moment) -> Text {
  "fridge: ALARM: a {kind} spell that began at {format_time(start)} has lasted long enough to "
    + "spoil the medicine.\n"
}

// The lines of a report that condensing mustn't change, which are all but those about space.
pub fn figures(report: CommandResult) -> List<Text> {
  report.stdout.lines()
    .filter(line => not line.starts_with("Kept raw:") and not line.contains("its budget is"))
    .map(line => copy line)
}
