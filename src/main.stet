// The command line of `fridge`.
import cli
import io
import settings
import time
import ./alarms { History }
import ./disk/folder { Folder }
import ./local { UtcOffset }
import ./logger
import ./readings { Temperature }
import ./report { Period, Report, nothing_recorded }
import ./report_warnings { ReportWarnings }
import ./rules { AlarmTime, Budget, Rules }

// Keeps a fridge's temperature history in a fixed amount of disk.
type Command =
  | setup(folder: cli.File, Setup)  // choose the range, the budget, the alarms and the clock
  | log(folder: cli.File)  // save readings from standard input, one "TIME DEGREES" to a line
  | report(folder: cli.File, Days)  // show time in range, out of range and unrecorded
  | alarms(folder: cli.File, Days, Detail)  // list the spells that lasted long enough to be alarms

data Setup {
  low: Temperature,           // the lowest temperature that's in range
  high: Temperature,          // the highest temperature that's in range
  budget: Text,               // how much disk to use, such as 16M
  max_gap: GapOption?,        // a longer silence counts as unrecorded time (2m at first)
  margin: MarginOption?,      // how much detail to keep on each side of an excursion (15m at first)
  warm_alarm: AlarmOption?,   // a warm spell this long is an alarm (off at first)
  cold_alarm: AlarmOption?,   // a cold spell this long is an alarm (off at first)
  utc_offset: OffsetOption?,  // the clinic's own clock, such as +05:30 or -03:00 (+00:00 at first)
} where low <= high, "--low is above --high"

data Days {
  from: time.Date?,  // the first local day (by default, from the first reading)
  to: time.Date?,    // the last local day (by default, until now)
} where not (from is some(first) and to is some(last) and first > last), "--from is after --to"

fn Days.period(self, rules: Rules) -> Period {
  Period { from: @from, to: @to, offset: rules.utc_offset }
}

data Detail {
  readings: Bool,  // list each alarm's readings that are beyond the range
}

type GapOption = Duration where 0s < it <= 24h, "must be above 0s, and at most 24h"
type MarginOption = Duration where 0s <= it <= 24h, "must be from 0s to 24h"

data AlarmOption { after: AlarmTime? }

AlarmOption is Shown {
  fn text(self) -> Text { @after.map(time.format_duration) else "off" }
}

AlarmOption is FromText {
  misfit = "must be from 0s to 24h, or off"

  fn read(text: Str) -> AlarmOption? {
    if text == "off" { return AlarmOption { after: none } }
    AlarmOption { after: try AlarmTime.of(try time.parse_duration(text)) }
  }
}

data OffsetOption { minutes: UtcOffset }

OffsetOption is Shown {
  fn text(self) -> Text { local.format_offset(@minutes) }
}

OffsetOption is FromText {
  misfit = "must be from -12:00 to +14:00, written like +05:30"

  fn read(text: Str) -> OffsetOption? { OffsetOption { minutes: try local.parse_offset(text) } }
}

Command is cli.Cli
Detail is cli.Cli
Days is cli.Cli { from as "--from DATE", to as "--to DATE" }

Setup is cli.Cli {
  low as "--low DEGREES", high as "--high DEGREES", budget as "--budget SIZE"
  warm_alarm as "--warm-alarm TIME", cold_alarm as "--cold-alarm TIME"
  utc_offset as "--utc-offset OFFSET"
}

const success: u8 = 0
const needs_attention: u8 = 1
const wrong_usage: u8 = 2
const failure: u8 = 3
const gave_alarm: u8 = 4

fn set_up(path: Path, setup: Setup) -> u8 {
  budget = parse_budget(setup.budget)
    else return cli.report(cli.invalid("fridge", "--budget must be a size of at least 48K"))
  io.make_folders(path)
  Folder.open_to_edit(path).set_up(current => Rules {
    low: setup.low,
    high: setup.high,
    max_gap: setup.max_gap else current?.max_gap else 2m,
    margin: setup.margin else current?.margin else 15m,
    budget,
    warm_alarm: if setup.warm_alarm is some(given) { given.after } else { current?.warm_alarm },
    cold_alarm: if setup.cold_alarm is some(given) { given.after } else { current?.cold_alarm },
    utc_offset: setup.utc_offset?.minutes else current?.utc_offset else 0,
  })

  success
}

fn parse_budget(text: Str) -> Budget? { Budget.of(try settings.SizeBase.binary.parse_size(text)) }

fn log(folder: Folder) -> u8 {
  logger.Tally { saved, repeated, refused, in_condensed_time, bad_days, has_warned, has_alarmed } =
    logger.run(folder)
  var counts = "{saved} saved, {repeated} already recorded, {refused} refused"
  if in_condensed_time > 0 { counts += ", {in_condensed_time} in condensed time" }
  Console.print(counts)
  if not bad_days.is_empty() { return failure }
  if has_alarmed { return gave_alarm }
  if refused > 0 or in_condensed_time > 0 or has_warned { needs_attention } else { success }
}

fn print_report(folder: Folder, days: Days) -> u8 {
  rules = folder.rules()
  period = days.period(rules)
  files = folder.days()
  var report = Report(rules, period), warnings = ReportWarnings(rules, files)
  for file in files {
    if period.needs(file.date) { report.add(warnings.read_day(folder, file.date)) }
  }

  if report.splits_summary { warnings.note_split_summary() }
  print_with(warnings, report.finish(Clock.now().round_down(1s)))
}

fn print_alarms(folder: Folder, days: Days, detail: Detail) -> u8 {
  rules = folder.rules()
  period = days.period(rules)
  if not rules.has_alarms() {
    return io.report(
      wrong_usage,
      "fridge: both alarms are off, so run `fridge setup` with --warm-alarm or --cold-alarm",
    )
  }

  files = folder.days()
  var report = Report(rules, period), history = History(rules, detail.readings)
  var warnings = ReportWarnings(rules, files)
  for file in files {
    day = warnings.read_day(folder, file.date)
    if period.needs(file.date) { report.add(day) }
    history.add(day)
  }

  listed = history.alarms(period)
  warnings.keep_days(date => period.needs(date) or listed.any(alarm => alarm.reaches(date)))
  heading = report.finish_briefly(Clock.now().round_down(1s))
  body = heading.map(lines => lines + history.describe(listed)) else nothing_recorded
  exit_code = print_with(warnings, body)
  if listed.is_empty() { exit_code } else { gave_alarm }
}

// Returns the exit code that the warnings call for.
fn print_with(warnings: ReportWarnings, body: Str) -> u8 {
  io.write_stdout(warnings.lines() + body)
  if warnings.is_empty() { success } else { needs_attention }
}

fn run(command: Command) -> u8 {
  match command {
    :setup(folder, setup) => set_up(folder.path(), setup)
    :log(folder) => log(Folder.open_to_edit(folder.path()))
    :report(folder, days) => print_report(Folder.open_to_read(folder.path()), days)
    :alarms(folder, days, detail) => print_alarms(Folder.open_to_read(folder.path()), days, detail)
  }
}

fn main() -> u8 {
  command = cli.read<Command>("fridge") catch e { return cli.report(e) }
  run(command) catch e { io.report(failure, "fridge: {e}") }
}
