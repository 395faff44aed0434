// The command line of `fridge`.
import cli
import io
import settings
import ./folder { Folder }
import ./logger
import ./readings { Temperature }
import ./rules { Budget, Rules }

// Keeps a fridge's temperature history in a fixed amount of disk.
type Command =
  | setup(folder: cli.File, Setup)  // choose the range and the budget
  | log(folder: cli.File)  // save readings from standard input, one "TIME DEGREES" to a line

data Setup {
  low: Temperature,            // the lowest temperature that's in range
  high: Temperature,           // the highest temperature that's in range
  budget: Text,                // how much disk to use, such as 16M
  max_gap: GapOption = 2m,     // a longer silence counts as unrecorded time
  margin: MarginOption = 15m,  // how much detail to keep on each side of an excursion
} where low <= high, "--low is above --high"

type GapOption = Duration where 0s < it <= 24h, "must be above 0s, and at most 24h"
type MarginOption = Duration where 0s <= it <= 24h, "must be from 0s to 24h"

Command is cli.Cli

Setup is cli.Cli {
  low as "--low DEGREES", high as "--high DEGREES", budget as "--budget SIZE"
}

const success: u8 = 0
const bad_data: u8 = 1
const failure: u8 = 3

fn set_up(folder: Folder, setup: Setup) -> u8 {
  budget = parse_budget(setup.budget)
    else return cli.report(cli.invalid("fridge", "--budget must be a size of at least 48K"))
  Setup { low, high, max_gap, margin, .. } = setup
  folder.set_up(Rules { low, high, max_gap, margin, budget })
  success
}

fn parse_budget(text: Str) -> Budget? { Budget.of(try settings.SizeBase.binary.parse_size(text)) }

fn log(folder: Folder) -> u8 {
  logger.Tally { saved, repeated, refused } = logger.run(folder)
  Console.print("{saved} saved, {repeated} already recorded, {refused} refused")
  if refused > 0 { bad_data } else { success }
}

fn run(command: Command) -> u8 {
  match command {
    :setup(folder, setup) => set_up(Folder(folder.path()), setup)
    :log(folder) => log(Folder(folder.path()))
  }
}

fn main() -> u8 {
  command = cli.read<Command>("fridge") catch e { return cli.report(e) }
  run(command) catch e { io.report(failure, "fridge: {e}") }
}
