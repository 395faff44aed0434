// Runs the real main on a simulated machine, for the tests in end_to_end/. That folder has a file
// for each subject, and the helpers that several subjects use are in end_to_end/shared/.
import sim
import server/scenarios { CommandResult, remove_file, run_command, start_command, wait, write_file }
import ./end_to_end/shared/drawn { Setting }
import ./helpers { lines }
import ./readings { Entry }

pub const setup = "setup van --low 2 --high 8"
pub const report_today = "report van --from 2027-01-07 --to 2027-01-07"

// Runs a test's commands on a machine where the folder `van` has been set up. `options` are
// any others for `setup`.
pub fn with_van(budget: Str, options: Str = "", scene: fn()) {
  scenarios.run(main, autostart: false, () => {
    expect run_command("{setup} --budget {budget} {options}") == CommandResult {}
    scene()
  })
}

pub fn with_alarms(warm: Setting, cold: Setting, scene: fn()) {
  with_van("1M", "--warm-alarm {warm.option} --cold-alarm {cold.option}", scene)
}

pub fn log_readings(all: [Entry]) -> CommandResult { run_command("log van", input: lines(all)) }

// Has the logger condense every day that it can, and returns its result. It only condenses until
// the history fits, so this lowers the budget to 48K and overfills that with a later day. That day
// is blank lines, which are neither readings nor damage, and it's removed afterwards.
pub fn condense_everything() -> CommandResult {
  write_file("van/2027-01-20.day", "\n".repeat(20_000))
  _ = run_command("{setup} --budget 48K")
  result = log_readings([])
  remove_file("van/2027-01-20.day")
  result
}

// Starts a logger and sends it these readings. Just before its file operation of that number,
// `meddle` runs. This is none if it made fewer.
pub fn log_with_meddling(
  operation: Int,
  all: [Entry],
  meddle: concurrent fn(),
) -> scenarios.HostProcess? {
  (process, meddled) = sim.pause_at_file_operation(
    operation,
    1m,
    () => {
      started = start_command("log van")
      started.type_text(lines(all))
      wait(5m)
      started
    },
    _ => meddle(),
  )
  if meddled is not none { return process }
  process.signal(:kill)
  none
}
