// These tests run the real main on a simulated machine.
import server/scenarios { CommandResult, check_all_or_nothing, read_file, run_command, write_file }

const setup = "setup van --low 2 --high 8"

// Runs a test's commands on a machine where the folder `van` has been set up.
fn with_van(budget: Str, scene: fn()) {
  scenarios.run(main, autostart: false, () => {
    expect run_command("{setup} --budget {budget}") == CommandResult {}
    scene()
  })
}

test "setup saves the rules" with scenarios {
  with_van("1M", () => {
    expect run_command("setup van --low -25 --high -15.5 --budget 64K --max-gap 10m --margin 1h")
      == CommandResult {}
    expect read_file("van/rules.json")
      == `{"low":-25.0000,"high":-15.5000,"max_gap_seconds":600,`
        + `"margin_seconds":3600,"budget_bytes":65536}`
        + "\n"
  })
}

test "setup refuses rules that make no sense" with scenarios {
  with_van("1M", () => {
    before = read_file("van/rules.json")
    for options in [
      "--budget 47K",
      "--budget lots",
      "--budget 1M --low 9",
      "--budget 1M --max-gap 0s",
      "--budget 1M --margin 25h",
    ] {
      expect run_command("{setup} {options}").exit_code == 2
    }

    expect read_file("van/rules.json") == before
  })
}

test "once there are readings, only the budget and the margin can change" with scenarios {
  with_van("1M", () => {
    write_file("van/2027-01-07.day", "")
    expect run_command("{setup} --budget 2M --margin 1h") == CommandResult {}
    expect run_command("{setup} --budget 1M {each("--low 1", "--high 9", "--max-gap 1m")}")
      == CommandResult {
        exit_code: 3,
        stderr: "fridge: the range and --max-gap can't change once there are readings\n",
      }
  })
}

test "whatever fails, the rules are the old ones or the new ones" with scenarios {
  with_van("1M", () => check_all_or_nothing("{setup} --budget 2M"))
}
