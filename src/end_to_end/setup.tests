// What `setup` saves, what it refuses, and what it leaves as it was.
import server/scenarios { CommandResult, check_all_or_nothing, read_file, run_command, write_file }
import /src/helpers { reading, steady }
import /src/main { log_readings, setup, with_van }
import ./shared/files { raw_on }

test "setup saves the rules" with scenarios {
  with_van("1M", () => {
    expect run_command("setup van --low -25 --high -15.5 --budget 64K --max-gap 10m --margin 1h")
      == CommandResult {}
    expect read_file("van/rules.json")
      == `{"low":-25.0000,"high":-15.5000,"max_gap_seconds":600,`
        + `"margin_seconds":3600,"budget_bytes":65536}`
        + "\n"
  })
}

test "setup refuses rules that make no sense" with scenarios {
  with_van("1M", () => {
    before = read_file("van/rules.json")
    for options in [
      "--budget 47K",
      "--budget lots",
      "--budget 1M --low 9",
      "--budget 1M --max-gap 0s",
      "--budget 1M --margin 25h",
    ] {
      expect run_command("{setup} {options}").exit_code == 2
    }

    expect read_file("van/rules.json") == before
  })
}

test "once there are readings, the range and --max-gap can't change, but the budget and margin can"
    with scenarios {
  with_van("1M", () => {
    write_file("van/2027-01-07.day", "")
    expect run_command("{setup} --budget 2M --margin 1h") == CommandResult {}
    expect run_command("{setup} --budget 1M {each("--low 1", "--high 9", "--max-gap 1m")}")
      == CommandResult {
        exit_code: 3,
        stderr: "fridge: the range and --max-gap can't change once there are readings\n",
      }
  })
}

test "setup only changes the rules that it's given" with scenarios {
  with_van("1M", () => {
    _ = run_command("{setup} --budget 1M --max-gap 10m --margin 2h")
    (gap_option, gap) = each(("", 600), (" --max-gap 2m", 120))
    (margin_option, margin) = each(("", 7200), (" --margin 15m", 900), (" --margin 0s", 0))
    if gap == 600 and each(false, true) { _ = log_readings([reading(0, 4)]) }
    expect run_command("{setup} --budget 2M{gap_option}{margin_option}") == CommandResult {}
    expect read_file("van/rules.json")
      == `{"low":2.0000,"high":8.0000,`
        + "\"max_gap_seconds\":{gap},\"margin_seconds\":{margin},\"budget_bytes\":2097152}\n"
  })
}

test "changing the budget leaves the margin as it was" with scenarios {
  with_van("1M", () => {
    _ = run_command("{setup} --budget 1M --margin 2h")
    all = steady(0, 600, 4) + [reading(600, 9)] + steady(601, 1440, 4)
    _ = log_readings(all)
    expect run_command("{setup} --budget 48K") == CommandResult {}
    _ = log_readings([])
    expect Set.of(raw_on(0)).has_all(Set.of(all[480..=720]))
  })
}

test "an alarm's setting can change at any time, and stays as it was if it's left out"
    with scenarios {
  with_van("1M", () => {
    _ = run_command("{setup} --budget 1M --warm-alarm 30m --cold-alarm 4m")
    _ = log_readings([reading(0, 4)])
    (warm_option, warm) = each(
      ("", `,"warm_alarm_seconds":1800`),
      (" --warm-alarm 24h", `,"warm_alarm_seconds":86400`),
      (" --warm-alarm off", ""),
    )
    (cold_option, cold) = each(
      ("", `,"cold_alarm_seconds":240`),
      (" --cold-alarm 0s", `,"cold_alarm_seconds":0`),
      (" --cold-alarm 1.5s", `,"cold_alarm_seconds":1.5`),
      (" --cold-alarm off", ""),
    )
    expect run_command("{setup} --budget 1M{warm_option}{cold_option}") == CommandResult {}
    expect read_file("van/rules.json") is some(saved)
      and saved.ends_with("\"budget_bytes\":1048576{warm}{cold}}\n")
  })
}

test "setup refuses an alarm that isn't from 0s to 24h, or off" with scenarios {
  with_van("1M", () => {
    before = read_file("van/rules.json")
    option = each("--warm-alarm", "--cold-alarm")
    result = run_command("{setup} --budget 1M {option}={each("24h1s", "-1s", "30", "never", "")}")
    expect result.exit_code == 2 and result.stderr.contains(option)
    expect read_file("van/rules.json") == before
  })
}

test "the offset can change once there are readings, and stays as it was if it's left out"
    with scenarios {
  with_van("1M", "--utc-offset +05:30", () => {
    _ = log_readings([reading(0, 4)])
    (option, field) = each(
      ("", `,"utc_offset_minutes":330`),
      (" --utc-offset +14:00", `,"utc_offset_minutes":840`),
      (" --utc-offset -12:00", `,"utc_offset_minutes":-720`),
      (" --utc-offset=-00:30", `,"utc_offset_minutes":-30`),
      (" --utc-offset +00:00", ""),
      (" --utc-offset -00:00", ""),
    )
    expect run_command("{setup} --budget 1M{option}") == CommandResult {}
    expect read_file("van/rules.json") is some(saved)
      and saved.ends_with("\"budget_bytes\":1048576{field}}\n")
  })
}

test "a wrong offset is a wrong command line, and changes nothing" with scenarios {
  with_van("1M", "--utc-offset +05:30", () => {
    before = read_file("van/rules.json")
    offset = each("+14:01", "-12:01", "+05:60", "05:30", "+5:30", "Z", "")
    result = run_command("{setup} --budget 2M --utc-offset={offset}")
    expect result.exit_code == 2 and result.stdout == "" and result.stderr.contains("--utc-offset")
    expect read_file("van/rules.json") == before
  })
}

test "rules that can't be read aren't taken for missing, so the range can't change" with scenarios {
  with_van("1M", () => {
    write_file("van/2027-01-07.day", "")
    _ = simulate(() => run_command("setup van --low 0 --high 9 --budget 1M"))
    expect read_file("van/rules.json") is some(saved) and saved.starts_with(`{"low":2.0000,`)

    write_file("van/rules.json", "garbled")
    result = run_command(each("log van", "report van", "{setup} --budget 1M"))
    expect result.exit_code == 3 and result.stderr.starts_with("fridge: rules.json can't be read")
  })
}

test "whatever fails, the rules are the old ones or the new ones" with scenarios {
  with_van("1M", () => check_all_or_nothing("{setup} --budget 2M"))
}
