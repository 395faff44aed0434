// What `log` does with each line of its input, and how it counts them.
import time
import server/scenarios {
  CommandResult, check_concurrent, run_command, start_command, wait, write_file,
}
import /src/day
import /src/helpers { lines, reading, steady }
import /src/main { log_readings, with_van }
import /src/readings { Entry, format_time }
import ./shared/drawn { Level, Minute }
import ./shared/files { entries_on, expect_file, set_mode }
import ./shared/output { condensed_warning, refusal_warning, tally }
import ./shared/samples { lines_without_newlines }

type Access = open | read_only | closed | folder

// What `log` should say of these readings, going by the entries that the folder has beforehand.
fn expected_result(saved: [Entry], access: Map<time.Date, Access>, sent: [Entry]) -> CommandResult {
  readable = saved.filter(entry => access.get(entry.date()) is some(:open | :read_only))
  var raw = Set.of(readable.filter(entry => entry.count == 1))
  var new = 0, repeated = 0, refused = 0, condensed = 0, warnings = List<Text>()
  for one in sent {
    if raw.has(one) {
      repeated += 1
    } else if readable.any(
      entry => entry.first <= one.first <= entry.last and entry.min <= one.min <= entry.max
    ) {
      if condensed == 0 { warnings.push(condensed_warning(format_time(one.first))) }
      condensed += 1
    } else if access.get(one.date()) == :open {
      _ = raw.add(one)
      new += 1
    } else {
      reason = if access.get(one.date()) == :folder { "it's a folder" } else { "access is denied" }
      _ = warnings.push_unique(refusal_warning("{one.date()}", reason))
      refused += 1
    }
  }

  last_count = if condensed > 0 { ", {condensed} in condensed time" } else { "" }
  CommandResult {
    exit_code: if refused > 0 { 3 } else if condensed > 0 { 1 } else { 0 },
    stdout: "{new} saved, {repeated} already recorded, {refused} refused{last_count}\n",
    stderr: warnings.join(""),
  }
}

// Each day has a summary, a raw reading within its time, and one beside it.
fn mixed_day(start: Int) -> List<Entry> {
  [reading(start, 4).merged(reading(start + 2, 6)), reading(start + 1, 3), reading(start + 3, 4)]
}

test "each reading goes into its day's file, once" with scenarios {
  with_van("1M", () => {
    expect log_readings(steady(-2, 2, 4)) == tally(4, 0)
    expect log_readings(steady(-3, 3, 4) + [reading(2, 4)]) == tally(2, 5)
    expect_file("2027-01-06", steady(-2, 0, 4) + [reading(-3, 4)])
    expect_file("2027-01-07", steady(0, 3, 4))
  })
}

test "a time far in the future doesn't keep later readings out" with scenarios {
  with_van("1M", () => {
    input = "9999-12-31T23:59:59Z 4\n0000-01-01T00:00:00Z 4\n" + lines(steady(0, 2, 4))
    expect run_command("log van", input: input) == tally(4, 0)
    expect_file("2027-01-07", steady(0, 2, 4))
  })
}

test "logging needs a folder that has been set up" with scenarios {
  with_van("1M", () => {
    write_file("typo/notes", "")
    expect run_command("log typo") == CommandResult {
      exit_code: 3,
      stderr: "fridge: this folder has no rules.json, so run `fridge setup` first\n",
    }
  })
}

test "two writers at once act as if one ran after the other" with scenarios {
  with_van(
    "1M",
    () => check_concurrent(
      "log van",
      each("log van", "setup van --low 0 --high 9 --budget 1M"),
      busy: ["already using"],
      first_input: lines(steady(0, 2, 4)),
      second_input: lines(steady(1, 3, 4)),
    ),
  )
}

test "a bad line is reported, and logging goes on" with scenarios {
  with_van("1M", () => {
    input = "ERR\n2027-01-07T00:00:00Z 4\n2027-01-07T00:01:00Z 4"
    expect run_command("log van", input: input) == CommandResult {
      exit_code: 1,
      stdout: "1 saved, 0 already recorded, 2 refused\n",
      stderr: "fridge: line 1: expected a time and a temperature\n"
        + "fridge: line 3: the input ended in the middle of this line\n",
    }

    expect_file("2027-01-07", [reading(0, 4)])
  })
}

test "untidy input is saved where its meaning is clear, and refused where it isn't" with scenarios {
  with_van("1M", () => {
    input = """
      2026-03-01T08:00:00Z,4.5
      2026-03-01T08:01:00Z 8.00004\r

      2026-03-01T08:02:00 5
      2026-03-01T10:02:00+02:00 8.00006
      2026-03-01T08:03:00Z 100001
      2026-03-01T08:04:00Z 2
      2026-03-01T08:07:00Z -0.5
      2026-03-01T08:08:00Z 4
      """
    expect run_command("log van", input: input) == CommandResult {
      exit_code: 1,
      stdout: "5 saved, 0 already recorded, 3 refused\n",
      stderr: """
        fridge: line 4: expected a time such as 2027-01-07T08:00:00Z
        fridge: line 6: expected a temperature such as 4.5
        fridge: line 9: the input ended in the middle of this line

        """,
    }

    // The report still goes by the range that the readings were saved under.
    changed = run_command("setup van --low 2 --high 9 --budget 1M")
    expect changed.exit_code == 3 and changed.stdout == "" and changed.stderr.contains("range")
    expect run_command("report van --from 2026-03-01 --to 2026-03-01") == CommandResult {
      stdout: """
        Period:        2026-03-01T00:00:00Z to 2026-03-02T00:00:00Z
        Range:         2 to 8
        In range:      1m0s
        Out of range:  3m0s
        Unrecorded:    23h56m0s
        Readings:      5 (min -0.5, max 8.0001, mean 4.4)
        Kept raw:      5

        Excursions:
          2026-03-01T08:01:00Z to 2026-03-01T08:04:00Z, 3m0s, up to 8.0001
          2026-03-01T08:07:00Z to 2026-03-01T08:07:00Z, 0s, down to -0.5

        Nothing recorded:
          2026-03-01T00:00:00Z to 2026-03-01T08:00:00Z, 8h0m0s
          2026-03-01T08:04:00Z to 2026-03-01T08:07:00Z, 3m0s
          2026-03-01T08:07:00Z to 2026-03-02T00:00:00Z, 15h53m0s

        """,
    }
  })
}

test "a sensor that sends no newline is warned of at once, and once" with scenarios {
  with_van("16M", () => {
    process = start_command("log van")
    for _ in 0..2 {
      process.type_text(lines_without_newlines())
      wait(1s)
      expect process.stderr() == "fridge: line 1: the line is too long\n"
    }
  })
}

test "a line that's too long is one refused line, however it ends" with scenarios {
  with_van("16M", () => {
    (rest, saved) = each(("", 0), ("\n" + lines(steady(600, 602, 4)), 2))
    expect run_command("log van", input: lines_without_newlines() + rest) == CommandResult {
      exit_code: 1,
      stdout: "{saved} saved, 0 already recorded, 1 refused\n",
      stderr: "fridge: line 1: the line is too long\n",
    }

    expect entries_on(0) == steady(600, 600 + saved, 4)
  })
}

test "a reading in condensed time isn't called a repeat" with scenarios {
  with_van("1M", () => {
    write_file("van/2026-03-02.day", "08:00:00 08:59:00 4 6 300 60 ed633199\n09:00:00 5 74e3be81\n")
    input = """
      2026-03-02T08:10:30Z 4.5
      2026-03-02T08:11:30Z 7
      2026-03-02T08:59:00Z 6
      2026-03-02T09:00:00Z 5
      2026-03-02T09:01:00Z 5

      """
    expect run_command("log van", input: input) == CommandResult {
      exit_code: 1,
      stdout: "2 saved, 1 already recorded, 0 refused, 2 in condensed time\n",
      stderr: condensed_warning("2026-03-02T08:10:30Z"),
    }
  })
}

test "the warning of condensed time comes while the input is still open, and once" with scenarios {
  with_van("1M", () => {
    write_file("van/2027-01-07.day", day.encode([reading(0, 4).merged(reading(2, 6))]))
    process = start_command("log van")
    for one in steady(1, 3, 5) {
      process.type_text(lines([one]))
      wait(1s)
      expect process.stderr() == condensed_warning("2027-01-07T00:01:00Z")
      wait(2h)
    }
  })
}

test "each reading that's sent is in the one count that's true of it" (
  drawn: [(Minute, Level)],
  yesterday: Access,
  today: Access,
) with scenarios {
  with_van("1M", () => {
    var access = Map<time.Date, Access>()
    for (start, allowed) in [(-4, yesterday), (0, today)] {
      date = reading(start, 4).date()
      access[date] = allowed
      write_file(
        "van/{date}.day{if allowed is :folder { "/notes" } else { "" }}",
        day.encode(mixed_day(start)),
      )
      if allowed is :read_only { set_mode("{date}", 0o444) }
      if allowed is :closed { set_mode("{date}", 0) }
    }

    before = entries_on(-1) + entries_on(0)
    sent = drawn.map(((at, level)) => reading(at, level.value))
    result = log_readings(sent)
    expect result == expected_result(before, access, sent)

    // The files have gained as many readings as it says that it saved, and lost nothing.
    after = entries_on(-1) + entries_on(0)
    expect result.stdout.starts_with("{after.size - before.size} saved")
    expect before.all(entry => after.has(entry))
    expect after.all(entry => before.has(entry) or sent.has(entry))
  })
}
