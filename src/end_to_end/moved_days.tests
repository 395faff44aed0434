// Days that someone moves away while the logger runs.
import file_details
import io
import sim
import server/scenarios {
  main_host, read_file, read_file_bytes, remove_file, run_command, write_file,
}
import /src/day
import /src/helpers { minute, reading, steady }
import /src/main { log_readings, log_with_meddling, setup, with_van }
import ./shared/files { count_on, entries_on, move_away, set_mode }
import ./shared/output { alarm_line, tally }
import ./shared/samples { morning }

test "a day that's moved away while an older one is condensed doesn't come back" with scenarios {
  with_van("1M", () => {
    _ = log_readings(morning(0, 4) + morning(1, 4) + morning(2, 4) + [reading(4320, 4)])
    _ = run_command("{setup} --budget 48K")

    // By then the logger has listed the days, and hasn't read the third.
    (result, _) =
      sim.pause_at_file_operation(20, 1m, () => log_readings([]), _ => move_away("2027-01-09"))
    expect read_file("van/2027-01-09.day") is none
    expect result == tally(0, 0)
  })
}

test "whenever a day is moved away, the logger goes on and leaves no other in its place"
    with scenarios {
  set_time_limit(120s)
  with_van("48K", () => {
    days = [0, 1, 2].map(number => morning(number, 4))
    moved = each(0, 1)
    date = "{days[moved][0].date()}"
    _ = log_readings([reading(4320, 4)])
    var operation = 0, returns = 0
    loop {
      operation += 1
      for one in days { write_file("van/{one[0].date()}.day", day.encode(one)) }
      (result, some(_)) = sim.pause_at_file_operation(
        operation,
        1m,
        () => log_readings([]),
        _ => move_away(date),
      ) else break
      expect result == tally(0, 0)
      for number, sent in days {
        if number == moved and read_file("van/{date}.day") is none { continue }
        if number == moved { returns += 1 }
        expect count_on(number) == sent.size
      }
    }

    // The last look at the file is four quick operations before the rename. If it's moved just
    // then, a whole copy comes back.
    expect returns <= 4 and operation > 20
  })
}

test "a day that's moved away while it's being sent again doesn't stop the logger" with scenarios {
  with_van("16M", "--warm-alarm 30m", () => {
    _ = log_readings(morning(0, 5))

    // At some of these, the logger has the day's file open, and is about to add to it.
    process = log_with_meddling(each(30..60), morning(0, 5) + steady(1440, 1500, 14), () => {
      _ = move_away("2027-01-07")
    }) else panic("the logger makes that many")

    process.close_input()
    expect process.wait_for_exit(1m) == 4 and process.stderr() == alarm_line("warm", minute(1440))
    expect entries_on(1) == steady(1440, 1500, 14)
  })
}

test "whenever a day is moved, each reading that's sent is kept or refused, and logging goes on"
    with scenarios {
  set_time_limit(120s)
  with_van("48K", "--warm-alarm 30m", () => {
    (mode, moved) = each((0o644, 0), (0o444, 0), (0, 0), (0o644, 1))
    date = "{reading(1440 * moved, 5).date()}"

    // The first day is sent again in part, added to, condensed and gone back to.
    before = steady(0, 700, 5)
    resent = steady(690, 700, 5)
    fresh = steady(700, 710, 5) + steady(1440, 1480, 14) + [reading(710, 5)]
    var operation = 0
    loop {
      operation += 1
      for name in ["07.day", "08.day"] { remove_file("van/2027-01-{name}") }
      remove_file("old/{date}.day")
      write_file("old/notes", "")
      write_file("van/2027-01-07.day", day.encode(before))
      write_file("van/2027-01-08.day", "")
      set_mode("2027-01-07", mode)
      process = log_with_meddling(operation, resent + fresh, () => {
        main_host().run_function(() => {
          io.rename("van/{date}.day", "old/{date}.day")
          file_details.chmod("old/{date}.day", 0o644)
        })
      }) else break

      process.close_input()
      _ = process.wait_for_exit(1m)
      counts = process.stdout().words().filter_map(word => word.to_int())
      expect counts.sum() == resent.size + fresh.size
      expect process.exit_code() == if counts[2] > 0 { 3 } else { 4 }
      expect counts[2] == 0 or mode != 0o644
      expect process.stderr().contains("ALARM: a warm spell")

      // What wasn't refused is in the folder, or in the day that was moved.
      away = day.decode(reading(1440 * moved, 5).date(), read_file_bytes("old/{date}.day") else [])
      kept = entries_on(0) + entries_on(1) + away.entries()
      expect before.all(one => kept.any(entry => entry.covers(one)))
      expect fresh.count(one => not kept.any(entry => entry.covers(one))) <= counts[2]
    }

    expect operation > 50
  })
}
