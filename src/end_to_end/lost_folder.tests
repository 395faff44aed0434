// A folder that's renamed, removed or replaced while the logger runs.
import io
import server/scenarios {
  CommandResult, main_host, read_file, remove_file, run_command, start_command, wait, write_file,
}
import /src/day
import /src/helpers { lines, reading, steady }
import /src/main { log_with_meddling, setup, with_van }
import ./shared/files { contents_of, entries_on, file_names }

const lost_folder = "fridge: the folder was renamed, removed or replaced while the logger ran\n"

type Fate = renamed | removed

test "a logger whose folder is replaced stops, and leaves the new one alone" with scenarios {
  with_van("1M", () => {
    _ = run_command("setup van --low 2 --high 25 --budget 48K")
    process = start_command("log van")
    wait(1s)
    main_host().run_function(() => io.rename("van", "trial"))
    expect run_command("{setup} --budget 16M --warm-alarm 30m") == CommandResult {}
    process.type_text(lines(steady(0, 600, 5) + steady(600, 660, 14) + steady(660, 1440, 5)))
    wait(1m)
    expect file_names() == ["van/rules.json"]
    expect process.exit_code() == 3 and process.stderr() == lost_folder
  })
}

test "a logger stops if another folder's rules are copied in, but not if its own are lost"
    with scenarios {
  with_van("1M", () => {
    process = start_command("log van")
    wait(1s)
    rules = read_file("van/rules.json") else ""
    (copied, is_other) = each((rules.replace("8.0", "6.0"), true), (rules, false), ("?", false))
    remove_file("van/rules.json")
    process.type_text(lines([reading(0, 7)]))
    wait(1s)
    write_file("van/rules.json", copied)
    process.type_text(lines([reading(1, 7)]))
    wait(1s)
    expect process.stderr() == if is_other { lost_folder } else { "" }
    expect entries_on(0) == steady(0, if is_other { 1 } else { 2 }, 7)
  })
}

test "whenever its folder goes, a logger changes no other, and stops by its next reading"
    with scenarios {
  set_time_limit(120s)
  with_van("1M", () => {
    (fate, is_replaced) = (each(Fate.all), each(true, false))

    // The logger's rules would condense the other folder's excursion. It has a day to condense as
    // it starts, a spare file to make, a day to add to and one to begin.
    _ = run_command("setup first --low 2 --high 25 --budget 48K --warm-alarm 1h")
    write_file("first/2027-01-07.day", day.encode(steady(0, 700, 14)))
    write_file("first/2027-01-08.day", day.encode([reading(1440, 5)]))
    write_file("van/2027-01-07.day", day.encode(steady(0, 700, 14)))
    (first, other) = (contents_of("first"), contents_of("van"))
    var operation = 0, stops = 0
    loop {
      operation += 1
      for folder in ["van", "trial"] {
        main_host().run_function(() => io.remove_tree("./{folder}"))
      }

      for name, contents in first { write_file("van/{name}", contents) }
      process = log_with_meddling(operation, [reading(1441, 5), reading(2880, 5)], () => {
        main_host().run_function(() => match fate {
          :renamed => io.rename("van", "trial")
          :removed => io.remove_tree("van")
        })

        if is_replaced {
          for name, contents in other { write_file("van/{name}", contents) }
        }
      }) else break

      process.type_text(lines([reading(2881, 5)]))
      process.close_input()
      if process.wait_for_exit(1m) == 0 {
        // It hadn't opened a folder yet, so it started with the other one, and went by its rules.
        expect is_replaced and stops == 0 and entries_on(0) == steady(0, 700, 14)
        expect fate is :removed or contents_of("trial") == first
      } else {
        expect process.exit_code() == 3
        expect contents_of("van") == if is_replaced { other } else { Map() }
        expect contents_of("trial").get("2027-01-09.day") != day.encode(steady(2880, 2882, 5))

        // Until it has opened one, the folder is simply missing.
        if process.stderr() == lost_folder { stops += 1 } else { expect stops == 0 }
      }
    }

    expect stops > 50
  })
}
