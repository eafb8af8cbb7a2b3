// These tests run the real main with --save, on a simulated machine.
import file_details
import io
import sim
import server/scenarios {
  CommandResult, main_host, read_file, run_command, start_command, write_file,
}
import /src/helpers { dated }
import ./machine { with_files }

const four_minutes = "--from 2026-01-06T14:00 --to 2026-01-06T14:04"

// The live log of the first service begins with a copy of the older one's end.
fn with_three_services(scene: fn()) {
  shared = dated(["14:01:00 c\n", "14:02:00 d\n"])
  files: List<(Str, Text)> = [
    ("logs/api.log.1", dated(["13:59:00 a\n", "14:00:00 b\n"]) + shared),
    ("logs/api.log", shared + dated(["14:03:00 ERROR boom\n\tat a.B\n", "14:04:00 e\n"])),
    ("logs/cron.log", dated(["13:00:00 x\n"])),
    ("logs/db/db.log", dated(["14:00:30 p\n", "14:01:30 q\n"])),
  ]

  with_files(files, scene)
}

fn everything_on_disk() -> (Map<Text, List<u8>>, List<Text>) {
  (
    main_host().edit_disk(disk => copy disk.files),
    io.walk(".", _ => true).map(entry => copy entry.name),
  )
}

test "each service's ranges are saved in one file, beside both reports" with scenarios {
  with_three_services(() => {
    expected = """
      From 2026-01-06 14:00:00 +00:00 to 2026-01-06 14:04:00 +00:00

      logs/api.log
        14:00:00 - 14:02:00  read  logs/api.log.1  bytes 22-88  [NEXT IN LINE FOR DELETION]
        14:03:00 - 14:03:00  read  logs/api.log  bytes 44-83
        note: logs/api.log bytes 0-44 are left out, as a copy of logs/api.log.1
        saved: 001-api.log  105 bytes

      logs/cron.log
        14:00:00 - 14:04:00  GAP  nothing survives for 4 minutes

      logs/db/db.log
        14:00:30 - 14:01:30  read  logs/db/db.log  bytes 0-44
        14:02:00 - 14:04:00  GAP   nothing survives for 2 minutes
        saved: 002-db.log  44 bytes

      Saved 149 bytes in incident

      """
    expect run_command("{four_minutes} --save incident logs") == CommandResult { stdout: expected }
    expect io.list_names("incident") == ["001-api.log", "002-db.log", "report.json", "report.txt"]
    expect read_file("incident/001-api.log")
      == dated(["14:00:00 b\n", "14:01:00 c\n", "14:02:00 d\n", "14:03:00 ERROR boom\n\tat a.B\n"])
    expect read_file("incident/002-db.log") == read_file("logs/db/db.log")
    expect read_file("incident/report.txt") == expected
    expect read_file("incident/report.json")
      == run_command("{four_minutes} --json --save again logs").stdout
    expect read_file("again/report.txt") == expected.replace("in incident", "in again")
  })
}

test "a saved file can be surveyed in its turn" with scenarios {
  with_three_services(() => {
    _ = run_command("{four_minutes} --save incident logs")
    expected = """
      From 2026-01-06 13:59:00 +00:00 to 2026-01-06 14:05:00 +00:00

      incident/001-api.log
        13:59:00 - 14:00:00  GAP   nothing survives for 1 minute
        14:00:00 - 14:03:00  read  incident/001-api.log  bytes 0-105
        14:04:00 - 14:05:00  GAP   nothing survives for 1 minute

      """
    expect run_command("--from 2026-01-06T13:59 --to 2026-01-06T14:05 incident/001-api.log")
      == CommandResult { stdout: expected }
  })
}

test "the reports are saved even if there's no range" with scenarios {
  with_three_services(() => {
    write_file("quiet/app.log", dated(["13:59:00 a\n", "14:02:00 b\n"]))
    write_file("quiet/readme.txt", "hello\n")
    expected = """
      From 2026-01-06 14:00:00 +00:00 to 2026-01-06 14:02:00 +00:00

      quiet/app.log
        14:00:00 - 14:02:00  silence  nothing was logged for 2 minutes

      Skipped
        quiet/readme.txt wasn't searched: no whole line has a timestamp

      Saved 0 bytes in quiet-kept

      """
    expect run_command(
      "--from 2026-01-06T14:00 --to 2026-01-06T14:02 --save quiet-kept --save-limit 1K quiet"
    ) == CommandResult { stdout: expected }
    expect io.list_names("quiet-kept") == ["report.json", "report.txt"]
  })
}

test "only I can read the folder and its files" with scenarios {
  with_three_services(() => {
    main_host().edit_disk(disk => disk.default_umask = 0)
    expect run_command("{four_minutes} --save ./incident/ logs").stdout
      .ends_with("in ./incident/\n")
    expect file_details.metadata("incident", follow: false)?.mode == 0o700
    for name in io.list_names("incident") {
      expect file_details.metadata("incident/{name}", follow: false)?.mode == 0o600
    }
  })
}

test "a file that couldn't be searched is reported, and the rest is saved" with scenarios {
  with_three_services(() => {
    main_host().edit_disk(disk => disk.denied = ["logs/api.log.1"])
    outcome = run_command("{four_minutes} --save incident logs")
    expect outcome.exit_code == 1
    expect outcome.stdout.contains("logs/api.log.1 wasn't searched: access is denied")
    expect outcome.stdout.ends_with("\nSaved 127 bytes in incident\n")
  })
}

test "without --save, nothing is written" with scenarios {
  with_three_services(() => {
    changes = main_host().edit_disk(disk => disk.changes_tried)
    expect run_command("{four_minutes} logs").exit_code == 0
    expect main_host().edit_disk(disk => disk.changes_tried) == changes
  })
}

test "if the disk fills up, I get the plain report, and nothing is left" with scenarios {
  with_three_services(() => {
    (before, plain) = (everything_on_disk(), run_command("{four_minutes} logs"))
    room = each(0, 50, 120, 200, 1000)
    main_host().edit_disk(disk => disk.free_bytes = room)
    outcome = run_command("{four_minutes} --save incident logs")
    expect outcome.exit_code == 3 and outcome.stdout == plain.stdout
    expect outcome.stderr.starts_with("logcover: nothing was saved: ")
    expect outcome.stderr.ends_with("the disk is full\n")
    expect everything_on_disk() == before
  })
}

test "a failure to print the report doesn't undo the save" with scenarios {
  with_three_services(() => {
    process = start_command("{four_minutes} --save incident logs")
    process.close_output()
    expect process.wait_for_exit(1m) == 141
    expect read_file("incident/report.txt")?.ends_with("Saved 149 bytes in incident\n") == true
  })
}

// `arguments` come after the window.
fn expect_refusal(arguments: Str, words: Str) {
  changes = main_host().edit_disk(disk => disk.changes_tried)
  outcome = run_command("{four_minutes} {arguments}")
  expect outcome.exit_code == 2 and outcome.stdout == "" and outcome.stderr.contains(words)
  expect main_host().edit_disk(disk => disk.changes_tried) == changes
}

test "a save to a name that's taken is refused, whatever has it" with scenarios {
  with_three_services(() => {
    _ = run_command("{four_minutes} --save incident logs")
    io.make_folders("empty")
    write_file("file", "")
    file_details.make_symlink("nowhere", "broken")
    name = each("incident", "empty", "file", "broken", "logs", "logs/db", ".")
    expect_refusal("--save {name}{each("", "/")} logs", "exists")
  })
}

test "a folder with no parent is refused" with scenarios {
  with_three_services(() => {
    write_file("file", "")
    file_details.make_symlink("nowhere", "broken")
    expect_refusal("--save {each("gone", "gone/..", "file", "broken")}/kept logs", "is missing")
  })
}

test "a folder inside the survey is refused, by whatever path or link" with scenarios {
  with_three_services(() => {
    file_details.make_symlink("logs", "to-logs")
    file_details.make_symlink("logs/db", "to-db")
    parent = each("logs", "logs/db", "logs/db/..", "/here/logs", "to-logs", "to-db", "to-db/..")
    roots = each("logs", "./logs/", "to-logs", "logs/cron.log to-db/..", ".")
    expect_refusal("--save {parent}/kept {roots}", "inside")
  })
}

test "a folder below a surveyed one that can't be listed is refused" with scenarios {
  with_three_services(() => {
    io.make_folders("logs/drop/box")
    file_details.chmod("logs/drop", 0o300)
    expect_refusal("--save logs/drop/box/kept logs", "inside")
  })
}

test "a folder may be beside what's surveyed, or behind a link that isn't followed" with scenarios {
  with_three_services(() => {
    io.make_folders("logs-kept")
    file_details.make_symlink("../logs-kept", "logs/out")
    arguments = each("logs/kept logs/db logs/api.log", "logs-kept/kept logs", "logs/out/kept logs")
    expect run_command("{four_minutes} --save {arguments}").exit_code == 0
  })
}

test "if the folder can't be checked or made, I get the plain report" with scenarios {
  with_three_services(() => {
    io.make_folders("locked")
    file_details.chmod("locked", each(0o000, 0o500))
    expect run_command("{four_minutes} --save locked/kept logs") == CommandResult {
      exit_code: 3,
      stdout: run_command("{four_minutes} logs").stdout,
      stderr: "logcover: nothing was saved: locked/kept: access is denied\n",
    }
  })
}

test "a limit that's malformed, or has no --save, is refused" with scenarios {
  with_three_services(() => {
    expect_refusal("--save kept --save-limit={each("", "1.5M", "-1", "1KB")} logs", "--save-limit")
    expect_refusal("--save-limit 1G logs", "--save-limit")
  })
}

test "zeros, continued rows and whole files are saved, if all of them fit the limit"
    with scenarios {
  with_files([], () => {
    torn =
      dated(["14:08:00 a\n", "14:08:30 wri{"\0".repeat(8)}", "14:09:00 ERROR boom\n\tat a.B\n"])
    rest = "\tat c.D\nCaused by: disk full\n"
    disordered = dated(["13:00:00 w\n", "14:09:05 x\n", "14:09:00 y\n", "14:08:00 z\n"])
    finished = dated(["14:08:10 m\n", "14:09:10 n\n"])
    write_file("logs/app.log.1", torn)
    write_file("logs/app.log", rest + dated(["14:11:00 b\n"]))
    write_file("logs/my web.log", disordered)
    write_file("logs/x/app.log", finished + "half")
    window = "--from 2026-01-06T14:08 --to 2026-01-06T14:10"
    before = everything_on_disk()
    expect run_command("{window} --save 'my copy' --save-limit 252 logs") == CommandResult {
      exit_code: 3,
      stdout: run_command("{window} logs").stdout,
      stderr: "logcover: nothing was saved: the ranges add up to 253 bytes, and --save-limit is 252\n",
    }

    expect everything_on_disk() == before
    expected = """
      From 2026-01-06 14:08:00 +00:00 to 2026-01-06 14:10:00 +00:00

      logs/app.log
        14:08:00 - 14:09:00  read  logs/app.log.1  bytes 0-92  [NEXT IN LINE FOR DELETION]
        continued            read  logs/app.log  bytes 0-29
        saved: 001-app.log  121 bytes

      'logs/my web.log'
        14:08:00 - 14:09:05  read  'logs/my web.log'  bytes 0-88  [whole file: out of order by 1m5s]
        saved: 002-my_web.log  88 bytes

      logs/x/app.log
        14:08:10 - 14:09:10  read  logs/x/app.log  bytes 0-44
        note: logs/x/app.log ends with an unfinished line, at bytes 44-48
        saved: 003-app.log  44 bytes

      Saved 253 bytes in 'my copy'

      """
    expect run_command("{window} --save 'my copy' --save-limit 253 logs")
      == CommandResult { stdout: expected }
    expect read_file("my copy/001-app.log") == torn + rest
    expect read_file("my copy/002-my_web.log") == disordered
    expect read_file("my copy/003-app.log") == finished
    expect run_command("{window} 'my copy/001-app.log'").stdout
      .ends_with("\n  14:08:00 - 14:09:00  read  'my copy/001-app.log'  bytes 0-121\n")
  })
}

test "whichever call fails, the folder is whole, or I'm told and nothing is left" with scenarios {
  set_time_limit(120s)
  with_three_services(() => {
    call = each(0..=300)
    before = everything_on_disk()
    main_host().edit_disk(disk => disk.failing_calls = [call])
    outcome = run_command("{four_minutes} --save incident logs")
    unused = main_host().edit_disk(disk => replace(edit disk.failing_calls, []))
    if call == 300 { expect not unused.is_empty() }  // So no call was left out.
    if outcome.exit_code is 2 | 3 {
      expect everything_on_disk() == before and not outcome.stdout.contains("aved")
      expect outcome.stderr.starts_with("logcover: ") and not outcome.stderr.contains("may not")
      return
    }

    expect read_file("incident/report.txt") == outcome.stdout
    if outcome.exit_code == 0 {
      expect read_file("incident/001-api.log")?.size == 105
      expect read_file("incident/002-db.log") == read_file("logs/db/db.log")
    } else {
      expect outcome.exit_code == 1 and outcome.stdout.contains("wasn't searched")
    }
  })
}

test "a kill or a power cut leaves the folder whole or missing, and doesn't hinder the next run"
    with scenarios {
  set_time_limit(120s)
  with_three_services(() => {
    // A log that can't be read is rightly left out of the folder, so the test above has the errors.
    scenarios.check_all_or_nothing(
      "{four_minutes} --save incident logs",
      reads: ["{four_minutes} incident"],
      except: [:error],
    )
  })
}

test "whenever something else takes the name, that's left as it is" with scenarios {
  with_three_services(() => {
    operation = each(1..=300)
    (outcome, was_free) = sim.pause_at_file_operation(
      operation,
      1m,
      () => run_command("{four_minutes} --save incident logs"),
      _ => {
        is_free = not io.exists("incident")
        io.make_folders("incident")
        is_free
      },
    )

    if operation == 300 { expect was_free is none }  // So no operation was left out.
    if was_free == true {
      expect outcome.exit_code is 2 | 3 and outcome.stderr.contains("exists")
      expect io.list_names("incident").is_empty()
    } else {
      expect outcome.exit_code == 0
    }

    expect not io.exists(".partial-tree-of-incident")
  })
}

test "of two saves to one folder at the same time, just one succeeds" with scenarios {
  with_three_services(() => {
    simulate(except: sim.FaultKind.all, () => {
      runs = ["logs/db", "logs"].map(root => start_command("{four_minutes} --save incident {root}"))
      winners = runs.filter(run => run.wait_for_exit(1h) == 0)
      expect winners is [only] and read_file("incident/report.txt") == only.stdout()
    })
  })
}

test "my own files are kept, even in a folder that's named like the temporary one" with scenarios {
  with_three_services(() => {
    io.make_private_folders(".partial-tree-of-incident")
    write_file(".partial-tree-of-incident/mine", "notes")
    (files, _) = everything_on_disk()
    expect run_command("{four_minutes} --save incident logs").exit_code == 0
    expect files.all((name, bytes) => everything_on_disk().0.get(name) == bytes)
  })
}

test "what a killed save left can be rescued, but not by a save that would clear it away"
    with scenarios {
  with_three_services(() => {
    write_file(".partial-tree-of-incident/tree/001-db.log", dated(["14:00:30 p\n"]))
    expect_refusal("--save incident{each("", "/")} .partial-tree-of-incident", "killed save")
    expect run_command("{four_minutes} --save rescued .partial-tree-of-incident").exit_code == 0
  })
}
