// Changes the logs under the real main, at each of the file operations of a save.
import io
import sim
import tasks
import server/scenarios {
  CommandResult, main_host, read_file, run_command, start_command, write_file,
}
import /src/helpers { ticks }
import ./machine { rewrite, run_despite, shrank_note, ten_minutes, with_files }

// Its ends are longer than a fingerprint's, and have no stamp.
fn live_log(start: Int) -> Text {
  "# banner\n".repeat(60) + ticks(start, start + 120, 30) + "\tat main\n".repeat(60)
}

fn with_one_service(scene: fn()) {
  with_files([("logs/app.log", live_log(240)), ("logs/app.log.1", ticks(-60, 240, 30))], scene)
}

const unfinished = "2027-01-07T15:00:00Z cut sho"

type Event = rename | delete | shrink | refill | leave_hole | restart | grow

// Nothing is synced, since the save would go on meanwhile.
fn cause(event: Event) {
  size = live_log(240).size
  match event {
    :rename => {
      io.rename("logs/app.log.1", "logs/app.log.2", durable: false)
      io.rename("logs/app.log", "logs/app.log.1", durable: false)
      io.save("logs/app.log", ticks(480, 600), durable: false)
    }
    :delete => io.remove("logs/app.log", durable: false)
    :shrink => io.open_to_write("logs/app.log").resize(size - 9)
    :refill => rewrite("logs/app.log", 0, ticks(480, 600))
    :leave_hole => rewrite("logs/app.log", size, ticks(480, 500, 10))
    :restart => rewrite("logs/app.log", 0, live_log(420) + unfinished)
    :grow => io.open_to_write("logs/app.log").add(unfinished)
  }
}

// The report and the bytes that a run has saved, but for what may differ between runs.
fn saved_by(run: CommandResult, folder: Str) -> (Text, Text?) {
  expect run.exit_code == 0 and run.stderr == ""
  expect read_file("{folder}/report.txt") == run.stdout
  (run.stdout.replace(shrank_note, "").trim_suffix("{folder}\n"), read_file("{folder}/001-app.log"))
}

fn save_arguments(folder: Str) -> Text { "{ten_minutes} --save {folder} logs" }

fn save_in(folder: Str) -> CommandResult { run_command(save_arguments(folder)) }

fn is_all_copied() -> Bool {
  size = ticks(0, 240, 30).size + live_log(240).size
  io
    .walk(".", _ => true)
    .any(entry => entry.name.ends_with("/001-app.log") and entry.stat.size == size)
}

test "whenever the logs rotate, what's saved is true of them before or after, and is no mixture"
    with scenarios {
  set_time_limit(120s)
  with_one_service(() => {
    event = each(Event.all)
    operation = each(1..=220)
    names = io.list_names(".")

    // A change after the last range has been read may come too late to count. Five operations then
    // check its log, and two add it to the copy.
    (calm, was_copied) = sim.pause_at_file_operation(
      operation + 5 + 2,
      1m,
      () => save_in("before"),
      _ => is_all_copied(),
    )
    before = saved_by(calm, "before")
    during = run_despite(operation, save_arguments("during"), () => cause(event))
    if operation == 220 { expect not during.was_disturbed }  // So no operation was left out.
    saved = saved_by(during.outcome, "during")
    expect saved == saved_by(save_in("after"), "after") or (was_copied != false and saved == before)
    expect io.list_names(".") == (names + ["after", "before", "during"]).sorted()
  })
}

// Returns the number of the first file operation of a save that finds the temporary folder.
fn first_operation_of_copy() -> Int {
  var operation = 0
  loop {
    operation += 1
    (_, is_begun) = sim.pause_at_file_operation(
      operation,
      1m,
      () => save_in("trial"),
      _ => { io.exists(".partial-tree-of-trial") },
    )

    io.remove_tree("trial")
    if is_begun else panic("there was no temporary folder") { return operation }
  }
}

test "a log that only grows or is touched doesn't start the survey again" with scenarios {
  with_one_service(() => {
    operation = first_operation_of_copy()
    usual = run_despite(operation, save_arguments("kept"), () => {}).operations
    io.remove_tree("kept")
    (at, text) = each((live_log(240).size, ticks(400, 410)), (0, "#"))
    during = run_despite(operation, save_arguments("kept"), () => {
      io.open_to_write("logs/app.log").write_at(at, text)
    })

    expect during.operations == usual
    expect saved_by(during.outcome, "kept").1 == ticks(0, 240, 30) + live_log(240)
  })
}

test "a range that's rewritten is searched again, though its file's ends are the same"
    with scenarios {
  with_one_service(() => {
    edited = live_log(240).replace("14:05:30", "14:07:30")
    outcome = run_despite(first_operation_of_copy(), save_arguments("kept"), () => {
      rewrite("logs/app.log", 0, edited)
    }).outcome

    expect outcome.stdout.contains(shrank_note)
      and outcome.stdout.contains("14:04:00 - 14:07:30  read")
    expect saved_by(outcome, "kept").1 == ticks(0, 240, 30) + edited
  })
}

// Calls `meddle` with the count so far, each time that a temporary folder appears.
fn save_while(arguments: Str = "logs", meddle: fn(Int)) -> CommandResult {
  process = start_command("{ten_minutes} --save kept {arguments}")
  var count = 0, was_there = false
  while process.exit_code() is none {
    is_there = io.exists(".partial-tree-of-kept")
    if is_there and not was_there {
      count += 1
      meddle(count)
    }

    was_there = is_there
    _ = tasks.sleep(100us)
  }

  exit_code = process.exit_code() else panic("it has ended")
  CommandResult { exit_code, stdout: process.stdout(), stderr: process.stderr() }
}

fn refill(count: Int) { rewrite("logs/app.log", 0, live_log(240 + count)) }

test "after the tenth round, a range that can't be copied is left out, and the rest is saved"
    with scenarios {
  with_one_service(() => {
    write_file("logs/db.log", ticks(0, 600, 60))
    event = each(Event.delete, :shrink, :refill, :leave_hole, :restart)
    outcome = save_while(count => {
      if count < 10 { refill(count) } else if count == 10 { cause(event) }
    })

    expected = """
      From 2027-01-07 14:00:00 +00:00 to 2027-01-07 14:10:00 +00:00

      logs/app.log
        14:00:00 - 14:03:30  read  logs/app.log.1  bytes 52-260  [NEXT IN LINE FOR DELETION]
        14:04:09 - 14:05:39  read  logs/app.log  bytes 0-1184  [NOT SAVED]
        14:06:00 - 14:10:00  GAP   nothing survives for 4 minutes
      {shrank_note}  saved: 001-app.log  208 bytes

      logs/db.log
        14:00:00 - 14:09:00  read  logs/db.log  bytes 0-260
        saved: 002-db.log  260 bytes

      WARNING: these files kept changing or failing, so the report may be out of date
        logs/app.log

      Saved 468 bytes in kept

      """
    expect outcome == CommandResult { exit_code: 1, stdout: expected }
    expect read_file("kept/report.txt") == expected
    expect read_file("kept/001-app.log") == ticks(0, 240, 30)
    expect read_file("kept/002-db.log") == ticks(0, 600, 60)
  })
}

test "after the tenth round, a service whose only range can't be read has no file" with scenarios {
  with_one_service(() => {
    write_file("logs/db.log", ticks(0, 600, 60))
    outcome = save_while(count => {
      if count < 10 {
        refill(count)
      } else {
        main_host().edit_disk(disk => disk.denied = ["logs/db.log"])
      }
    })

    expect outcome.exit_code == 1 and outcome.stdout.contains("db.log  bytes 0-260  [NOT SAVED]\n")
    expect outcome.stdout.ends_with("out of date\n  logs/db.log\n\nSaved 1392 bytes in kept\n")
    expect io.list_names("kept") == ["001-app.log", "report.json", "report.txt"]
  })
}

test "after the tenth round, a file that was renamed is still saved, and is warned of"
    with scenarios {
  with_one_service(() => {
    named = each("logs", "logs/app.log logs/app.log.1")
    outcome = save_while(named, count => if count < 10 { refill(count) } else { cause(:rename) })
    expect outcome.exit_code == 1 and not outcome.stdout.contains("NOT SAVED")
    expect outcome.stdout.contains("out of date\n  logs/app.log\n  logs/app.log.1\n")
    expect read_file("kept/001-app.log") == ticks(0, 240, 30) + live_log(249)
  })
}

// The older log may be open by the time that the folder appears, so it's the live one that moves.
test "after the tenth round, a file isn't saved if it has an excluded name before its copy begins"
    with scenarios {
  with_one_service(() => {
    outcome = save_while("--exclude '*.bak' logs", count => {
      if count < 10 { return refill(count) }
      io.rename("logs/app.log", "logs/app.log.bak", durable: false)
    })

    expect outcome.exit_code == 1 and outcome.stdout.contains("log  bytes 0-1184  [NOT SAVED]\n")
    expect outcome.stdout.ends_with(
      "  logs/app.log\n\nExcluded 0 files\n\nSaved 208 bytes in kept\n"
    )
    expect read_file("kept/001-app.log") == ticks(0, 240, 30)
  })
}

test "if writing fails after the tenth round, the report says nothing of the copying"
    with scenarios {
  with_one_service(() => {
    outcome = save_while(count => {
      refill(count)
      if count == 10 { main_host().edit_disk(disk => disk.failing_syncs = 1) }
    })

    expect outcome.exit_code == 3 and outcome.stdout.ends_with(shrank_note)
    expect not outcome.stdout.contains("SAVED") and not io.exists("kept")
  })
}
