// Changes the logs under the real main, at each of the file operations of a save.
import sim
import server/scenarios { CommandResult, read_file, run_command, write_file }
import ./helpers { ticks }
import ./main

const ten_minutes = "--from 2027-01-07T14:00 --to 2027-01-07T14:10"

// Its ends are longer than a fingerprint's, and have no stamp.
fn live_log(start: Int) -> Text {
  "# banner\n".repeat(60) + ticks(start, start + 120, 30) + "\tat main\n".repeat(60)
}

fn with_logs(scene: fn()) {
  scenarios.run(main.main, autostart: false, settings: ["TZ=UTC"], () => {
    write_file("logs/app.log", live_log(240))
    write_file("logs/app.log.1", ticks(-60, 240, 30))
    scene()
  })
}

// The file keeps its inode.
fn rewrite(path: Path, at: Size, text: Str) {
  file = io.open_to_write(path)
  file.resize(0)
  file.write_at(at, text)
}

const unfinished = "2027-01-07T15:00:00Z cut sho"

type Event = rename | delete | shrink | refill | leave_hole | restart | grow

fn cause(event: Event) {
  size = live_log(240).size
  match event {
    :rename => {
      io.rename("logs/app.log.1", "logs/app.log.2")
      io.rename("logs/app.log", "logs/app.log.1")
      io.save("logs/app.log", ticks(480, 600))
    }
    :delete => io.remove("logs/app.log")
    :shrink => io.open_to_write("logs/app.log").resize(size - 9)
    :refill => rewrite("logs/app.log", 0, ticks(480, 600))
    :leave_hole => rewrite("logs/app.log", size, ticks(480, 500, 10))
    :restart => rewrite("logs/app.log", 0, live_log(420) + unfinished)
    :grow => io.open_to_write("logs/app.log").add(unfinished)
  }
}

const shrank = "  note: logs/app.log shrank during the search, and was examined again\n"

// The report and the bytes that a run has saved, but for what may differ between runs.
fn saved_by(run: CommandResult, folder: Str) -> (Text, Text?) {
  expect run.exit_code == 0 and run.stderr == ""
  expect read_file("{folder}/report.txt") == run.stdout
  (run.stdout.replace(shrank, "").trim_suffix("{folder}\n"), read_file("{folder}/001-app.log"))
}

fn save_in(folder: Str) -> CommandResult { run_command("{ten_minutes} --save {folder} logs") }

fn is_all_copied() -> Bool {
  size = ticks(0, 240, 30).size + live_log(240).size
  io
    .walk(".", _ => true)
    .any(entry => entry.name.ends_with("/001-app.log") and entry.stat.size == size)
}

test "whenever the logs rotate, what's saved is true of them before or after, and is no mixture"
    with scenarios {
  set_time_limit(120s)
  with_logs(() => {
    event = each(Event.all)
    operation = each(1..=220)
    names = io.list_names(".")

    // A change after the last range has been read may come too late to count. Five operations then
    // check its log, and two add it to the copy.
    (calm, was_copied) = sim.pause_at_file_operation(
      operation + 5 + 2,
      1m,
      () => save_in("before"),
      _ => is_all_copied(),
    )
    before = saved_by(calm, "before")
    (during, happened) =
      sim.pause_at_file_operation(operation, 1m, () => save_in("during"), _ => cause(event))
    if operation == 220 { expect happened is none }  // So no operation was left out.
    saved = saved_by(during, "during")
    expect saved == saved_by(save_in("after"), "after") or (was_copied != false and saved == before)
    expect io.list_names(".") == (names + ["after", "before", "during"]).sorted()
  })
}

// Returns the number of the first file operation of a save that finds the temporary folder.
fn first_operation_of_copy() -> Int {
  var operation = 0
  loop {
    operation += 1
    (_, is_begun) = sim.pause_at_file_operation(
      operation,
      1m,
      () => save_in("trial"),
      _ => { io.exists(".partial-tree-of-trial") },
    )

    io.remove_tree("trial")
    if is_begun else panic("there was no temporary folder") { return operation }
  }
}

// Returns the outcome, and the number of file operations that it took.
fn save_despite(operation: Int, meanwhile: concurrent fn()) -> (CommandResult, Int) {
  start = sim.file_operations()
  (outcome, _) = sim.pause_at_file_operation(operation, 1m, () => save_in("kept"), _ => meanwhile())
  (outcome, sim.file_operations() - start)
}

test "a log that only grows or is touched doesn't start the survey again" with scenarios {
  with_logs(() => {
    operation = first_operation_of_copy()
    (_, usual) = save_despite(operation, () => {})
    io.remove_tree("kept")
    (at, text) = each((live_log(240).size, ticks(400, 410)), (0, "#"))
    (outcome, operations) =
      save_despite(operation, () => io.open_to_write("logs/app.log").write_at(at, text))
    expect operations == usual
    expect saved_by(outcome, "kept").1 == ticks(0, 240, 30) + live_log(240)
  })
}

test "a range that's rewritten is searched again, though its file's ends are the same"
    with scenarios {
  with_logs(() => {
    edited = live_log(240).replace("14:05:30", "14:07:30")
    (outcome, _) = save_despite(first_operation_of_copy(), () => rewrite("logs/app.log", 0, edited))
    expect outcome.stdout.contains(shrank) and outcome.stdout.contains("14:04:00 - 14:07:30  read")
    expect saved_by(outcome, "kept").1 == ticks(0, 240, 30) + edited
  })
}
