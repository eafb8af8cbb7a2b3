// These tests name files one by one to the real main, and rotate them while it runs.
import file_details
import io
import server/scenarios { CommandResult, read_file, run_command, write_file }
import /src/helpers { ticks }
import ./machine { run_despite, with_files }

const five_minutes = "--from 2027-01-07T14:00 --to 2027-01-07T14:05"
const both_files = "logs/app.log logs/app.log.1"

// One file is never named.
fn with_three_files(scene: fn()) {
  files: List<(Str, Text)> = [
    ("logs/app.log", ticks(120, 300, 60)),
    ("logs/app.log.1", ticks(0, 120, 60)),
    ("logs/app.log.9", ticks(1, 2)),
  ]

  with_files(files, scene)
}

// Nothing is synced, since the survey would go on meanwhile.
fn rename(from: Path, to: Path) { io.rename(from, to, durable: false) }

fn rotate_live_log() {
  rename("logs/app.log", "logs/app.log.1")
  write_file("logs/app.log", "")
}

fn rotate() {
  rename("logs/app.log.1", "logs/app.log.2")
  rotate_live_log()
}

test "a named file is listed and saved under its new name" with scenarios {
  with_three_files(() => {
    expected = """
      From 2027-01-07 14:00:00 +00:00 to 2027-01-07 14:05:00 +00:00

      logs/app.log
        14:00:00 - 14:01:00  read  logs/app.log.2  bytes 0-52  [NEXT IN LINE FOR DELETION]
        14:02:00 - 14:04:00  read  logs/app.log.1  bytes 0-78
        saved: 001-app.log  130 bytes

      Saved 130 bytes in kept

      """
    during = run_despite(50, "{five_minutes} --save kept {both_files}", () => rotate())
    expect during.was_disturbed and during.outcome == CommandResult { stdout: expected }
    expect read_file("kept/001-app.log") == ticks(0, 300, 60)
  })
}

// After each, the same files and their successors have these `names`.
table Move      | names: Str                                   | options: Str {
  rotation      | "logs/app.log logs/app.log.1 logs/app.log.2" | ""
  half_rotation | "logs/app.log logs/app.log.2"                | ""
  other_name    | "logs/app.log logs/evidence"                 | ""
  excluded      | "logs/app.log logs/app.log.1 logs/app.log.2" | "--exclude '*.2'"
}

fn Move.make(self) {
  match self {
    :rotation | :excluded => rotate()
    :half_rotation => rename("logs/app.log.1", "logs/app.log.2")
    :other_name => rename("logs/app.log.1", "logs/evidence")
  }
}

// The first two operations look at the two paths.
const first_operation = 3
const last_operation = 220

test "whenever a named file is renamed, it's as if I'd named it by its old name or its new one"
    with scenarios {
  set_time_limit(120s)
  with_three_files(() => {
    (move, save) = (each(Move.all), each("", "--save kept"))
    operation = each(first_operation..=last_operation)
    options = "{move.options} {save}"
    before = take_saved(run_command("{five_minutes} {options} {both_files}"))
    run = run_despite(operation, "{five_minutes} {options} {both_files}", () => move.make())
    if not run.was_disturbed { return }
    expect operation < last_operation  // So no operation was left out.
    during = take_saved(run.outcome)
    after = take_saved(run_command("{five_minutes} {options} {move.names}"))
    expect during == before or during == after
  })
}

fn take_saved(outcome: CommandResult) -> (CommandResult, Text?) {
  saved = read_file("kept/001-app.log")
  io.remove_tree("kept")
  (outcome, saved)
}

test "whenever a named file leaves its folder, its lines are saved or I'm warned" with scenarios {
  set_time_limit(120s)
  with_three_files(() => {
    io.make_folders("logs/old")
    (is_deleted, is_replaced) = (each(false, true), each(false, true))
    operation = each(first_operation..=last_operation)
    during = run_despite(operation, "{five_minutes} --save kept {both_files}", () => {
      rename("logs/app.log.1", "logs/old/app.log.2")
      if is_deleted { io.remove("logs/old/app.log.2", durable: false) }
      if is_replaced { rotate_live_log() }
    })

    if not during.was_disturbed or read_file("kept/001-app.log") == ticks(0, 300, 60) { return }
    outcome = during.outcome
    expect outcome.exit_code == 1 and outcome.stdout.contains("out of date\n  logs/app.log.1\n\n")
    expect outcome.stdout.contains("nothing for 2 minutes, unless")
    expect read_file("kept/001-app.log") == ticks(120, 300, 60)
  })
}

test "I'm warned of a file that rotated away between the first looks at two paths" with scenarios {
  with_three_files(() => {
    during = run_despite(first_operation - 1, "{five_minutes} {both_files}", () => rotate())
    expect during.was_disturbed and during.outcome.exit_code == 1
    expect during.outcome.stdout.ends_with("out of date\n  logs/app.log.1\n")
  })
}

test "a named link that leads nowhere is skipped, and is no bad request" with scenarios {
  with_three_files(() => {
    file_details.make_symlink("nowhere", "logs/current")
    outcome = run_command("{five_minutes} {both_files} logs/current")
    expect outcome.exit_code == 1
    expect outcome.stdout.ends_with("logs/current wasn't searched: no such file or folder\n")
  })
}

test "a renamed file isn't listed by the name of a hard link that I didn't name" with scenarios {
  with_three_files(() => {
    file_details.make_hard_link("logs/app.log.1", "logs/{each("a", "z")}.txt")
    during = run_despite(first_operation, "{five_minutes} {both_files}", () => rotate())
    expect during.was_disturbed
    expect during.outcome == run_command("{five_minutes} {both_files} logs/app.log.2")
  })
}
