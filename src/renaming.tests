// These tests name files one by one to the real main, and rotate them while it runs.
import io
import sim
import server/scenarios { CommandResult, read_file, run_command, write_file }
import ./helpers { ticks }
import ./main

const five_minutes = "--from 2027-01-07T14:00 --to 2027-01-07T14:05"
const both_files = "logs/app.log logs/app.log.1"

// One file is never named.
fn with_logs(scene: fn()) {
  scenarios.run(main.main, autostart: false, settings: ["TZ=UTC"], () => {
    write_file("logs/app.log", ticks(120, 300, 60))
    write_file("logs/app.log.1", ticks(0, 120, 60))
    write_file("logs/app.log.9", ticks(1, 2))
    scene()
  })
}

// Nothing is synced, since the survey would go on meanwhile.
fn rename(from: Path, to: Path) { io.rename(from, to, durable: false) }

fn rotate_live_log() {
  rename("logs/app.log", "logs/app.log.1")
  write_file("logs/app.log", "")
}

fn rotate() {
  rename("logs/app.log.1", "logs/app.log.2")
  rotate_live_log()
}

// Calls `meanwhile` before one of the run's file operations. Returns none if it had too few.
fn run_despite(operation: Int, arguments: Str, meanwhile: concurrent fn()) -> CommandResult? {
  (outcome, happened) = sim.pause_at_file_operation(
    operation,
    1m,
    () => run_command("{five_minutes} {arguments}"),
    _ => meanwhile(),
  )

  happened.map(_ => outcome)
}

test "a named file is listed and saved under its new name" with scenarios {
  with_logs(() => {
    expected = """
      From 2027-01-07 14:00:00 +00:00 to 2027-01-07 14:05:00 +00:00

      logs/app.log
        14:00:00 - 14:01:00  read  logs/app.log.2  bytes 0-52  [NEXT IN LINE FOR DELETION]
        14:02:00 - 14:04:00  read  logs/app.log.1  bytes 0-78
        saved: 001-app.log  130 bytes

      Saved 130 bytes in kept

      """
    expect run_despite(50, "--save kept {both_files}", () => rotate())
      == CommandResult { stdout: expected }
    expect read_file("kept/001-app.log") == ticks(0, 300, 60)
  })
}
