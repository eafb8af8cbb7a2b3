// Helpers for the tests that run the real main on a simulated machine.
import io
import sim
import server/scenarios { CommandResult, run_command, write_file }
import /src/helpers { ticks }
import /src/main

// The window that begins where `helpers.ticks` counts from.
pub const ten_minutes = "--from 2027-01-07T14:00 --to 2027-01-07T14:10"

pub const shrank_note = "  note: logs/app.log shrank during the search, and was examined again\n"

// Runs `scene` on a machine that has these files, and whose TZ is `zone`.
pub fn with_files(files: [(Str, Text)], zone: Str = "UTC", scene: fn()) {
  scenarios.run(main.main, autostart: false, settings: ["TZ={zone}"], () => {
    for (path, text) in files { write_file(path, text) }
    scene()
  })
}

// Surveys these files of the folder "logs" between two minutes of 2026-01-06, and expects these
// rows below the heading. `arguments` come after the window.
pub fn expect_report(files: [(Str, Text)], from: Str, to: Str, rows: Str, arguments: Str = "logs") {
  with_files([], () => {
    for (name, text) in files { write_file("logs/{name}", text) }
    heading = "From 2026-01-06 {from}:00 +00:00 to 2026-01-06 {to}:00 +00:00"
    expect run_command("--from 2026-01-06T{from} --to 2026-01-06T{to} {arguments}")
      == CommandResult { stdout: "{heading}\n\n{rows}\n" }
  })
}

// `operations` counts the run's file operations. It wasn't disturbed if it had too few.
pub data Run { outcome: CommandResult, operations: Int, was_disturbed: Bool }

// Runs a command, and calls `meanwhile` just before one of its file operations.
pub fn run_despite(operation: Int, arguments: Str, meanwhile: concurrent fn()) -> Run {
  start = sim.file_operations()
  (outcome, happened) =
    sim.pause_at_file_operation(operation, 1m, () => run_command(arguments), _ => meanwhile())
  Run { outcome, operations: sim.file_operations() - start, was_disturbed: happened is not none }
}

pub fn without_shrank_note(outcome: CommandResult) -> CommandResult {
  CommandResult { ..outcome, stdout: outcome.stdout.replace(shrank_note, "") }
}

// Empties a file, and writes `text` at an offset. The file keeps its inode.
pub fn rewrite(path: Path, at: Size, text: Str) {
  file = io.open_to_write(path, create: false)
  file.resize(0)
  file.write_at(at, text)
}

// The one service has lost the minutes from 14:02 to 14:05, and was silent from 14:07 to 14:09.
pub fn with_gap_and_silence(scene: fn()) {
  files: List<(Str, Text)> = [
    ("logs/app.log", ticks(300, 420, 30) + ticks(540, 660, 30)),
    ("logs/app.log.1", ticks(-60, 120, 30)),
  ]

  with_files(files, scene)
}
