// Rotates a folder's logs at each of a survey's file operations.
import io
import sim
import server/scenarios { run_command }
import /src/helpers { ticks }
import ./machine { rewrite, run_despite, shrank_note, ten_minutes, with_files, without_shrank_note }

fn with_copy_under_way(scene: fn()) {
  files: List<(Str, Text)> = [
    ("logs/app.log", ticks(240, 480, 10)),
    ("logs/app.log.1", ticks(-60, 240, 10)),
    ("logs/app-2027-01-07.log", ticks(240, 300, 10)),
  ]

  with_files(files, scene)
}

type Rotation = rename | copy_and_empty | copy_and_regrow | copy_and_leave_hole | delete

fn rotate(rotation: Rotation) {
  size = ticks(240, 480, 10).size
  if rotation is not :rename | :delete {
    io.open_to_write("logs/app-2027-01-07.log").add(ticks(300, 480, 10))
  }

  match rotation {
    :rename => {
      io.rename("logs/app.log.1", "logs/app.log.2")
      io.rename("logs/app.log", "logs/app.log.1")
      io.save("logs/app.log", ticks(480, 500, 10))
    }
    :copy_and_empty => rewrite("logs/app.log", 0, "")
    :copy_and_regrow => rewrite("logs/app.log", 0, ticks(480, 600))
    :copy_and_leave_hole => rewrite("logs/app.log", size, ticks(480, 500, 10))
    :delete => io.remove("logs/app.log.1")
  }
}

test "whenever the logs rotate, the report is true of them before or after, and is no mixture"
    with scenarios {
  set_time_limit(120s)
  with_copy_under_way(() => {
    rotation = each(Rotation.all)
    operation = each(1..=100)
    before = run_command("{ten_minutes} logs")
    total = sim.file_operations()
    during = run_despite(operation, "{ten_minutes} logs", () => rotate(rotation))
    if operation == 100 { expect not during.was_disturbed }  // So no operation was left out.
    after = run_command("{ten_minutes} logs")

    // The round ends with two fingerprints of each of the three files, at four operations each. A
    // change to a file that has passed its last check comes after the survey.
    is_in_last_checks = operation > total - 3 * 2 * 4
    expect without_shrank_note(during.outcome) == after
      or (is_in_last_checks and during.outcome == before)
  })
}

test "a file that shrinks during the search is examined again" with scenarios {
  with_copy_under_way(() => {
    outcome = run_despite(45, "{ten_minutes} logs", () => rotate(:copy_and_regrow)).outcome
    expect outcome.stdout.contains(shrank_note)
    expect outcome.stdout.contains("14:08:00 - 14:09:59  read  logs/app.log  bytes 0-3120\n")
  })
}
