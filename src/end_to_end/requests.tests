// The options that shape a search, and the exit codes.
import io
import sim
import server/scenarios { CommandResult, main_host, run_command, start_command, write_file }
import /src/helpers { dated, ticks }
import ./machine { expect_report, ten_minutes, with_gap_and_silence }

test "jitter narrows a file that's a little out of order" with scenarios {
  with_gap_and_silence(() => {
    write_file("web.log", ticks(-9, -8) + ticks(1, 2) + ticks(0, 1))
    expect run_command("{ten_minutes} web.log").stdout.contains("bytes 0-78  [whole file")
    expect run_command("{ten_minutes} --jitter 1s web.log").stdout.contains("bytes 26-78\n")
  })
}

test "jitter decides whether files that step back are listed whole" with scenarios {
  files: List<(Str, Text)> = [
    (
      "web.log",
      dated(["13:59:00 a\n", "14:00:02 b\n", "14:00:00 c\n", "14:01:00 d\n", "14:05:00 e\n"]),
    ),
    ("web.log.1", dated(["13:00:05 f\n", "13:00:00 g\n"])),
  ]

  whole = """
    logs/web.log
      14:00:00 - 14:01:00  read  logs/web.log  bytes 0-110  [whole file: out of order by 2s]
      not in window        read  logs/web.log.1  bytes 0-44  [NEXT IN LINE FOR DELETION]  [whole file: out of order by 5s]
    """
  narrowed = """
    logs/web.log
      14:00:00 - 14:01:00  read  logs/web.log  bytes 22-88
      note: logs/web.log.1 is next in line for deletion
    """
  (arguments, rows) = each(("logs", whole), ("--jitter 5s logs", narrowed))
  expect_report(files, "14:00", "14:02", rows, arguments)
}

test "reading every line finds what the samples miss" with scenarios {
  with_gap_and_silence(() => {
    early = ticks(-60, -59)
    write_file("big.log", early.repeat(30_400) + ticks(5, 6) + early.repeat(29_600))
    expect not run_command("{ten_minutes} big.log").stdout.contains("whole file")
    expect run_command("{ten_minutes} --read-all big.log").stdout.contains("whole file")
  })
}

test "a file that can't be read is named, and the exit code is 1" with scenarios {
  with_gap_and_silence(() => {
    main_host().edit_disk(disk => disk.denied = ["logs/app.log.1"])
    outcome = run_command("{ten_minutes} logs")
    expect outcome.exit_code == 1
    expect outcome.stdout.contains("logs/app.log.1 wasn't searched: access is denied")
  })
}

fn refusal(message: Str) -> CommandResult {
  CommandResult { exit_code: 2, stderr: "logcover: {message}\n" }
}

test "a bad request is refused with 2" with scenarios {
  with_gap_and_silence(() => {
    expect run_command("{ten_minutes} gone") == refusal("gone: no such file or folder")
    expect run_command("{ten_minutes} logs/app.log logs/gone.log")
      == refusal("logs/gone.log: no such file or folder")
    expect run_command("--from 1h --to 2h logs")
      == refusal("--from has to be before --to, or before now")
    expect run_command("--from 1h --to 1h logs")
      == refusal("--from has to be before --to, or before now")
    expect run_command("--from noon logs")
      == refusal(`"noon" isn't a time such as "2027-01-07 14:00", 14:00 or 45m`)
    expect run_command("--from 1h --jitter -1s logs").exit_code == 2
    expect run_command(ten_minutes).exit_code == 2
  })
}

test "a reader that goes away ends the tool with 141" with scenarios {
  with_gap_and_silence(() => {
    process = start_command("{ten_minutes} logs")
    process.close_output()
    expect process.wait_for_exit(1m) == 141
  })
}
