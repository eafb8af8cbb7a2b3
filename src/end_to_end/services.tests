// Which files make up a service.
import io
import sim
import server/scenarios { run_command }
import /src/helpers { dated }
import ./machine { expect_report, ten_minutes, with_gap_and_silence }

test "a folder's files are one service, though the paths spell the folder differently"
    with scenarios {
  with_gap_and_silence(() => {
    output = run_command("{ten_minutes} logs/app.log ./logs/app.log.1").stdout
    expect output.count("GAP") == 1 and output.contains("nothing survives for 3 minutes")
  })
}

test "one worker doesn't hide another's death" with scenarios {
  files: List<(Str, Text)> = [
    (
      "worker.1.log",
      dated(["14:00:00 one\n", "14:01:00 one\n", "14:02:00 one\n", "14:03:00 one\n"]),
    ),
    ("worker.2.log.1", dated(["14:00:10 two\n"])),
    ("worker.2.log", dated(["14:01:10 two\n"])),
  ]

  rows = """
    logs/worker.1.log
      14:00:00 - 14:03:00  read  logs/worker.1.log  bytes 0-96

    logs/worker.2.log
      14:00:10 - 14:00:10  read  logs/worker.2.log.1  bytes 0-24  [NEXT IN LINE FOR DELETION]
      14:01:10 - 14:01:10  read  logs/worker.2.log  bytes 0-24
      14:02:00 - 14:04:00  GAP   nothing survives for 2 minutes
    """
  expect_report(files, "14:00", "14:04", rows)
}

test "a name that ends in a digit may be rotated by an inner number" with scenarios {
  files: List<(Str, Text)> = [
    ("old/web1.2.log", dated(["14:00:00 a\n"])),
    ("web1.1.log", dated(["14:01:00 b\n"])),
    ("web1.log", dated(["14:02:00 c\n"])),
  ]

  rows = """
    logs/web1.log
      14:00:00 - 14:00:00  read  logs/old/web1.2.log  bytes 0-22  [NEXT IN LINE FOR DELETION]
      14:01:00 - 14:01:00  read  logs/web1.1.log  bytes 0-22
      14:02:00 - 14:02:00  read  logs/web1.log  bytes 0-22
    """
  expect_report(files, "14:00", "14:03", rows)
}

test "a service takes in its archive, and a copy under another name" with scenarios {
  files: List<(Str, Text)> = [
    ("app.log", dated(["14:01:00 b\n", "14:02:00 c\n", "14:03:00 d\n"])),
    ("archive/app.log-20260106", dated(["13:59:00 z\n", "14:00:00 a\n"])),
    ("evidence.txt", dated(["14:01:00 b\n", "14:02:00 c\n"])),
  ]

  rows = """
    logs/app.log
      14:00:00 - 14:00:00  read  logs/archive/app.log-20260106  bytes 22-44  [NEXT IN LINE FOR DELETION]
      14:01:00 - 14:03:00  read  logs/app.log  bytes 0-66
      note: logs/evidence.txt bytes 0-44 are left out, as a copy of logs/app.log
    """
  expect_report(files, "14:00", "14:04", rows)
}

test "a file that I didn't name doesn't fill the gap between those that I did" with scenarios {
  files: List<(Str, Text)> = [
    ("app.log", dated(["14:02:00 c\n"])),
    ("app.log.1", dated(["14:01:00 b\n"])),
    ("app.log.2", dated(["14:00:00 a\n"])),
  ]

  rows = """
    logs/app.log
      14:00:00 - 14:00:00  read  logs/app.log.2  bytes 0-22  [NEXT IN LINE FOR DELETION]
      14:01:00 - 14:02:00  GAP   nothing survives for 1 minute
      14:02:00 - 14:02:00  read  logs/app.log  bytes 0-22
    """
  expect_report(files, "14:00", "14:03", rows, "logs/app.log logs/app.log.2")
}
