// Lines that a crash tore or left unfinished, and stack traces that a rotation split.
import io
import sim
import server/scenarios
import /src/helpers { dated }
import ./machine { expect_report }

fn torn_log() -> Text {
  dated(["14:00:00 ok\n", "14:01:00 wri\0\0\0\0\0\0\0\0", "14:05:00 boot\n", "14:06:00 ok\n"])
}

test "a range may start or end where a crash's zeros do" with scenarios {
  (from, to, row) = each(
    ("14:05", "14:07", "14:05:00 - 14:06:00  read  logs/app.log  bytes 54-102"),
    ("14:00", "14:02", "14:00:00 - 14:01:00  read  logs/app.log  bytes 0-54"),
  )

  expect_report([("app.log", torn_log())], from, to, "logs/app.log\n  {row}")
}

test "the minutes between a torn line and the restart are lost, from either side" with scenarios {
  before = """
    logs/app.log
      14:00:00 - 14:01:00  read  logs/app.log  bytes 0-54
      14:02:00 - 14:04:00  GAP   nothing survives for 2 minutes
    """
  after = """
    logs/app.log
      14:04:00 - 14:05:00  GAP   nothing survives for 1 minute
      14:05:00 - 14:06:00  read  logs/app.log  bytes 54-102
    """
  (from, to, rows) = each(("14:00", "14:04", before), ("14:04", "14:07", after))
  expect_report([("app.log", torn_log())], from, to, rows)
}

test "in a torn file, a gap with no zeros across it is still a silence" with scenarios {
  log = dated([
    "14:00:00 ok\n",
    "14:02:00 ok\n\0\0\0\0\0\0\0\0",
    "14:05:00 boot\n",
    "14:07:00 ok\n",
  ])
  rows = """
    logs/app.log
      14:00:00 - 14:07:00  read     logs/app.log  bytes 0-102
      14:01:00 - 14:02:00  silence  nothing was logged for 1 minute
      14:03:00 - 14:05:00  GAP      nothing survives for 2 minutes
      14:06:00 - 14:07:00  silence  nothing was logged for 1 minute
    """
  expect_report([("app.log", log)], "14:00", "14:08", rows)
}

test "a file whose only line is unfinished is a log, if that's in the window" with scenarios {
  files: List<(Str, Text)> = [
    ("app.log", dated(["14:02:00 FATAL out of mem"])),
    ("early.log", dated(["13:00:00 start"])),
  ]

  rows = """
    logs/app.log
      14:00:00 - 14:05:00  GAP  nothing survives for 5 minutes
      note: logs/app.log ends with an unfinished line, at bytes 0-36

    Skipped
      logs/early.log wasn't searched: no whole line has a timestamp
    """
  expect_report(files, "14:00", "14:05", rows)
}

test "zeros at either end of a file, and an unfinished line, are in no range" with scenarios {
  files: List<(Str, Text)> = [
    ("a.log", "\0".repeat(10) + dated(["14:00:00 a\n", "14:01:00 b\n"]) + "\0".repeat(5)),
    ("b.log", "\0".repeat(4) + dated(["14:01:00 cut"])),
    ("b.log.1", dated(["14:00:30 c\n\tat ma"])),
  ]

  rows = """
    logs/a.log
      14:00:00 - 14:01:00  read  logs/a.log  bytes 10-54

    logs/b.log
      14:00:30 - 14:00:30  read  logs/b.log.1  bytes 0-22  [NEXT IN LINE FOR DELETION]
      14:01:00 - 14:02:00  GAP   nothing survives for 1 minute
      note: logs/b.log ends with an unfinished line, at bytes 4-27
      note: logs/b.log.1 ends with an unfinished line, at bytes 22-28
    """
  expect_report(files, "14:00", "14:02", rows)
}

fn split_trace() -> List<(Str, Text)> {
  [
    ("app.log.1", dated(["14:08:00 ok\n", "14:09:00 ERROR boom\n\tat a.B\n"])),
    ("app.log", "\tat c.D\nCaused by: disk full\n" + dated(["14:11:00 ok\n"])),
  ]
}

test "the rest of a stack trace is listed from the next file" with scenarios {
  rows = """
    logs/app.log
      14:09:00 - 14:09:00  read  logs/app.log.1  bytes 23-62  [NEXT IN LINE FOR DELETION]
      14:10:00 - 14:11:00  GAP   nothing survives for 1 minute
      continued            read  logs/app.log  bytes 0-29
    """
  expect_report(split_trace(), "14:09", "14:11", rows)
}

test "the rest of a stack trace isn't listed if its error is after the window" with scenarios {
  row = "14:08:00 - 14:08:00  read  logs/app.log.1  bytes 0-23  [NEXT IN LINE FOR DELETION]"
  expect_report(split_trace(), "14:08", "14:09", "logs/app.log\n  {row}")
}
