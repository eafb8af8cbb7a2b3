// Which time a line goes by.
import io
import sim
import server/scenarios { CommandResult, run_command, write_file }
import /src/helpers { dated }
import ./machine { expect_report, with_files }

test "MariaDB's error from before 10:00 is listed and saved" with scenarios {
  with_files([], () => {
    error = "2026-01-06  9:05:10 0 [ERROR] Out of disk space\n"
    write_file(
      "logs/db.log",
      "2026-01-05 23:50:00 0 [Note] ready\n{error}2026-01-06 10:15:00 0 [Note] ready\n",
    )

    expected = """
      From 2026-01-06 09:00:00 +00:00 to 2026-01-06 09:30:00 +00:00

      logs/db.log
        09:00:00 - 09:05:00  silence  nothing was logged for 5 minutes
        09:05:10 - 09:05:10  read     logs/db.log  bytes 35-83
        09:06:00 - 09:30:00  silence  nothing was logged for 24 minutes
        saved: 001-db.log  48 bytes

      Saved 48 bytes in incident

      """
    expect run_command("--from '2026-01-06 09:00' --to '2026-01-06 09:30' --save incident logs")
      == CommandResult { stdout: expected }
    expect scenarios.read_file("incident/001-db.log") == error
  })
}

test "an hour may have one digit, with or without a zone" with scenarios {
  files: List<(Str, Text)> = [
    ("a.log", dated(["9:58:59 a\n", "9:59:00 b\n", "10:00:00 c\n"])),
    ("b.log", "2026/01/06 9:59:30 d\n2026/01/06 10:00:30 e\n"),
    ("c.log", dated(["4:59:10 -0500 f\n", "5:00:10 -0500 g\n"])),
  ]

  rows = """
    logs/a.log
      09:59:00 - 10:00:00  read  logs/a.log  bytes 21-64

    logs/b.log
      09:59:30 - 10:00:30  read  logs/b.log  bytes 0-43

    logs/c.log
      09:59:10 - 10:00:10  read  logs/c.log  bytes 0-54
    """
  expect_report(files, "09:59", "10:01", rows)
}

// A line for each of the three minutes from 14:00, with its number in place of MINUTE.
fn three_minutes(line: Str) -> Text {
  List.filled_by(3, minute => line.replace("MINUTE", "0{minute}") + "\n").join("")
}

test "a visitor's text doesn't date a request, and a request doesn't date a record that quotes it"
    with scenarios {
  request = `shop:443 203.0.113.9 - - [06/Jan/2026:14:MINUTE:00 +0000] "GET / HTTP/1.1" 200 5 "-" `
  record = `level=info msg="203.0.113.9 - - [06/Jan/2026:13:00:00 +0000] GET /" `
  agents = three_minutes(request + `"AGENT"`)
    .replace_first("AGENT", "curl")
    .replace_first("AGENT", "wget")
    .replace_first("AGENT", "probe ts=1900000000")
  files: List<(Str, Text)> = [
    ("agent.log", agents),
    ("cookie.log", three_minutes(request + `"sid=7; ts=1700000000"`)),
    ("proxy.log", three_minutes(record + "time=2026-01-06T14:MINUTE:00Z")),
  ]

  rows = """
    logs/agent.log
      14:00:00 - 14:02:00  read  logs/agent.log  bytes 0-279

    logs/cookie.log
      14:00:00 - 14:02:00  read  logs/cookie.log  bytes 0-312

    logs/proxy.log
      14:00:00 - 14:02:00  read  logs/proxy.log  bytes 0-282
    """
  expect_report(files, "14:00", "14:03", rows)
}

test "a line goes by its own time, in JSON, in logfmt, in color or behind a prefix" with scenarios {
  json = [
    `{"event":{"time":"2026-01-06T13:00:00Z"},"ts":1767708000500}`,
    `{"time":"2026-01-06T15:01:00+01:00"}`,
  ]
  logfmt = [
    `level=warn since=2026-01-06T13:00:00Z time=2026-01-06T14:00:10Z`,
    `level=info msg="at time=2026-01-06T13:00:00Z" ts=1767708070`,
  ]
  red = [
    "\u{1b}[31mERROR\u{1b}[0m 2026-01-06 02:00:30 PM x",
    "[Tue Jan 06 14:01:30.000000 2026] [core:error] y",
  ]
  relay = [
    `2026-01-06T14:00:20Z stdout F 10.0.0.1 - - [06/Jan/2026:13:00:00 +0000] "GET /"`,
    `10.0.0.1 - 2026-01-06T13:00:00Z [06/Jan/2026:14:01:20 +0000] "GET /"`,
  ]
  files: List<(Str, Text)> = [
    ("json.log", json.join("\n") + "\n"),
    ("logfmt.log", logfmt.join("\n") + "\n"),
    ("red.log", red.join("\n") + "\n"),
    ("relay.log", relay.join("\n") + "\n"),
  ]

  rows = """
    logs/json.log
      14:00:00 - 14:01:00  read  logs/json.log  bytes 0-98

    logs/logfmt.log
      14:00:10 - 14:01:10  read  logs/logfmt.log  bytes 0-124

    logs/red.log
      14:00:30 - 14:01:30  read  logs/red.log  bytes 0-89

    logs/relay.log
      14:00:20 - 14:01:20  read  logs/relay.log  bytes 0-149
    """
  expect_report(files, "14:00", "14:02", rows)
}

test "a date in a file's name doesn't date an audit record" with scenarios {
  log = """
    type=SYSCALL msg=audit(1767708060.123:45): arch=c000003e syscall=2
    type=PATH msg=audit(1767708060.123:45): item=0 name="/backup/db-2026-01-06T15:01:00.sql" inode=1

    """
  row = "14:01:00 - 14:01:00  read  logs/audit.log  bytes 0-164"
  expect_report([("audit.log", log)], "14:01", "14:02", "logs/audit.log\n  {row}")
}

test "a date in a later column doesn't outrank a leading epoch" with scenarios {
  log = "1767708060.123\tCx1\t10.0.0.1\t5000\t10.0.0.2\t80\tGET\t/q?since=2026-01-01T00:00:00Z\n"
  row = "14:01:00 - 14:01:00  read  logs/http.log  bytes 0-79"
  expect_report([("http.log", log)], "14:01", "14:02", "logs/http.log\n  {row}")
}

test "a tabbed line goes by a date in its first columns, or in any if it has no epoch"
    with scenarios {
  files: List<(Str, Text)> = [
    ("orders.log", "1700000000\t2026-01-06 14:01:00\tpaid\n"),
    ("wide.log", "a\tb\tc\td\te\t2026-01-06 14:01:00\tx\n"),
  ]

  rows = """
    logs/orders.log
      14:01:00 - 14:01:00  read  logs/orders.log  bytes 0-36

    logs/wide.log
      14:01:00 - 14:01:00  read  logs/wide.log  bytes 0-32
    """
  expect_report(files, "14:01", "14:02", rows)
}

test "a file that begins in the repeated hour's second pass covers its minutes" with scenarios {
  with_files([], "EST5EDT,M3.2.0,M11.1.0", () => {
    files: List<(Str, Str)> = [
      ("x.log.1", "00:59 01:10 01:50 01:02"),
      ("x.log", "01:05 01:06 01:55 02:01"),
    ]

    for (name, times) in files {
      write_file("logs/{name}", times.words().map(time => "2026-11-01 {time}:00 x\n").join(""))
    }

    expect run_command("--from 2026-11-01T06:00Z --to 2026-11-01T06:10Z logs").stdout == """
      From 2026-11-01 01:00:00 -05:00 to 2026-11-01 01:10:00 -05:00

      logs/x.log
        01:00:00 - 01:02:00  silence  nothing was logged for 2 minutes
        01:02:00 - 01:02:00  read     logs/x.log.1  bytes 66-88  [NEXT IN LINE FOR DELETION]
        01:03:00 - 01:05:00  silence  nothing was logged for 2 minutes
        01:05:00 - 01:06:00  read     logs/x.log  bytes 0-44
        01:07:00 - 01:10:00  silence  nothing was logged for 3 minutes

      """
  })
}
