// These tests run the real main on a simulated machine.
import io
import sim
import server/scenarios { CommandResult, main_host, run_command, start_command, write_file }
import /src/helpers { berlin_rules, dated, ticks }
import ./machine {
  expect_report, rewrite, run_despite, shrank_note, ten_minutes, with_files, without_shrank_note,
}

fn with_gap_and_silence(scene: fn()) {
  files: List<(Str, Text)> = [
    ("logs/app.log", ticks(300, 420, 30) + ticks(540, 660, 30)),
    ("logs/app.log.1", ticks(-60, 120, 30)),
  ]

  with_files(files, scene)
}

test "a report has each service's ranges and gaps in order" with scenarios {
  with_gap_and_silence(() => {
    write_file("logs/db log", ticks(599, 601) + ticks(590, 591) + "cut sho")
    write_file("logs/db log.1.bz2", "BZh9")
    write_file("logs/wtmp\n", "\u{7}\0")
    expected = """
      From 2027-01-07 14:00:00 +00:00 to 2027-01-07 14:10:00 +00:00

      logs/app.log
        14:00:00 - 14:01:30  read     logs/app.log.1  bytes 52-156  [NEXT IN LINE FOR DELETION]
        14:02:00 - 14:05:00  GAP      nothing survives for 3 minutes
        14:05:00 - 14:09:30  read     logs/app.log  bytes 0-156
        14:07:00 - 14:09:00  silence  nothing was logged for 2 minutes

      'logs/db log'
        14:00:00 - 14:09:00  GAP   nothing for 9 minutes, unless it's in a file that wasn't searched
        14:09:50 - 14:09:59  read  'logs/db log'  bytes 0-78  [whole file: out of order by 10s]
        note: 'logs/db log' ends with an unfinished line, at bytes 78-85
        note: 'logs/db log.1.bz2' is next in line for deletion
        note: 'logs/db log.1.bz2' wasn't searched: it's compressed

      Skipped
        'logs/wtmp\u{fffd}' wasn't searched: it isn't text

      """
    expect run_command("{ten_minutes} logs") == CommandResult { stdout: expected }
  })
}

test "the report as JSON" with scenarios {
  with_gap_and_silence(() => {
    write_file("logs/README", "hello\n")
    inode = io.open("logs/app.log.1").stat().inode
    expected = [
      `{"from":"2027-01-07T14:00:00Z","to":"2027-01-07T14:03:00Z","has_errors":false,`,
      `"services":[{"name":"logs/app.log","reading_list":[`,
      `{"type":"read","file":"logs/app.log.1","inode":` + "{inode}" + `,"start":52,"end":156,`,
      `"first":"2027-01-07T14:00:00Z","last":"2027-01-07T14:01:30Z",`,
      `"is_out_of_order":false,"is_next_for_deletion":true},`,
      `{"type":"gap","from":"2027-01-07T14:02:00Z","to":"2027-01-07T14:03:00Z","kind":"lost"}],`,
      `"notes":[]}],"skipped":[{"file":"logs/README","kind":"not_searched",`,
      `"message":"logs/README wasn't searched: no whole line has a timestamp"}],"unsettled":[]}`,
    ]

    expect run_command("--json --from 2027-01-07T14:00 --to 2027-01-07T14:03 logs")
      == CommandResult { stdout: expected.join("") + "\n" }
  })
}

// The live log is out of order, and begins with a copy of the end of the older one.
fn with_copy_and_disorder(scene: fn()) {
  with_gap_and_silence(() => {
    write_file("logs/app.log", ticks(60, 180, 30) + ticks(0, 1))
    write_file("logs/app.log.2", ticks(-90, -89) + ticks(-99, -98))
    scene()
  })
}

test "a report says what was left out as a copy, and of which file" with scenarios {
  with_copy_and_disorder(() => {
    expected = """
      From 2027-01-07 14:00:00 +00:00 to 2027-01-07 14:03:30 +00:00

      logs/app.log
        14:00:00 - 14:00:30  read  logs/app.log.1  bytes 52-104
        14:00:00 - 14:02:30  read  logs/app.log  bytes 0-130  [whole file: out of order by 2m30s]
        14:03:00 - 14:03:30  GAP   nothing survives for under a minute
        not in window        read  logs/app.log.2  bytes 0-52  [NEXT IN LINE FOR DELETION]  [whole file: out of order by 9s]
        note: logs/app.log.1 bytes 104-156 are left out, as a copy of logs/app.log

      """
    expect run_command("--from 2027-01-07T14:00 --to 2027-01-07T14:03:30 logs")
      == CommandResult { stdout: expected }
  })
}

test "the JSON has disorder, notes and errors too" with scenarios {
  with_copy_and_disorder(() => {
    main_host().edit_disk(disk => disk.denied = ["logs/app.log.2"])
    outcome = run_command("--json {ten_minutes} logs")
    expect outcome.exit_code == 1
    expect outcome.stdout.contains(
      each(
        `"has_errors":true`,
        `"last":"2027-01-07T14:02:30Z","is_out_of_order":true`,
        `"to":"2027-01-07T14:10:00Z","kind":"unknown"`,
        `"notes":[{"file":"logs/app.log.1","kind":"copy",`,
      )
    )
  })
}

test "a folder's files are one service, though the paths spell the folder differently"
    with scenarios {
  with_gap_and_silence(() => {
    output = run_command("{ten_minutes} logs/app.log ./logs/app.log.1").stdout
    expect output.count("GAP") == 1 and output.contains("nothing survives for 3 minutes")
  })
}

test "a window of several days shows dates" with scenarios {
  with_gap_and_silence(() => {
    output = run_command("--from 2027-01-06 --to 2027-01-08 logs").stdout
    expect output.contains("2027-01-07 13:59:00 +00:00 - 2027-01-07 14:01:30 +00:00  read")
  })
}

test "a window over the repeated hour takes in both, and shows each time's zone" with scenarios {
  with_files([("app.log", "2026-10-25 02:30:00 tick\n")], berlin_rules, () => {
    expect run_command("--from 2026-10-25T02:30 --to 2026-10-25T02:31 app.log").stdout == """
      From 2026-10-25 02:30:00 +02:00 to 2026-10-25 02:31:00 +01:00

      app.log
        2026-10-25 02:30:00 +02:00 - 2026-10-25 02:30:00 +02:00  read  app.log  bytes 0-25
        2026-10-25 02:31:00 +02:00 - 2026-10-25 02:30:00 +01:00  GAP   nothing survives for 59 minutes

      """
  })
}

test "jitter narrows a file that's a little out of order" with scenarios {
  with_gap_and_silence(() => {
    write_file("web.log", ticks(-9, -8) + ticks(1, 2) + ticks(0, 1))
    expect run_command("{ten_minutes} web.log").stdout.contains("bytes 0-78  [whole file")
    expect run_command("{ten_minutes} --jitter 1s web.log").stdout.contains("bytes 26-78\n")
  })
}

test "reading every line finds what the samples miss" with scenarios {
  with_gap_and_silence(() => {
    early = ticks(-60, -59)
    write_file("big.log", early.repeat(30_400) + ticks(5, 6) + early.repeat(29_600))
    expect not run_command("{ten_minutes} big.log").stdout.contains("whole file")
    expect run_command("{ten_minutes} --read-all big.log").stdout.contains("whole file")
  })
}

test "a file that can't be read is named, and the exit code is 1" with scenarios {
  with_gap_and_silence(() => {
    main_host().edit_disk(disk => disk.denied = ["logs/app.log.1"])
    outcome = run_command("{ten_minutes} logs")
    expect outcome.exit_code == 1
    expect outcome.stdout.contains("logs/app.log.1 wasn't searched: access is denied")
  })
}

fn refusal(message: Str) -> CommandResult {
  CommandResult { exit_code: 2, stderr: "logcover: {message}\n" }
}

test "a bad request is refused with 2" with scenarios {
  with_gap_and_silence(() => {
    expect run_command("{ten_minutes} gone") == refusal("gone: no such file or folder")
    expect run_command("--from 1h --to 2h logs")
      == refusal("--from has to be before --to, or before now")
    expect run_command("--from 1h --to 1h logs")
      == refusal("--from has to be before --to, or before now")
    expect run_command("--from noon logs")
      == refusal(`"noon" isn't a time such as "2027-01-07 14:00", 14:00 or 45m`)
    expect run_command("--from 1h --jitter -1s logs").exit_code == 2
    expect run_command(ten_minutes).exit_code == 2
  })
}

test "a reader that goes away ends the tool with 141" with scenarios {
  with_gap_and_silence(() => {
    process = start_command("{ten_minutes} logs")
    process.close_output()
    expect process.wait_for_exit(1m) == 141
  })
}

fn with_copy_under_way(scene: fn()) {
  files: List<(Str, Text)> = [
    ("logs/app.log", ticks(240, 480, 10)),
    ("logs/app.log.1", ticks(-60, 240, 10)),
    ("logs/app-2027-01-07.log", ticks(240, 300, 10)),
  ]

  with_files(files, scene)
}

type Rotation = rename | copy_and_empty | copy_and_regrow | copy_and_leave_hole | delete

fn rotate(rotation: Rotation) {
  size = ticks(240, 480, 10).size
  if rotation is not :rename | :delete {
    io.open_to_write("logs/app-2027-01-07.log").add(ticks(300, 480, 10))
  }

  match rotation {
    :rename => {
      io.rename("logs/app.log.1", "logs/app.log.2")
      io.rename("logs/app.log", "logs/app.log.1")
      io.save("logs/app.log", ticks(480, 500, 10))
    }
    :copy_and_empty => rewrite("logs/app.log", 0, "")
    :copy_and_regrow => rewrite("logs/app.log", 0, ticks(480, 600))
    :copy_and_leave_hole => rewrite("logs/app.log", size, ticks(480, 500, 10))
    :delete => io.remove("logs/app.log.1")
  }
}

test "whenever the logs rotate, the report is true of them before or after, and is no mixture"
    with scenarios {
  set_time_limit(120s)
  with_copy_under_way(() => {
    rotation = each(Rotation.all)
    operation = each(1..=100)
    before = run_command("{ten_minutes} logs")
    total = sim.file_operations()
    during = run_despite(operation, "{ten_minutes} logs", () => rotate(rotation))
    if operation == 100 { expect not during.was_disturbed }  // So no operation was left out.
    after = run_command("{ten_minutes} logs")

    // The round ends with two fingerprints of each of the three files, at four operations each. A
    // change to a file that has passed its last check comes after the survey.
    is_in_last_checks = operation > total - 3 * 2 * 4
    expect without_shrank_note(during.outcome) == after
      or (is_in_last_checks and during.outcome == before)
  })
}

test "a file that shrinks during the search is examined again" with scenarios {
  with_copy_under_way(() => {
    outcome = run_despite(45, "{ten_minutes} logs", () => rotate(:copy_and_regrow)).outcome
    expect outcome.stdout.contains(shrank_note)
    expect outcome.stdout.contains("14:08:00 - 14:09:59  read  logs/app.log  bytes 0-3120\n")
  })
}

fn torn_log() -> Text {
  dated(["14:00:00 ok\n", "14:01:00 wri\0\0\0\0\0\0\0\0", "14:05:00 boot\n", "14:06:00 ok\n"])
}

test "a range may start or end where a crash's zeros do" with scenarios {
  (from, to, row) = each(
    ("14:05", "14:07", "14:05:00 - 14:06:00  read  logs/app.log  bytes 54-102"),
    ("14:00", "14:02", "14:00:00 - 14:01:00  read  logs/app.log  bytes 0-54"),
  )

  expect_report([("app.log", torn_log())], from, to, "logs/app.log\n  {row}")
}

test "the minutes between a torn line and the restart are lost, from either side" with scenarios {
  before = """
    logs/app.log
      14:00:00 - 14:01:00  read  logs/app.log  bytes 0-54
      14:02:00 - 14:04:00  GAP   nothing survives for 2 minutes
    """
  after = """
    logs/app.log
      14:04:00 - 14:05:00  GAP   nothing survives for 1 minute
      14:05:00 - 14:06:00  read  logs/app.log  bytes 54-102
    """
  (from, to, rows) = each(("14:00", "14:04", before), ("14:04", "14:07", after))
  expect_report([("app.log", torn_log())], from, to, rows)
}

test "a file's other gaps are still silences" with scenarios {
  log = dated([
    "14:00:00 ok\n",
    "14:02:00 ok\n\0\0\0\0\0\0\0\0",
    "14:05:00 boot\n",
    "14:07:00 ok\n",
  ])
  rows = """
    logs/app.log
      14:00:00 - 14:07:00  read     logs/app.log  bytes 0-102
      14:01:00 - 14:02:00  silence  nothing was logged for 1 minute
      14:03:00 - 14:05:00  GAP      nothing survives for 2 minutes
      14:06:00 - 14:07:00  silence  nothing was logged for 1 minute
    """
  expect_report([("app.log", log)], "14:00", "14:08", rows)
}

fn split_trace() -> List<(Str, Text)> {
  [
    ("app.log.1", dated(["14:08:00 ok\n", "14:09:00 ERROR boom\n\tat a.B\n"])),
    ("app.log", "\tat c.D\nCaused by: disk full\n" + dated(["14:11:00 ok\n"])),
  ]
}

test "the rest of a stack trace is listed from the next file" with scenarios {
  rows = """
    logs/app.log
      14:09:00 - 14:09:00  read  logs/app.log.1  bytes 23-62  [NEXT IN LINE FOR DELETION]
      14:10:00 - 14:11:00  GAP   nothing survives for 1 minute
      continued            read  logs/app.log  bytes 0-29
    """
  expect_report(split_trace(), "14:09", "14:11", rows)
}

test "but not if its error is after the window" with scenarios {
  row = "14:08:00 - 14:08:00  read  logs/app.log.1  bytes 0-23  [NEXT IN LINE FOR DELETION]"
  expect_report(split_trace(), "14:08", "14:09", "logs/app.log\n  {row}")
}

test "in JSON, a whole file with no line in the window leaves out its times" with scenarios {
  with_copy_and_disorder(() => {
    output = run_command("--json {ten_minutes} logs").stdout
    expect output.contains(`"start":0,"end":52,"is_out_of_order":true,`)
  })
}

test "in JSON, a continued row has null for its times" with scenarios {
  with_gap_and_silence(() => {
    write_file("logs/app.log", "\tat c.D\n" + ticks(300, 301))
    expect run_command("--json --from 2027-01-07T14:00 --to 2027-01-07T14:02 logs").stdout
      .contains(`"start":0,"end":8,"first":null,"last":null,"is_out_of_order":false,`)
  })
}

test "one worker doesn't hide another's death" with scenarios {
  files: List<(Str, Text)> = [
    (
      "worker.1.log",
      dated(["14:00:00 one\n", "14:01:00 one\n", "14:02:00 one\n", "14:03:00 one\n"]),
    ),
    ("worker.2.log.1", dated(["14:00:10 two\n"])),
    ("worker.2.log", dated(["14:01:10 two\n"])),
  ]

  rows = """
    logs/worker.1.log
      14:00:00 - 14:03:00  read  logs/worker.1.log  bytes 0-96

    logs/worker.2.log
      14:00:10 - 14:00:10  read  logs/worker.2.log.1  bytes 0-24  [NEXT IN LINE FOR DELETION]
      14:01:10 - 14:01:10  read  logs/worker.2.log  bytes 0-24
      14:02:00 - 14:04:00  GAP   nothing survives for 2 minutes
    """
  expect_report(files, "14:00", "14:04", rows)
}

test "a name that ends in a digit may be rotated by an inner number too" with scenarios {
  files: List<(Str, Text)> = [
    ("old/web1.2.log", dated(["14:00:00 a\n"])),
    ("web1.1.log", dated(["14:01:00 b\n"])),
    ("web1.log", dated(["14:02:00 c\n"])),
  ]

  rows = """
    logs/web1.log
      14:00:00 - 14:00:00  read  logs/old/web1.2.log  bytes 0-22  [NEXT IN LINE FOR DELETION]
      14:01:00 - 14:01:00  read  logs/web1.1.log  bytes 0-22
      14:02:00 - 14:02:00  read  logs/web1.log  bytes 0-22
    """
  expect_report(files, "14:00", "14:03", rows)
}

const sampled = "big.log was sampled, so a stray line may be missed without --read-all"

test "a sampled file says so last, even if it has no range" with scenarios {
  with_gap_and_silence(() => {
    early = ticks(-60, -59)
    write_file(
      "big.log",
      early.repeat(30_400) + ticks(5, 6) + early.repeat(29_600) + ticks(9, 10).trim(),
    )
    expected = """
      From 2027-01-07 14:00:00 +00:00 to 2027-01-07 14:10:00 +00:00

      big.log
        14:00:00 - 14:10:00  GAP  nothing survives for 10 minutes
        note: big.log ends with an unfinished line, at bytes 1560026-1560051
        note: {sampled}

      """
    expect run_command("{ten_minutes} big.log") == CommandResult { stdout: expected }
    expect run_command("--json {ten_minutes} big.log").stdout
      .contains(`{"file":"big.log","kind":"sampled","message":"` + sampled + `"}]`)
    expect not run_command("--read-all {ten_minutes} big.log").stdout.contains("sampled")
  })
}

test "MariaDB's error from before 10:00 is listed and saved" with scenarios {
  with_files([], () => {
    error = "2026-01-06  9:05:10 0 [ERROR] Out of disk space\n"
    write_file(
      "logs/db.log",
      "2026-01-05 23:50:00 0 [Note] ready\n{error}2026-01-06 10:15:00 0 [Note] ready\n",
    )

    expected = """
      From 2026-01-06 09:00:00 +00:00 to 2026-01-06 09:30:00 +00:00

      logs/db.log
        09:00:00 - 09:05:00  silence  nothing was logged for 5 minutes
        09:05:10 - 09:05:10  read     logs/db.log  bytes 35-83
        09:06:00 - 09:30:00  silence  nothing was logged for 24 minutes
        saved: 001-db.log  48 bytes

      Saved 48 bytes in incident

      """
    expect run_command("--from '2026-01-06 09:00' --to '2026-01-06 09:30' --save incident logs")
      == CommandResult { stdout: expected }
    expect scenarios.read_file("incident/001-db.log") == error
  })
}

test "an hour may have one digit, with or without a zone" with scenarios {
  files: List<(Str, Text)> = [
    ("a.log", dated(["9:58:59 a\n", "9:59:00 b\n", "10:00:00 c\n"])),
    ("b.log", "2026/01/06 9:59:30 d\n2026/01/06 10:00:30 e\n"),
    ("c.log", dated(["4:59:10 -0500 f\n", "5:00:10 -0500 g\n"])),
  ]

  rows = """
    logs/a.log
      09:59:00 - 10:00:00  read  logs/a.log  bytes 21-64

    logs/b.log
      09:59:30 - 10:00:30  read  logs/b.log  bytes 0-43

    logs/c.log
      09:59:10 - 10:00:10  read  logs/c.log  bytes 0-54
    """
  expect_report(files, "09:59", "10:01", rows)
}

// A line for each of the three minutes from 14:00, with its number in place of MINUTE.
fn three_minutes(line: Str) -> Text {
  List.filled_by(3, minute => line.replace("MINUTE", "0{minute}") + "\n").join("")
}

test "a visitor's text doesn't date a request, and a request doesn't date a record that quotes it"
    with scenarios {
  request = `shop:443 203.0.113.9 - - [06/Jan/2026:14:MINUTE:00 +0000] "GET / HTTP/1.1" 200 5 "-" `
  record = `level=info msg="203.0.113.9 - - [06/Jan/2026:13:00:00 +0000] GET /" `
  agents = three_minutes(request + `"AGENT"`)
    .replace_first("AGENT", "curl")
    .replace_first("AGENT", "wget")
    .replace_first("AGENT", "probe ts=1900000000")
  files: List<(Str, Text)> = [
    ("agent.log", agents),
    ("cookie.log", three_minutes(request + `"sid=7; ts=1700000000"`)),
    ("proxy.log", three_minutes(record + "time=2026-01-06T14:MINUTE:00Z")),
  ]

  rows = """
    logs/agent.log
      14:00:00 - 14:02:00  read  logs/agent.log  bytes 0-279

    logs/cookie.log
      14:00:00 - 14:02:00  read  logs/cookie.log  bytes 0-312

    logs/proxy.log
      14:00:00 - 14:02:00  read  logs/proxy.log  bytes 0-282
    """
  expect_report(files, "14:00", "14:03", rows)
}

test "a date in a file's name doesn't date an audit record" with scenarios {
  log = """
    type=SYSCALL msg=audit(1767708060.123:45): arch=c000003e syscall=2
    type=PATH msg=audit(1767708060.123:45): item=0 name="/backup/db-2026-01-06T15:01:00.sql" inode=1

    """
  row = "14:01:00 - 14:01:00  read  logs/audit.log  bytes 0-164"
  expect_report([("audit.log", log)], "14:01", "14:02", "logs/audit.log\n  {row}")
}

test "a date in a later column doesn't outrank a leading epoch" with scenarios {
  log = "1767708060.123\tCx1\t10.0.0.1\t5000\t10.0.0.2\t80\tGET\t/q?since=2026-01-01T00:00:00Z\n"
  row = "14:01:00 - 14:01:00  read  logs/http.log  bytes 0-79"
  expect_report([("http.log", log)], "14:01", "14:02", "logs/http.log\n  {row}")
}

test "other tabbed lines go by their dates" with scenarios {
  files: List<(Str, Text)> = [
    ("orders.log", "1700000000\t2026-01-06 14:01:00\tpaid\n"),
    ("wide.log", "a\tb\tc\td\te\t2026-01-06 14:01:00\tx\n"),
  ]

  rows = """
    logs/orders.log
      14:01:00 - 14:01:00  read  logs/orders.log  bytes 0-36

    logs/wide.log
      14:01:00 - 14:01:00  read  logs/wide.log  bytes 0-32
    """
  expect_report(files, "14:01", "14:02", rows)
}

test "a file that begins in the repeated hour's second pass covers its minutes" with scenarios {
  with_files([], "EST5EDT,M3.2.0,M11.1.0", () => {
    files: List<(Str, Str)> = [
      ("x.log.1", "00:59 01:10 01:50 01:02"),
      ("x.log", "01:05 01:06 01:55 02:01"),
    ]

    for (name, times) in files {
      write_file("logs/{name}", times.words().map(time => "2026-11-01 {time}:00 x\n").join(""))
    }

    expect run_command("--from 2026-11-01T06:00Z --to 2026-11-01T06:10Z logs").stdout == """
      From 2026-11-01 01:00:00 -05:00 to 2026-11-01 01:10:00 -05:00

      logs/x.log
        01:00:00 - 01:02:00  silence  nothing was logged for 2 minutes
        01:02:00 - 01:02:00  read     logs/x.log.1  bytes 66-88  [NEXT IN LINE FOR DELETION]
        01:03:00 - 01:05:00  silence  nothing was logged for 2 minutes
        01:05:00 - 01:06:00  read     logs/x.log  bytes 0-44
        01:07:00 - 01:10:00  silence  nothing was logged for 3 minutes

      """
  })
}

test "a file whose only line is unfinished is a log, if that's in the window" with scenarios {
  files: List<(Str, Text)> = [
    ("app.log", dated(["14:02:00 FATAL out of mem"])),
    ("early.log", dated(["13:00:00 start"])),
  ]

  rows = """
    logs/app.log
      14:00:00 - 14:05:00  GAP  nothing survives for 5 minutes
      note: logs/app.log ends with an unfinished line, at bytes 0-36

    Skipped
      logs/early.log wasn't searched: no whole line has a timestamp
    """
  expect_report(files, "14:00", "14:05", rows)
}
