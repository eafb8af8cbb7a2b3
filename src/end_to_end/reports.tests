// How a report is printed, as text and as JSON.
import io
import sim
import server/scenarios { CommandResult, main_host, run_command, write_file }
import /src/helpers { berlin_rules, ticks }
import ./machine { ten_minutes, with_files, with_gap_and_silence }

// The live log is out of order, and begins with a copy of the end of the older one.
fn with_copy_and_disorder(scene: fn()) {
  with_gap_and_silence(() => {
    write_file("logs/app.log", ticks(60, 180, 30) + ticks(0, 1))
    write_file("logs/app.log.2", ticks(-90, -89) + ticks(-99, -98))
    scene()
  })
}

test "a report has each service's ranges and gaps in order" with scenarios {
  with_gap_and_silence(() => {
    write_file("logs/db log", ticks(599, 601) + ticks(590, 591) + "cut sho")
    write_file("logs/db log.1.bz2", "BZh9")
    write_file("logs/wtmp\n", "\u{7}\0")
    expected = """
      From 2027-01-07 14:00:00 +00:00 to 2027-01-07 14:10:00 +00:00

      logs/app.log
        14:00:00 - 14:01:30  read     logs/app.log.1  bytes 52-156  [NEXT IN LINE FOR DELETION]
        14:02:00 - 14:05:00  GAP      nothing survives for 3 minutes
        14:05:00 - 14:09:30  read     logs/app.log  bytes 0-156
        14:07:00 - 14:09:00  silence  nothing was logged for 2 minutes

      'logs/db log'
        14:00:00 - 14:09:00  GAP   nothing for 9 minutes, unless it's in a file that wasn't searched
        14:09:50 - 14:09:59  read  'logs/db log'  bytes 0-78  [whole file: out of order by 10s]
        note: 'logs/db log' ends with an unfinished line, at bytes 78-85
        note: 'logs/db log.1.bz2' is next in line for deletion
        note: 'logs/db log.1.bz2' wasn't searched: it's compressed

      Skipped
        'logs/wtmp\u{fffd}' wasn't searched: it isn't text

      """
    expect run_command("{ten_minutes} logs") == CommandResult { stdout: expected }
  })
}

test "a report says what was left out as a copy, and of which file" with scenarios {
  with_copy_and_disorder(() => {
    expected = """
      From 2027-01-07 14:00:00 +00:00 to 2027-01-07 14:03:30 +00:00

      logs/app.log
        14:00:00 - 14:00:30  read  logs/app.log.1  bytes 52-104
        14:00:00 - 14:02:30  read  logs/app.log  bytes 0-130  [whole file: out of order by 2m30s]
        14:03:00 - 14:03:30  GAP   nothing survives for under a minute
        not in window        read  logs/app.log.2  bytes 0-52  [NEXT IN LINE FOR DELETION]  [whole file: out of order by 9s]
        note: logs/app.log.1 bytes 104-156 are left out, as a copy of logs/app.log

      """
    expect run_command("--from 2027-01-07T14:00 --to 2027-01-07T14:03:30 logs")
      == CommandResult { stdout: expected }
  })
}

test "a window of several days shows dates" with scenarios {
  with_gap_and_silence(() => {
    output = run_command("--from 2027-01-06 --to 2027-01-08 logs").stdout
    expect output.contains("2027-01-07 13:59:00 +00:00 - 2027-01-07 14:01:30 +00:00  read")
  })
}

test "a window over the repeated hour takes in both, and shows each time's zone" with scenarios {
  with_files([("app.log", "2026-10-25 02:30:00 tick\n")], berlin_rules, () => {
    expect run_command("--from 2026-10-25T02:30 --to 2026-10-25T02:31 app.log").stdout == """
      From 2026-10-25 02:30:00 +02:00 to 2026-10-25 02:31:00 +01:00

      app.log
        2026-10-25 02:30:00 +02:00 - 2026-10-25 02:30:00 +02:00  read  app.log  bytes 0-25
        2026-10-25 02:31:00 +02:00 - 2026-10-25 02:30:00 +01:00  GAP   nothing survives for 59 minutes

      """
  })
}

const sampled = "big.log was sampled, so a stray line may be missed without --read-all"

test "a sampled file says so last, even if it has no range" with scenarios {
  with_gap_and_silence(() => {
    early = ticks(-60, -59)
    write_file(
      "big.log",
      early.repeat(30_400) + ticks(5, 6) + early.repeat(29_600) + ticks(9, 10).trim(),
    )
    expected = """
      From 2027-01-07 14:00:00 +00:00 to 2027-01-07 14:10:00 +00:00

      big.log
        14:00:00 - 14:10:00  GAP  nothing survives for 10 minutes
        note: big.log ends with an unfinished line, at bytes 1560026-1560051
        note: {sampled}

      """
    expect run_command("{ten_minutes} big.log") == CommandResult { stdout: expected }
    expect run_command("--json {ten_minutes} big.log").stdout
      .contains(`{"file":"big.log","kind":"sampled","message":"` + sampled + `"}]`)
    expect not run_command("--read-all {ten_minutes} big.log").stdout.contains("sampled")
  })
}

test "the JSON has each service's ranges and gaps, and what was skipped" with scenarios {
  with_gap_and_silence(() => {
    write_file("logs/README", "hello\n")
    inode = io.open("logs/app.log.1").stat().inode
    expected = [
      `{"from":"2027-01-07T14:00:00Z","to":"2027-01-07T14:03:00Z","has_errors":false,`,
      `"services":[{"name":"logs/app.log","reading_list":[`,
      `{"type":"read","file":"logs/app.log.1","inode":` + "{inode}" + `,"start":52,"end":156,`,
      `"first":"2027-01-07T14:00:00Z","last":"2027-01-07T14:01:30Z",`,
      `"is_out_of_order":false,"is_next_for_deletion":true},`,
      `{"type":"gap","from":"2027-01-07T14:02:00Z","to":"2027-01-07T14:03:00Z","kind":"lost"}],`,
      `"notes":[]}],"skipped":[{"file":"logs/README","kind":"not_searched",`,
      `"message":"logs/README wasn't searched: no whole line has a timestamp"}],"unsettled":[]}`,
    ]

    expect run_command("--json --from 2027-01-07T14:00 --to 2027-01-07T14:03 logs")
      == CommandResult { stdout: expected.join("") + "\n" }
  })
}

test "the JSON has disorder, notes and errors" with scenarios {
  with_copy_and_disorder(() => {
    main_host().edit_disk(disk => disk.denied = ["logs/app.log.2"])
    outcome = run_command("--json {ten_minutes} logs")
    expect outcome.exit_code == 1
    expect outcome.stdout.contains(
      each(
        `"has_errors":true`,
        `"last":"2027-01-07T14:02:30Z","is_out_of_order":true`,
        `"to":"2027-01-07T14:10:00Z","kind":"unknown"`,
        `"notes":[{"file":"logs/app.log.1","kind":"copy",`,
      )
    )
  })
}

test "in JSON, a whole file with no line in the window leaves out its times" with scenarios {
  with_copy_and_disorder(() => {
    output = run_command("--json {ten_minutes} logs").stdout
    expect output.contains(`"start":0,"end":52,"is_out_of_order":true,`)
  })
}

test "in JSON, a continued row has null for its times" with scenarios {
  with_gap_and_silence(() => {
    write_file("logs/app.log", "\tat c.D\n" + ticks(300, 301))
    expect run_command("--json --from 2027-01-07T14:00 --to 2027-01-07T14:02 logs").stdout
      .contains(`"start":0,"end":8,"first":null,"last":null,"is_out_of_order":false,`)
  })
}
