// These tests run the real main with --exclude, on a simulated machine.
import file_details
import io
import server/scenarios { CommandResult, read_file, run_command, write_file }
import /src/helpers { dated }
import ./machine { expect_report, run_despite, with_files, without_shrank_note }

const two_minutes = "--from '2026-01-06 14:00' --to '2026-01-06 14:02'"
const heading = "From 2026-01-06 14:00:00 +00:00 to 2026-01-06 14:02:00 +00:00"
const api = "logs/api.log\n  14:00:00 - 14:01:00  read  logs/api.log  bytes 0-44"

// A log of 44 bytes that covers the two minutes.
fn both_minutes(word: Str) -> Text { dated(["14:00:00 {word}\n", "14:01:00 {word}\n"]) }

fn with_nginx(scene: fn()) {
  files: List<(Str, Text)> = [
    ("logs/api.log", both_minutes("a")),
    ("logs/nginx/access.log", both_minutes("b")),
    ("logs/nginx/access.log.1", dated(["13:00:00 e\n", "13:01:00 f\n"])),
  ]

  with_files(files, scene)
}

// Expects a report of the two minutes, with these paragraphs below its heading.
fn expect_paragraphs(arguments: Str, paragraphs: [Text]) {
  expect run_command("{two_minutes} {arguments}")
    == CommandResult { stdout: "{heading}\n\n{paragraphs.join("\n\n")}\n" }
}

// The paragraph of a service whose one file covers the two minutes.
fn covered(name: Str) -> Text { api.replace("logs/api.log", name) }

test "a service whose files are all excluded is left out" with scenarios {
  with_nginx(() => {
    expect_paragraphs("--exclude 'access.log*' logs", [api, "Excluded 2 files"])
    expect_paragraphs("--exclude '*' logs", ["No logs were found.", "Excluded 3 files"])
  })
}

test "an excluded file leaves its service's gap in doubt, as a compressed one does" with scenarios {
  files: List<(Str, Text)> = [
    ("api.log", dated(["14:02:00 a\n"])),
    ("api.log.1.bz2", "BZh9"),
    ("db.log", dated(["14:02:30 b\n"])),
    ("db.log.1", dated(["14:00:00 c\n", "14:01:00 d\n"])),
  ]

  rows = """
    logs/api.log
      14:00:00 - 14:02:00  GAP   nothing for 2 minutes, unless it's in a file that wasn't searched
      14:02:00 - 14:02:00  read  logs/api.log  bytes 0-22
      note: logs/api.log.1.bz2 is next in line for deletion
      note: logs/api.log.1.bz2 wasn't searched: it's compressed

    logs/db.log
      14:00:00 - 14:02:00  GAP   nothing for 2 minutes, unless it's in a file that wasn't searched
      14:02:30 - 14:02:30  read  logs/db.log  bytes 0-22
      note: logs/db.log.1 is next in line for deletion

    Excluded 1 file
    """
  expect_report(files, "14:00", "14:03", rows, "--exclude 'db.log.?' logs")
}

test "excluded files aren't saved, and don't count toward the limit" with scenarios {
  with_nginx(() => {
    expect_paragraphs("--exclude 'access.log*' --save incident --save-limit 44 logs", [
      "{api}\n  saved: 001-api.log  44 bytes",
      "Excluded 2 files",
      "Saved 44 bytes in incident",
    ])

    expect io.list_names("incident") == ["001-api.log", "report.json", "report.txt"]
    expect read_file("incident/001-api.log") == both_minutes("a")
    expect read_file("incident/report.txt")?.contains("\n\nExcluded 2 files\n\nSaved 44") == true
    expect read_file("incident/report.json")
        ?.contains(`"excluded":["logs/nginx/access.log","logs/nginx/access.log.1"]`)
      == true
  })
}

test "the report of a failed save leaves out excluded files" with scenarios {
  with_nginx(() => {
    io.make_folders("locked")
    file_details.chmod("locked", 0)
    save = each("--save locked/kept", "--save kept --save-limit 43")
    outcome = run_command("{two_minutes} --exclude 'access.log*' {save} logs")
    expect outcome.exit_code == 3 and outcome.stdout == "{heading}\n\n{api}\n\nExcluded 2 files\n"
  })
}

test "a name that matches twice counts once, and isn't listed as skipped" with scenarios {
  files: List<(Str, Text)> = [
    ("logs/web.log", both_minutes("a")),
    ("logs/web1.log", both_minutes("b")),
    ("logs/web12.log", both_minutes("c")),
    ("logs/Web2.log", both_minutes("d")),
    ("logs/wtmp", "\u{1}\0\u{2}\0\u{3}\n"),
  ]

  with_files(
    files,
    () => expect_paragraphs("--exclude 'web?.log' --exclude '*b1.log' --exclude wtmp logs", [
      covered("logs/Web2.log"),
      covered("logs/web.log"),
      covered("logs/web12.log"),
      "Excluded 2 files",
    ]),
  )
}

test "a pattern doesn't match a folder or part of a name, and has no sets" with scenarios {
  with_files([("logs/api.log", both_minutes("a")), ("logs/db/main.log", both_minutes("b"))], () => {
    expect_paragraphs(
      "--exclude db --exclude api --exclude '[a]pi.log' {each("", "--exclude logs")} logs",
      [api, covered("logs/db/main.log"), "Excluded 0 files"],
    )
  })
}

test "a file is excluded even if I name it" with scenarios {
  with_files([("api.log", both_minutes("a")), ("debug.log", both_minutes("b"))], () => {
    expect_paragraphs("--exclude '*debug*' api.log debug.log", [
      covered("api.log"),
      "Excluded 1 file",
    ])
  })
}

test "an excluded file that can't be read doesn't change the exit code" with scenarios {
  with_nginx(() => {
    file_details.chmod("logs/nginx/access.log", 0)
    expect run_command("{two_minutes} logs").exit_code == 1
    roots = each("logs", "logs logs/nginx/access.log")
    expect_paragraphs("--exclude 'access.log*' {roots}", [api, "Excluded 2 files"])
  })
}

test "a folder that can't be read is still told of, though its name matches" with scenarios {
  with_nginx(() => {
    file_details.chmod("logs/nginx", 0)
    skipped = "Skipped\n  logs/nginx wasn't searched: access is denied"
    expect run_command("{two_minutes} --exclude nginx logs") == CommandResult {
      exit_code: 1,
      stdout: "{heading}\n\n{api}\n\n{skipped}\n\nExcluded 0 files\n",
    }
  })
}

test "in a folder that I may list but not enter, only files are excluded" with scenarios {
  with_nginx(() => {
    file_details.chmod("logs/nginx", 0o400)
    expect run_command("{two_minutes} logs").exit_code == 1
    expect_paragraphs("--exclude 'access*' logs", [api, "Excluded 2 files"])

    write_file("logs/nginx/access-logs/web.log", both_minutes("c"))
    skipped = "Skipped\n  logs/nginx/access-logs wasn't searched: access is denied"
    expect run_command("{two_minutes} --exclude 'access*' logs") == CommandResult {
      exit_code: 1,
      stdout: "{heading}\n\n{api}\n\n{skipped}\n\nExcluded 2 files\n",
    }
  })
}

test "the JSON has the excluded paths in order" with scenarios {
  with_nginx(() => {
    (pattern, paths) = each(("*.log", `"logs/api.log","logs/nginx/access.log"`), ("nothing", ""))

    expect run_command("{two_minutes} --json --exclude '{pattern}' logs/nginx logs/api.log").stdout
      .ends_with(`"skipped":[],"unsettled":[],"excluded":[` + paths + "]}\n")
  })
}

test "a pattern that's empty or has a slash is refused" with scenarios {
  with_nginx(() => {
    pattern = each("", "nginx/access.log", "/", "nginx/")
    outcome = run_command("{two_minutes} --exclude '*.gz' --exclude '{pattern}' --save kept logs")
    expect outcome.exit_code == 2 and outcome.stdout == "" and not io.exists("kept")
    expect outcome.stderr.lines()[0].contains("--exclude")
  })
}

test "a name counts once, by whichever paths it's reached" with scenarios {
  with_nginx(() => {
    again = each("logs/nginx", "./logs/nginx/", "logs//nginx/access.log")
    expect_paragraphs("--exclude 'access.log*' logs {again}", [api, "Excluded 2 files"])
  })
}

test "a hard link under another name is surveyed, whichever is listed first" with scenarios {
  with_files([("logs/big.log", both_minutes("a"))], () => {
    link = each("a.log", "z.log")
    file_details.make_hard_link("logs/big.log", "logs/{link}")
    expect_paragraphs("--exclude big.log logs", [covered("logs/{link}"), "Excluded 1 file"])
    expect_paragraphs("--exclude '*.log' logs", ["No logs were found.", "Excluded 2 files"])
  })
}

test "a symbolic link to an excluded file is only followed if I name it" with scenarios {
  with_files([("logs/big.log", both_minutes("a"))], () => {
    file_details.make_symlink("big.log", "logs/now.log")
    skipped = "  logs/now.log wasn't searched: it's a link, which is only followed if you name it"
    expect_paragraphs("--exclude big.log logs", [
      "No logs were found.\n\nSkipped\n{skipped}",
      "Excluded 1 file",
    ])

    expect_paragraphs("--exclude big.log logs/now.log", [
      covered("logs/now.log"),
      "Excluded 0 files",
    ])
    expect_paragraphs("--exclude big.log {each("logs logs/now.log", "logs/now.log logs")}", [
      covered("logs/now.log"),
      "Excluded 1 file",
    ])
  })
}

test "excluding a link doesn't exclude the file or the folder that it leads to" with scenarios {
  with_files([("logs/api.log", both_minutes("a")), ("disk/db.log", both_minutes("b"))], () => {
    file_details.make_symlink("api.log", "logs/current")
    file_details.make_symlink("../disk", "logs/db")
    patterns = "--exclude current --exclude db"
    expect_paragraphs("{patterns} logs {each("", "logs/current")}", [api, "Excluded 2 files"])
    expect_paragraphs("{patterns} logs logs/db", [
      api,
      covered("logs/db/db.log"),
      "Excluded 1 file",
    ])
  })
}

// Each of these surveys has fewer file operations.
const last_operation = 50

test "excluded files that come, go or rotate don't start the survey again" with scenarios {
  with_nginx(() => {
    write_file("logs/api.log.2", "")
    arguments = "{two_minutes} --exclude 'access*' --exclude 'api.log.*' logs"
    usual = run_despite(last_operation, arguments, () => {})
    expect not usual.was_disturbed  // So no operation is left out.
    operation = each(1..=last_operation)
    during = run_despite(operation, arguments, () => {
      io.rename("logs/nginx/access.log", "logs/nginx/access.log.1", durable: false)
      write_file("logs/api.log.1", "")
    })

    if operation == last_operation { expect not during.was_disturbed }
    expect during.outcome.exit_code == 0 and during.outcome.stdout.contains(api)
    expect during.operations <= usual.operations + 2  // The new name is looked up in each listing.
  })
}

test "whenever a log's lines move to an excluded name, they aren't called lost" with scenarios {
  with_files([("logs/app.log", both_minutes("a"))], () => {
    is_renamed = each(true, false)
    arguments = "{two_minutes} --exclude '*.1' logs"
    before = run_command(arguments)
    operation = each(1..=last_operation)
    during = run_despite(operation, arguments, () => {
      if is_renamed {
        io.rename("logs/app.log", "logs/app.log.1", durable: false)
      } else {
        write_file("logs/app.log.1", both_minutes("a"))
      }

      io.open_to_write("logs/app.log", durable: false).resize(0)
    })

    if operation == last_operation { expect not during.was_disturbed }  // So none was left out.
    expect during.outcome == before or without_shrank_note(during.outcome) == run_command(arguments)
    expect not during.outcome.stdout.contains("nothing survives")
  })
}
