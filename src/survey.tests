import file_details
import io
import system { FakeDisk, Setting }
import ./helpers { at, ticks }
import ./json_report
import ./survey_helpers {
  Barrier, LineNumber, Minute, listed_text, outline, outlines, survey_of, survey_paths,
  ten_minute_query,
}
import ./text as rendering

with Fs, Disk, FileInfo, FileControl = FakeDisk.new()

test "the order comes from the timestamps, whatever the names say" {
  expect outlines([
    ("app.log", ticks(-600, -60, 60)),
    ("app.log.1", ticks(-120, 120, 60)),
    ("app.log.2", ticks(300, 900, 60)),
    ("db.log", ticks(0, 120, 60) + ticks(240, 480, 60)),
  ]) == ["app.log.1 2-4, lost 2-5, app.log.2 0-5", "db.log 0-6, silence 2-4, lost 8-10"]
}

test "of two files that meet within a second, the older is first" {
  expect outlines([("app.log", ticks(0, 600, 60)), ("app.log.1", ticks(-1, 1))])
    == ["app.log.1 1-2, app.log 0-10"]
}

test "a gap is a silence even if it ends at the file's last line" {
  expect outlines([("app.log", ticks(0, 1) + ticks(120, 121))])
    == ["app.log 0-2, silence 1-2, lost 3-10"]
}

test "an error that's written in red is listed, and covers its minute" {
  error = "\u{1b}[31m2027-01-07T14:00:10Z\n"
  expect outlines([("app.log", ticks(-9, -8) + error + ticks(60, 600, 60))]) == ["app.log 1-11"]
}

test "an emptied log is all gap" { expect outlines([("app.log", "")]) == ["lost 0-10"] }

test "a gap isn't called final beside a file that couldn't be searched" {
  expect outlines([("app.log", ticks(300, 600, 60)), ("app.log.1.bz2", "BZh9")])
    == ["unknown 0-5, app.log 0-5"]
}

test "nor is it beside a file or an archive that couldn't be listed" {
  Fs.write_file("logs/old/app.log.2", "")
  Fs.write_file("logs/app.log.1", "")
  Fs.denied = ["logs/app.log.1"]
  expect outlines([("app.log", ""), ("db.log", "")]) == ["unknown 0-10", "lost 0-10"]

  Fs.denied = ["logs/old"]
  expect outlines([("web/web.log", "")]) == ["unknown 0-10", "unknown 0-10", "lost 0-10"]
}

test "nor beside an archive that's a link, and wasn't followed" {
  Fs.write_file("disk/app.log.1", ticks(0, 300, 60))
  io.make_folders("logs")
  file_details.make_symlink("../disk", "logs/old")
  expect outlines([("app.log", ticks(300, 600, 60))]) == ["unknown 0-5, app.log 0-5"]
}

// The two folders hold one service, since their live logs are copies.
test "wherever a service's older file is, and whatever hides it, its minutes aren't called lost" {
  folder = each("live", "saved")
  (hidden, older) = each(
    ("app.log.1", "app.log.1"),
    ("old", "old/app.log.1"),
    ("archive", "archive/app.log-20270107"),
  )

  Fs.write_file("logs/{folder}/{older}", ticks(0, 300, 60))
  path: Path = "logs/{folder}/{hidden}"
  match each(Barrier.all) {
    :denied => Fs.denied = [path.display()]
    :linked => {
      io.rename(path, "disk")
      file_details.make_symlink("../../disk", path)
    }
  }

  live = ticks(300, 600, 60)
  [app, other] = outlines([("live/app.log", live), ("saved/app.log", live), ("web/web.log", "")])
    else panic("not two services")
  expect app.starts_with("unknown 0-5") and other == "lost 0-10"
}

test "a file that's out of order is listed whole, and hides no gap" {
  expect outlines([
    ("app.log", ticks(540, 900, 60) + ticks(-60, 60, 60)),
    ("app.log.1", ticks(-500, -499) + ticks(-900, -899)),
  ]) == ["app.log 0-8, lost 1-9, app.log.1 0-2"]
}

test "what isn't a log belongs to no service" {
  found = survey_of([("README", "hello\n")])
  expect found.services.is_empty() and not found.is_incomplete()
  expect found.skipped
    == [report.Note { file: "logs/README", remark: :not_searched(:no_timestamps) }]
}

test "a file with no whole stamped line is a log exactly if its only line is in the window" (
  minute: Minute,
) {
  (above, is_only_line) = each(("", true), ("\0\0", true), ("# header\n", false), ("torn\0", false))
  line = ticks(60 * minute, 60 * minute + 1).trim() + each("", "\0\0", "x".repeat(70_000))
  found = survey_of([("app.log", above + line)])
  if is_only_line and 0 <= minute < 10 {
    bytes = search.Range { start: above.size, end: above.size + line.size }
    expect found.services.map(outline) == ["lost 0-10"] and found.skipped.is_empty()
    expect found.services[0].notes.map(note => note.remark) == [:unfinished_line(bytes)]
  } else {
    expect found.services.is_empty()
    expect found.skipped.map(note => note.remark) == [:not_searched(:no_timestamps)]
  }
}

test "a read that fails while copies are compared is told of, or tried again" {
  live = ticks(300, 600, 60)
  healthy = survey_of([("app.log", live), ("app.log.1", ticks(0, 300, 60)), ("kept.txt", live)])
  call = each(0..=200)
  Fs.failing_calls = [call]
  found = survey_paths(["logs"])
  expect found == healthy or found.is_incomplete()
  if call == 200 { expect not Fs.failing_calls.is_empty() }  // So no call was left out.
}

test "whatever the files share, no failed call leaves a wrong report that passes for complete" (
  stretches: [(LineNumber, LineNumber); 3],
) {
  set_time_limit(120s)
  files: List<Str> = ["app.log", "app.log.1", "kept.txt"]
  healthy = survey_of(List.filled_by(3, n => {
    (a, b) = stretches[n]
    (files[n], ticks(30 * min(a, b), 30 * max(a, b), 30))
  }))

  var call = 0
  while Fs.failing_calls.is_empty() {
    Fs.failing_calls = [call]
    found = survey_paths(["logs"])
    expect found == healthy or found.is_incomplete()
    call += 1
  }
}

test "a log that never holds still is warned of" {
  Fs.write_file("logs/app.log", ticks(0, 600))
  for _ in 0..max_rounds { Disk.read_at_yielding.answer_next(:ok(0)) }
  found = survey_of([])
  expect found.unsettled == ["logs/app.log"] and found.is_incomplete()
  expect found.services.map(outline) == ["unknown 0-10"]
  expect Disk.read_at_yielding.calls.size == max_rounds
  expect rendering.render(found, Zone.new_utc()).ends_with("may be out of date\n  logs/app.log\n")
  expect json_report.render(found).contains(`"unsettled":["logs/app.log"]`)
}

test "a later round doesn't read a file that hasn't changed" {
  Fs.write_file("logs/big", each(ticks(0, 600), "no timestamps\n"))
  var survey = Survey { roots: Roots(["logs"]), local: Zone.new_utc(), query: ten_minute_query() }
  _ = survey.round()
  io.rename("logs/big", "logs/big.1")
  listing = folders.list(["logs"])
  reads = Disk.read_at_yielding.calls.size
  for _, entry in listing.entries {
    expect survey.examine(entry, fingerprint_of(entry)).name() == "logs/big.1"
  }

  expect Disk.read_at_yielding.calls.size == reads
}

fn only_entry() -> Entry { folders.list(["logs"]).entries.values()[0] }

// The file keeps its inode.
fn overwrite(offset: Size, text: Str) { io.open_to_write("logs/app.log").write_at(offset, text) }

test "a later round does read a file that was rewritten, though its size and ends are the same" {
  Fs.write_file("logs/app.log", ticks(0, 600))
  var survey = Survey { roots: Roots(["logs"]), local: Zone.new_utc(), query: ten_minute_query() }
  expect survey.round().services[0].logs[0].findings()?.step_back is none

  _ = tasks.sleep(1s)
  overwrite(26 * 300, ticks(0, 1))
  expect survey.round().services[0].logs[0].findings()?.step_back == 299s
}

test "a later round tries again if a file couldn't be read, and remembers that one shrank" {
  Fs.write_file("logs/app.log", ticks(0, 9))
  var survey = Survey { roots: Roots(["logs"]), local: Zone.new_utc(), query: ten_minute_query() }
  entry = only_entry()
  survey.examined[entry.id] = Log { entry, contents: :unsearched(:failed(:changed)) }
  expect survey.examine(entry, none).contents is :log(_)

  _ = survey.round()
  survey.shrunk.add(entry.id)
  expect survey.examine(entry, fingerprint_of(entry)).has_shrunk
}

test "a file has shrunk if it lost what it had when it was examined, however it began the round" {
  Fs.write_file("logs/app.log", "")
  entry = only_entry()
  at_start = fingerprint_of(entry)
  overwrite(0, each(ticks(0, 9), "no timestamps\n"))
  log = logs.examine(entry, Zone.new_utc(), ten_minute_query())
  expect change_to(log, entry, at_start) == :intact

  io.open_to_write("logs/app.log").resize(5)
  expect change_to(log, entry, at_start) == :shrank
}

test "a file has moved if it was gone when it was examined, or is at its last check" {
  Fs.write_file("logs/app.log", ticks(0, 9))
  entry = only_entry()
  examined = logs.examine(entry, Zone.new_utc(), ten_minute_query())
  io.rename("logs/app.log", "logs/app.log.1")
  expect change_to(examined, entry, none) == :moved

  missed = logs.examine(entry, Zone.new_utc(), ten_minute_query())
  io.rename("logs/app.log.1", "logs/app.log")
  expect change_to(missed, entry, none) == :moved
}

// Each minute that has lines has enough for the samples to skip most of them.
test "in a sampled file, a gap is a silence exactly if no zeros lie across it" (
  drawn: [(Minute, Bool); 5],
  zeros_mid_minute: Bool,
) {
  // For each minute with lines, whether a crash came after them.
  crashes = Map.of_pairs(drawn)
  minutes = crashes.keys().sorted()
  var text = ""
  for minute in minutes {
    text.add(ticks(60 * minute, 60 * minute + 30))
    if zeros_mid_minute { text.add("\0\0") }
    text.add(ticks(60 * minute + 30, 60 * minute + 60))
    if crashes.get(minute) == true { text.add("\0".repeat(500)) }
  }

  Fs.write_file("logs/app.log", text)
  sampling = search.Sampling { min_samples: 2, sample_bytes: 60, read_whole_up_to: 0 }
  found = survey_paths(["logs"], Query { ..ten_minute_query(), sampling })
  for item in found.services[0].reading_list {
    :gap(gap) = item else continue
    first = (gap.window.from - at("14:00:00")) / 1m
    ended_cleanly =
      minutes.last_where(minute => minute < first) is some(last) and crashes.get(last) == false
    expect (gap.kind is :silence) == (ended_cleanly and minutes.any(minute => minute > first))
  }
}

test "a log that a crash tore above its first timestamp is searched" {
  torn = "\tat ma" + "\0".repeat(26 * 400 - 6)
  expect outlines([("app.log", torn + ticks(0, 600, 60))]) == ["app.log 0-410"]
}

test "in whatever order a file is, I get all its lines in the window or am told that it was sampled" (
  minutes: [Minute],
  is_sorted_first: Bool,
  late: (Minute, LineNumber),
  is_large: Bool,
) {
  var times = if is_sorted_first { minutes.sorted() } else { copy minutes }
  times.insert(min(late.1, times.size), late.0)
  text = times.map(minute => ticks(60 * minute, 60 * minute + 1)).join("")
  Fs.write_file("logs/app.log", text)
  read_whole_up_to = if is_large { text.size - 1 } else { text.size }
  sampling = search.Sampling { min_samples: 1, sample_bytes: 1, read_whole_up_to }
  found = survey_paths(["logs"], Query { ..ten_minute_query(), sampling })
  reads = found.services[0].reads()
  is_told = rendering.render(found, Zone.new_utc()).contains("note: logs/app.log was sampled")
  for index, minute in times {
    is_listed = reads.any(each => each.bytes.start <= 26 * index < each.bytes.end)
    if 0 <= minute < 10 { expect is_listed or is_told }
  }

  // A file that's found out of order is then read in full.
  expect is_told == (is_large and reads.all(each => each.step_back is none))
  expect not found.is_incomplete()
}

test "minutes that an excluded file may have aren't called lost" {
  older = each("app.log.1", "old/app.log.1")
  Fs.write_file("logs/{older}", ticks(0, 300, 60))
  if each(false, true) { Fs.denied = ["logs/{older}"] }
  live = ticks(300, 420, 60) + ticks(480, 600, 60)
  found = survey_of([("app.log", live), ("db.log", "")], ["*.1"])
  expect found.services.map(outline) == ["unknown 0-5, app.log 0-4, silence 7-8", "lost 0-10"]
  expect not found.is_incomplete()
}

test "nor are those that may be behind an excluded link" {
  Fs.write_file("disk/app.log.1", ticks(0, 300, 60))
  io.make_folders("logs")
  file_details.make_symlink("../disk", "logs/old")
  expect outlines([("app.log", ticks(300, 600, 60))], ["old"]) == ["unknown 0-5, app.log 0-5"]
}

test "an excluded file is still the one that's next to go, and has no other note" {
  [app] = survey_of([("app.log.1", ticks(0, 600, 60)), ("app.log.2", "")], ["*.2"]).services else {
    panic("not one service")
  }

  expect app.reading_list is [:read(newer)] and not newer.is_next_to_go
  expect app.notes == [report.Note { file: "logs/app.log.2", remark: :next_to_go }]
}

test "it isn't listed as skipped along with the rest of its rotation" {
  found = survey_of([("README", "hello\n"), ("README.1", "hello\n")], ["*.1"])
  expect found.skipped.map(note => note.file) == ["logs/README"]
}

test "an excluded name still makes numbered files a rotation" {
  expect outlines(
    [("web.log", ""), ("web.1.log", ticks(120, 300, 60)), ("web.2.log", ticks(0, 120, 60))],
    ["web.log"],
  ) == ["web.2.log 0-2, web.1.log 0-3, unknown 5-10"]
}

test "excluding their rotations doesn't join two services that share lines" {
  files: List<(Str, Text)> = [
    ("kern.log", ticks(0, 120, 60)),
    ("kern.log.1", ""),
    ("syslog", ticks(0, 600, 60)),
    ("syslog.1", ""),
  ]

  expect outlines(files, ["*.1"]) == ["kern.log 0-2, unknown 2-10", "syslog 0-10"]
}

test "lines that an excluded file has too are listed from the other" {
  expect outlines([("app.log", ticks(180, 600, 60)), ("app.log.1", ticks(0, 300, 60))], ["*.1"])
    == ["unknown 0-3, app.log 0-7"]
}

test "a link under another name still fills the gap in an excluded file's service" {
  Fs.write_file("logs/app.log.1", ticks(0, 240, 60))
  file_details.make_hard_link("logs/app.log.1", "logs/kept")
  expect outlines([("app.log", ticks(300, 600, 60))], ["*.1"])
    == ["kept 0-4, lost 4-5, app.log 0-5"]
}

test "an excluded file is never opened" {
  found = survey_of([("app.log", ticks(0, 600)), ("app.log.1", ticks(0, 300))], ["app*"])
  expect found.excluded == ["logs/app.log", "logs/app.log.1"]
  expect Disk.open never called
}
