import file_details
import io
import system { FakeDisk, Setting }
import ./helpers { at, ticks }
import ./json_report
import ./survey_helpers {
  LineNumber, Minute, listed_text, outline, outlines, survey_of, survey_paths, ten_minute_query,
}
import ./text as rendering

with Fs, Disk, FileInfo, FileControl = FakeDisk.new()

test "the order comes from the timestamps, whatever the names say" {
  expect outlines([
    ("app.log", ticks(-600, -60, 60)),
    ("app.log.1", ticks(-120, 120, 60)),
    ("app.log.2", ticks(300, 900, 60)),
    ("db.log", ticks(0, 120, 60) + ticks(240, 480, 60)),
  ]) == ["app.log.1 2-4, lost 2-5, app.log.2 0-5", "db.log 0-6, silence 2-4, lost 8-10"]
}

test "of two files that meet within a second, the older is first" {
  expect outlines([("app.log", ticks(0, 600, 60)), ("app.log.1", ticks(-1, 1))])
    == ["app.log.1 1-2, app.log 0-10"]
}

test "a gap is a silence even if it ends at the file's last line" {
  expect outlines([("app.log", ticks(0, 1) + ticks(120, 121))])
    == ["app.log 0-2, silence 1-2, lost 3-10"]
}

test "an error that's written in red is listed, and covers its minute" {
  error = "\u{1b}[31m2027-01-07T14:00:10Z\n"
  expect outlines([("app.log", ticks(-9, -8) + error + ticks(60, 600, 60))]) == ["app.log 1-11"]
}

test "an emptied log is all gap" { expect outlines([("app.log", "")]) == ["lost 0-10"] }

test "a gap isn't called final beside a file that couldn't be searched" {
  expect outlines([("app.log", ticks(300, 600, 60)), ("app.log.1.bz2", "BZh9")])
    == ["unknown 0-5, app.log 0-5"]
}

test "nor is it beside a file or an archive that couldn't be listed" {
  Fs.write_file("logs/old/app.log.2", "")
  Fs.write_file("logs/app.log.1", "")
  Fs.denied = ["logs/app.log.1"]
  expect outlines([("app.log", ""), ("db.log", "")]) == ["unknown 0-10", "lost 0-10"]

  Fs.denied = ["logs/old"]
  expect outlines([("web/web.log", "")]) == ["unknown 0-10", "unknown 0-10", "lost 0-10"]
}

test "nor beside an archive that's a link, and wasn't followed" {
  Fs.write_file("disk/app.log.1", ticks(0, 300, 60))
  io.make_folders("logs")
  file_details.make_symlink("../disk", "logs/old")
  expect outlines([("app.log", ticks(300, 600, 60))]) == ["unknown 0-5, app.log 0-5"]
}

type Barrier = denied | linked

// The two folders hold one service, since their live logs are copies.
test "wherever a service's older file is, and whatever hides it, its minutes aren't called lost" {
  folder = each("live", "saved")
  (hidden, older) = each(
    ("app.log.1", "app.log.1"),
    ("old", "old/app.log.1"),
    ("archive", "archive/app.log-20270107"),
  )

  Fs.write_file("logs/{folder}/{older}", ticks(0, 300, 60))
  path: Path = "logs/{folder}/{hidden}"
  match each(Barrier.all) {
    :denied => Fs.denied = [path.display()]
    :linked => {
      io.rename(path, "disk")
      file_details.make_symlink("../../disk", path)
    }
  }

  live = ticks(300, 600, 60)
  [app, other] = outlines([("live/app.log", live), ("saved/app.log", live), ("web/web.log", "")])
    else panic("not two services")
  expect app.starts_with("unknown 0-5") and other == "lost 0-10"
}

test "a file that's out of order is listed whole, and hides no gap" {
  expect outlines([
    ("app.log", ticks(540, 900, 60) + ticks(-60, 60, 60)),
    ("app.log.1", ticks(-500, -499) + ticks(-900, -899)),
  ]) == ["app.log 0-8, lost 1-9, app.log.1 0-2"]
}

test "what isn't a log belongs to no service" {
  found = survey_of([("README", "hello\n")])
  expect found.services.is_empty() and not found.is_incomplete()
  expect found.skipped
    == [report.Note { file: "logs/README", remark: :not_searched(:no_timestamps) }]
}

test "a file with no whole stamped line is a log exactly if its only line is in the window" (
  minute: Minute,
) {
  (above, is_only_line) = each(("", true), ("\0\0", true), ("# header\n", false), ("torn\0", false))
  line = ticks(60 * minute, 60 * minute + 1).trim() + each("", "\0\0", "x".repeat(70_000))
  found = survey_of([("app.log", above + line)])
  if is_only_line and 0 <= minute < 10 {
    bytes = search.Range { start: above.size, end: above.size + line.size }
    expect found.services.map(outline) == ["lost 0-10"] and found.skipped.is_empty()
    expect found.services[0].notes.map(note => note.remark) == [:unfinished_line(bytes)]
  } else {
    expect found.services.is_empty()
    expect found.skipped.map(note => note.remark) == [:not_searched(:no_timestamps)]
  }
}

fn service_names(files: [(Str, Text)]) -> List<Text> {
  survey_of(files).services.map(coverage => coverage.service)
}

test "a file with two marks of rotation in its name fills its service's gap" {
  id = "9fa1234567890bc" + "d".repeat(49)
  (live, older) = each(
    ("app-2027-01-07.log", "app-2027-01-07.log.1"),
    ("app.log", "app.log.1-2027010714.backup"),
    ("app.log", "app.log.2027-01-07T14-05-00Z"),
    ("{id}-json.log", "{id}-json.log.1"),
  )

  expect outlines([(live, ticks(300, 600, 60)), (older, ticks(0, 300, 60))])
    == ["{older} 0-5, {live} 0-5"]
}

test "a stray copy joins a service of several files, whichever is listed first" {
  stray = each("a-evidence.txt", "z-evidence.txt")
  expect service_names([(stray, ticks(0, 9)), ("app.log", ticks(0, 5)), ("app.log.1", "")])
    == ["logs/app.log"]
}

test "two people's copies of a log both join its service" {
  live = ticks(300, 600, 60)
  expect outlines([
    ("ann.txt", live),
    ("bob.txt", live),
    ("web.log", live),
    ("web.log.1", ticks(0, 300, 60)),
  ]) == ["web.log.1 0-5, ann.txt 0-5"]
}

type LineCount = Int where 2 <= it <= 5

// A copy of the start of the live log or of the rotated one.
data Stray { is_listed_first: Bool, is_of_live_log: Bool, lines: LineCount }

test "any number of stray copies join their service, and never join it to another" (
  strays: [Stray],
  is_rotated: Bool,
) {
  io.make_folders("logs")
  for index, stray in strays.first_items(6) {
    start = if stray.is_of_live_log or not is_rotated { 300 } else { 0 }
    prefix = if stray.is_listed_first { "a" } else { "z" }
    io.save("logs/{prefix}{index}.txt", ticks(start, start + stray.lines))
  }

  if not is_rotated {
    expect service_names([("web.log", ticks(300, 305))]) == ["logs/web.log"]
    return
  }

  expect service_names([
    ("all.log", ticks(300, 400)),
    ("all.log.1", ""),
    ("web.log", ticks(300, 305)),
    ("web.log.1", ticks(0, 5)),
  ]) == ["logs/all.log", "logs/web.log"]
}

test "a copy under any name belongs to its original's service" {
  files: List<(Str, Text)> = [
    ("a-evidence.txt", ticks(-60, 300, 60)),
    ("app.log", ticks(-60, 120, 60)),
  ]

  expect service_names(files) == ["logs/app.log"]
  expect outlines(files) == ["a-evidence.txt 1-6, lost 5-10"]
}

test "a copied folder fills in what has been deleted since" {
  expect outlines([
    ("live/app.log", ticks(420, 600, 60)),
    ("live/app.log.1", ticks(180, 420, 60)),
    ("saved/app.log", ticks(180, 300, 60)),
    ("saved/app.log.1", ticks(0, 180, 60)),
  ]) == ["saved/app.log.1 0-3, live/app.log.1 0-4, live/app.log 0-3"]
}

// The fake disk's working folder is /here.
table Spelling | folder: Setting {
  plain        | "logs"
  dotted       | "./logs"
  doubled      | "logs//."
  full         | "/here/logs"
  back         | "logs/old/.."
  linked       | "shortcut"
}

test "however each path is spelled, the reading list is the same" {
  Fs.write_file("logs/app.log", ticks(300, 600, 60))
  Fs.write_file("logs/app.log.1", ticks(180, 300, 60))
  Fs.write_file("logs/old/app.log.2", ticks(0, 120, 60))
  file_details.make_symlink("logs", "shortcut")
  (a, b, c) = (each(Spelling.all).folder, each(Spelling.all).folder, each(Spelling.all).folder)
  roots: List<Setting> = ["{a}/app.log", "{b}/app.log.1", "{c}/old"]
  paths = Roots(roots).paths()
  (live, rotated, old_folder) = (paths[0].display(), paths[1].display(), paths[2].display())
  found = survey_paths(roots)
  expect found.services.map(coverage => outline(coverage).replace("logs/", ""))
    == ["{old_folder}/app.log.2 0-2, lost 2-3, {rotated} 0-2, {live} 0-5".replace("logs/", "")]
}

test "an archive that's a link is followed, however it's named" {
  Fs.write_file("logs/app.log", ticks(300, 600, 60))
  Fs.write_file("disk/app.log.1", ticks(0, 240, 60))
  file_details.make_symlink("../disk", "logs/old")
  roots: List<Setting> = [each("logs", "./logs/"), each("logs/old", "./logs//old/")]
  found = survey_paths(roots)
  expect found.skipped.is_empty()
  expect found.services.map(outline) is [only] and only.contains("app.log.1 0-4, lost 4-5")
}

test "a hard link is the same file" {
  Fs.write_file("logs/app.log.1", ticks(0, 300, 60))
  file_details.make_hard_link("logs/app.log.1", "logs/kept")
  found = survey_of([("app.log", ticks(300, 600, 60))])
  expect found.services.map(outline) == ["app.log.1 0-5, app.log 0-5"]
  expect found.services[0].notes
    == [report.Note { file: "logs/app.log.1", remark: :also_named("logs/kept") }]
}

test "services that only share some lines stay apart" {
  expect service_names([
    ("a/app.log", ticks(0, 1)),
    ("b/app.log", ticks(0, 1) + ticks(5, 6)),
    ("kern.log", ticks(60, 70)),
    ("kern.log.1", ""),
    ("syslog", ticks(60, 600)),
    ("syslog.1", ""),
  ]) == ["logs/a/app.log", "logs/b/app.log", "logs/kern.log", "logs/syslog"]
}

type SharedLines = Int where 0 <= it <= 20

test "logs that begin alike aren't compared two by two" (shared: SharedLines, has_own_line: Bool) {
  hosts = 20
  for host in 0..hosts {
    own = if has_own_line { ticks(100 + host, 101 + host) } else { "" }
    Fs.write_file("logs/{host}/syslog", ticks(0, shared) + own)
  }

  _ = survey_of([])

  // Each file is opened five times, and a real copy takes three comparisons of two files.
  expect Disk.open.calls.size <= (5 + 3 * 2) * hosts
}

test "a read that fails while copies are compared is told of, or tried again" {
  live = ticks(300, 600, 60)
  healthy = survey_of([("app.log", live), ("app.log.1", ticks(0, 300, 60)), ("kept.txt", live)])
  call = each(0..=200)
  Fs.failing_calls = [call]
  found = survey_paths(["logs"])
  expect found == healthy or found.is_incomplete()
  if call == 200 { expect not Fs.failing_calls.is_empty() }  // So no call was left out.
}

test "whatever the files share, no failed call leaves a wrong report that passes for complete" (
  stretches: [(LineNumber, LineNumber); 3],
) {
  set_time_limit(120s)
  files: List<Str> = ["app.log", "app.log.1", "kept.txt"]
  healthy = survey_of(List.filled_by(3, n => {
    (a, b) = stretches[n]
    (files[n], ticks(30 * min(a, b), 30 * max(a, b), 30))
  }))

  var call = 0
  while Fs.failing_calls.is_empty() {
    Fs.failing_calls = [call]
    found = survey_paths(["logs"])
    expect found == healthy or found.is_incomplete()
    call += 1
  }
}

test "a log that never holds still is warned of" {
  Fs.write_file("logs/app.log", ticks(0, 600))
  for _ in 0..max_rounds { Disk.read_at_yielding.answer_next(:ok(0)) }
  found = survey_of([])
  expect found.unsettled == ["logs/app.log"] and found.is_incomplete()
  expect found.services.map(outline) == ["unknown 0-10"]
  expect Disk.read_at_yielding.calls.size == max_rounds
  expect rendering.render(found, Zone.new_utc()).ends_with("may be out of date\n  logs/app.log\n")
  expect json_report.render(found).contains(`"unsettled":["logs/app.log"]`)
}

test "a later round doesn't read a file that hasn't changed" {
  Fs.write_file("logs/big", each(ticks(0, 600), "no timestamps\n"))
  var survey = Survey { roots: Roots(["logs"]), local: Zone.new_utc(), query: ten_minute_query() }
  _ = survey.round()
  io.rename("logs/big", "logs/big.1")
  listing = folders.list(["logs"])
  reads = Disk.read_at_yielding.calls.size
  for _, entry in listing.entries {
    expect survey.examine(entry, fingerprint_of(entry)).name() == "logs/big.1"
  }

  expect Disk.read_at_yielding.calls.size == reads
}

fn only_entry() -> Entry { folders.list(["logs"]).entries.values()[0] }

// The file keeps its inode.
fn overwrite(offset: Size, text: Str) { io.open_to_write("logs/app.log").write_at(offset, text) }

test "a later round does read a file that was rewritten, though its size and ends are the same" {
  Fs.write_file("logs/app.log", ticks(0, 600))
  var survey = Survey { roots: Roots(["logs"]), local: Zone.new_utc(), query: ten_minute_query() }
  expect survey.round().services[0].logs[0].findings()?.step_back is none

  _ = tasks.sleep(1s)
  overwrite(26 * 300, ticks(0, 1))
  expect survey.round().services[0].logs[0].findings()?.step_back == 299s
}

test "a later round tries again if a file couldn't be read, and remembers that one shrank" {
  Fs.write_file("logs/app.log", ticks(0, 9))
  var survey = Survey { roots: Roots(["logs"]), local: Zone.new_utc(), query: ten_minute_query() }
  entry = only_entry()
  survey.examined[entry.id] = Log { entry, contents: :unsearched(:failed(:changed)) }
  expect survey.examine(entry, none).contents is :log(_)

  _ = survey.round()
  survey.shrunk.add(entry.id)
  expect survey.examine(entry, fingerprint_of(entry)).has_shrunk
}

test "a file has shrunk if it lost what it had when it was examined, however it began the round" {
  Fs.write_file("logs/app.log", "")
  entry = only_entry()
  at_start = fingerprint_of(entry)
  overwrite(0, each(ticks(0, 9), "no timestamps\n"))
  log = logs.examine(entry, Zone.new_utc(), ten_minute_query())
  expect change_to(log, entry, at_start) == :intact

  io.open_to_write("logs/app.log").resize(5)
  expect change_to(log, entry, at_start) == :shrank
}

test "a file has moved if it was gone when it was examined, or is at its last check" {
  Fs.write_file("logs/app.log", ticks(0, 9))
  entry = only_entry()
  examined = logs.examine(entry, Zone.new_utc(), ten_minute_query())
  io.rename("logs/app.log", "logs/app.log.1")
  expect change_to(examined, entry, none) == :moved

  missed = logs.examine(entry, Zone.new_utc(), ten_minute_query())
  io.rename("logs/app.log.1", "logs/app.log")
  expect change_to(missed, entry, none) == :moved
}

// Each minute that has lines has enough for the samples to skip most of them.
test "in a sampled file, a gap is a silence exactly if no zeros lie across it" (
  drawn: [(Minute, Bool); 5],
  zeros_mid_minute: Bool,
) {
  // For each minute with lines, whether a crash came after them.
  crashes = Map.of_pairs(drawn)
  minutes = crashes.keys().sorted()
  var text = ""
  for minute in minutes {
    text.add(ticks(60 * minute, 60 * minute + 30))
    if zeros_mid_minute { text.add("\0\0") }
    text.add(ticks(60 * minute + 30, 60 * minute + 60))
    if crashes.get(minute) == true { text.add("\0".repeat(500)) }
  }

  Fs.write_file("logs/app.log", text)
  sampling = search.Sampling { min_samples: 2, sample_bytes: 60, read_whole_up_to: 0 }
  found = survey_paths(["logs"], Query { ..ten_minute_query(), sampling })
  for item in found.services[0].reading_list {
    :gap(gap) = item else continue
    first = (gap.window.from - at("14:00:00")) / 1m
    ended_cleanly =
      minutes.last_where(minute => minute < first) is some(last) and crashes.get(last) == false
    expect (gap.kind is :silence) == (ended_cleanly and minutes.any(minute => minute > first))
  }
}

test "a log that a crash tore above its first timestamp is searched" {
  torn = "\tat ma" + "\0".repeat(26 * 400 - 6)
  expect outlines([("app.log", torn + ticks(0, 600, 60))]) == ["app.log 0-410"]
}

table Place | folder: Str | is_home: Bool {
  beside    | ""          | true
  old       | "old/"      | true
  archive   | "archive/"  | true
  elsewhere | "other/"    | false
}

table Suffix | text: Str {
  plain      | ""
  rotated    | ".1"
  compressed | ".gz"
  saved      | ".bak"
}

test "numbered files are one service exactly if their name is also found without a number" (
  files: [(Place, Suffix); 3],
  unnumbered: Place?,
) {
  stem = each("worker", "web1", "php8.2")
  if unnumbered is some(place) { Fs.write_file("logs/{place.folder}{stem}.log", "") }
  var expected = Set<Text>()
  for index, (place, suffix) in files {
    numbered = "{stem}.{index + 1}.log"
    Fs.write_file("logs/{place.folder}{numbered}{suffix.text}", ticks(index, index + 1))
    is_rotation = unnumbered?.is_home == place.is_home
    home = if place.is_home { "" } else { place.folder }
    expected.add("logs/{home}{if is_rotation { "{stem}.log" } else { copy numbered }}")
  }

  with_lines = survey_of([]).services.filter(coverage => outline(coverage) != "lost 0-10")
  expect Set.of(with_lines.map(coverage => coverage.service)) == expected
}

test "the name without the number is found however its folder is spelled" {
  Fs.write_file("logs/web1.log", ticks(300, 600, 60))
  Fs.write_file("logs/old/web1.1.log", ticks(0, 300, 60))
  file_details.make_symlink("logs", "shortcut")
  roots: List<Setting> = ["{each(Spelling.all).folder}/old", "{each(Spelling.all).folder}/web1.log"]
  [coverage] = survey_paths(roots).services else { panic("not one service") }

  expect coverage.service.ends_with("/web1.log")
  expect coverage.reading_list is [:read(older), :read(_)] and older.is_next_to_go
}

test "a name counts as found though it's a link, or can't be looked up" {
  io.make_folders("logs")
  match each(Barrier.all) {
    :denied => {
      Fs.write_file("logs/web1.log", "")
      Fs.denied = ["logs/web1.log"]
    }
    :linked => file_details.make_symlink("../disk/web1.log", "logs/web1.log")
  }

  expect outlines([("web1.1.log", ticks(120, 300, 60)), ("web1.2.log", ticks(0, 120, 60))])
    == ["web1.2.log 0-2, web1.1.log 0-3, unknown 5-10"]
}

test "in whatever order a file is, I get all its lines in the window or am told that it was sampled" (
  minutes: [Minute],
  is_sorted_first: Bool,
  late: (Minute, LineNumber),
  is_large: Bool,
) {
  var times = if is_sorted_first { minutes.sorted() } else { copy minutes }
  times.insert(min(late.1, times.size), late.0)
  text = times.map(minute => ticks(60 * minute, 60 * minute + 1)).join("")
  Fs.write_file("logs/app.log", text)
  read_whole_up_to = if is_large { text.size - 1 } else { text.size }
  sampling = search.Sampling { min_samples: 1, sample_bytes: 1, read_whole_up_to }
  found = survey_paths(["logs"], Query { ..ten_minute_query(), sampling })
  reads = found.services[0].reads()
  is_told = rendering.render(found, Zone.new_utc()).contains("note: logs/app.log was sampled")
  for index, minute in times {
    is_listed = reads.any(each => each.bytes.start <= 26 * index < each.bytes.end)
    if 0 <= minute < 10 { expect is_listed or is_told }
  }

  // A file that's found out of order is then read in full.
  expect is_told == (is_large and reads.all(each => each.step_back is none))
  expect not found.is_incomplete()
}

test "minutes that an excluded file may have aren't called lost" {
  older = each("app.log.1", "old/app.log.1")
  Fs.write_file("logs/{older}", ticks(0, 300, 60))
  if each(false, true) { Fs.denied = ["logs/{older}"] }
  live = ticks(300, 420, 60) + ticks(480, 600, 60)
  found = survey_of([("app.log", live), ("db.log", "")], ["*.1"])
  expect found.services.map(outline) == ["unknown 0-5, app.log 0-4, silence 7-8", "lost 0-10"]
  expect not found.is_incomplete()
}

test "nor are those that may be behind an excluded link" {
  Fs.write_file("disk/app.log.1", ticks(0, 300, 60))
  io.make_folders("logs")
  file_details.make_symlink("../disk", "logs/old")
  expect outlines([("app.log", ticks(300, 600, 60))], ["old"]) == ["unknown 0-5, app.log 0-5"]
}

test "an excluded file is still the one that's next to go, and has no other note" {
  [app] = survey_of([("app.log.1", ticks(0, 600, 60)), ("app.log.2", "")], ["*.2"]).services else {
    panic("not one service")
  }

  expect app.reading_list is [:read(newer)] and not newer.is_next_to_go
  expect app.notes == [report.Note { file: "logs/app.log.2", remark: :next_to_go }]
}

test "it isn't listed as skipped along with the rest of its rotation" {
  found = survey_of([("README", "hello\n"), ("README.1", "hello\n")], ["*.1"])
  expect found.skipped.map(note => note.file) == ["logs/README"]
}

test "an excluded name still makes numbered files a rotation" {
  expect outlines(
    [("web.log", ""), ("web.1.log", ticks(120, 300, 60)), ("web.2.log", ticks(0, 120, 60))],
    ["web.log"],
  ) == ["web.2.log 0-2, web.1.log 0-3, unknown 5-10"]
}

test "excluding their rotations doesn't join two services that share lines" {
  files: List<(Str, Text)> = [
    ("kern.log", ticks(0, 120, 60)),
    ("kern.log.1", ""),
    ("syslog", ticks(0, 600, 60)),
    ("syslog.1", ""),
  ]

  expect outlines(files, ["*.1"]) == ["kern.log 0-2, unknown 2-10", "syslog 0-10"]
}

test "lines that an excluded file has too are listed from the other" {
  expect outlines([("app.log", ticks(180, 600, 60)), ("app.log.1", ticks(0, 300, 60))], ["*.1"])
    == ["unknown 0-3, app.log 0-7"]
}

test "a link under another name still fills the gap in an excluded file's service" {
  Fs.write_file("logs/app.log.1", ticks(0, 240, 60))
  file_details.make_hard_link("logs/app.log.1", "logs/kept")
  expect outlines([("app.log", ticks(300, 600, 60))], ["*.1"])
    == ["kept 0-4, lost 4-5, app.log 0-5"]
}

test "an excluded file is never opened" {
  found = survey_of([("app.log", ticks(0, 600)), ("app.log.1", ticks(0, 300))], ["app*"])
  expect found.excluded == ["logs/app.log", "logs/app.log.1"]
  expect Disk.open never called
}
