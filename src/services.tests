import file_details
import io
import system { FakeDisk, Setting }
import ./helpers { ticks }
import ./report
import ./roots { Roots }
import ./survey_helpers { Barrier, outline, outlines, survey_of, survey_paths }

with Fs, Disk, FileInfo, FileControl = FakeDisk.new()

fn service_names(files: [(Str, Text)]) -> List<Text> {
  survey_of(files).services.map(coverage => coverage.service)
}

test "a file with two marks of rotation in its name fills its service's gap" {
  id = "9fa1234567890bc" + "d".repeat(49)
  (live, older) = each(
    ("app-2027-01-07.log", "app-2027-01-07.log.1"),
    ("app.log", "app.log.1-2027010714.backup"),
    ("app.log", "app.log.2027-01-07T14-05-00Z"),
    ("{id}-json.log", "{id}-json.log.1"),
  )

  expect outlines([(live, ticks(300, 600, 60)), (older, ticks(0, 300, 60))])
    == ["{older} 0-5, {live} 0-5"]
}

table Place | folder: Str | is_home: Bool {
  beside    | ""          | true
  old       | "old/"      | true
  archive   | "archive/"  | true
  elsewhere | "other/"    | false
}

table Suffix | text: Str {
  plain      | ""
  rotated    | ".1"
  compressed | ".gz"
  saved      | ".bak"
}

test "numbered files are one service exactly if their name is also found without a number" (
  files: [(Place, Suffix); 3],
  unnumbered: Place?,
) {
  stem = each("worker", "web1", "php8.2")
  if unnumbered is some(place) { Fs.write_file("logs/{place.folder}{stem}.log", "") }
  var expected = Set<Text>()
  for index, (place, suffix) in files {
    numbered = "{stem}.{index + 1}.log"
    Fs.write_file("logs/{place.folder}{numbered}{suffix.text}", ticks(index, index + 1))
    is_rotation = unnumbered?.is_home == place.is_home
    home = if place.is_home { "" } else { place.folder }
    expected.add("logs/{home}{if is_rotation { "{stem}.log" } else { copy numbered }}")
  }

  with_lines = survey_of([]).services.filter(coverage => outline(coverage) != "lost 0-10")
  expect Set.of(with_lines.map(coverage => coverage.service)) == expected
}

test "a name counts as found though it's a link, or can't be looked up" {
  io.make_folders("logs")
  match each(Barrier.all) {
    :denied => {
      Fs.write_file("logs/web1.log", "")
      Fs.denied = ["logs/web1.log"]
    }
    :linked => file_details.make_symlink("../disk/web1.log", "logs/web1.log")
  }

  expect outlines([("web1.1.log", ticks(120, 300, 60)), ("web1.2.log", ticks(0, 120, 60))])
    == ["web1.2.log 0-2, web1.1.log 0-3, unknown 5-10"]
}

// The fake disk's working folder is /here.
table Spelling | folder: Setting {
  plain        | "logs"
  dotted       | "./logs"
  doubled      | "logs//."
  full         | "/here/logs"
  back         | "logs/old/.."
  linked       | "shortcut"
}

test "however each path is spelled, the reading list is the same" {
  Fs.write_file("logs/app.log", ticks(300, 600, 60))
  Fs.write_file("logs/app.log.1", ticks(180, 300, 60))
  Fs.write_file("logs/old/app.log.2", ticks(0, 120, 60))
  file_details.make_symlink("logs", "shortcut")
  (a, b, c) = (each(Spelling.all).folder, each(Spelling.all).folder, each(Spelling.all).folder)
  roots: List<Setting> = ["{a}/app.log", "{b}/app.log.1", "{c}/old"]
  paths = Roots(roots).paths()
  (live, rotated, old_folder) = (paths[0].display(), paths[1].display(), paths[2].display())
  found = survey_paths(roots)
  expect found.services.map(coverage => outline(coverage).replace("logs/", ""))
    == ["{old_folder}/app.log.2 0-2, lost 2-3, {rotated} 0-2, {live} 0-5".replace("logs/", "")]
}

test "the name without the number is found however its folder is spelled" {
  Fs.write_file("logs/web1.log", ticks(300, 600, 60))
  Fs.write_file("logs/old/web1.1.log", ticks(0, 300, 60))
  file_details.make_symlink("logs", "shortcut")
  roots: List<Setting> = ["{each(Spelling.all).folder}/old", "{each(Spelling.all).folder}/web1.log"]
  [coverage] = survey_paths(roots).services else { panic("not one service") }

  expect coverage.service.ends_with("/web1.log")
  expect coverage.reading_list is [:read(older), :read(_)] and older.is_next_to_go
}

test "an archive that's a link is followed, however it's named" {
  Fs.write_file("logs/app.log", ticks(300, 600, 60))
  Fs.write_file("disk/app.log.1", ticks(0, 240, 60))
  file_details.make_symlink("../disk", "logs/old")
  roots: List<Setting> = [each("logs", "./logs/"), each("logs/old", "./logs//old/")]
  found = survey_paths(roots)
  expect found.skipped.is_empty()
  expect found.services.map(outline) is [only] and only.contains("app.log.1 0-4, lost 4-5")
}

test "a hard link is the same file" {
  Fs.write_file("logs/app.log.1", ticks(0, 300, 60))
  file_details.make_hard_link("logs/app.log.1", "logs/kept")
  found = survey_of([("app.log", ticks(300, 600, 60))])
  expect found.services.map(outline) == ["app.log.1 0-5, app.log 0-5"]
  expect found.services[0].notes
    == [report.Note { file: "logs/app.log.1", remark: :also_named("logs/kept") }]
}

test "a copy under any name belongs to its original's service" {
  files: List<(Str, Text)> = [
    ("a-evidence.txt", ticks(-60, 300, 60)),
    ("app.log", ticks(-60, 120, 60)),
  ]

  expect service_names(files) == ["logs/app.log"]
  expect outlines(files) == ["a-evidence.txt 1-6, lost 5-10"]
}

test "a stray copy joins a service of several files, whichever is listed first" {
  stray = each("a-evidence.txt", "z-evidence.txt")
  expect service_names([(stray, ticks(0, 9)), ("app.log", ticks(0, 5)), ("app.log.1", "")])
    == ["logs/app.log"]
}

test "two people's copies of a log both join its service" {
  live = ticks(300, 600, 60)
  expect outlines([
    ("ann.txt", live),
    ("bob.txt", live),
    ("web.log", live),
    ("web.log.1", ticks(0, 300, 60)),
  ]) == ["web.log.1 0-5, ann.txt 0-5"]
}

type LineCount = Int where 2 <= it <= 5

// A copy of the start of the live log or of the rotated one.
data Stray { is_listed_first: Bool, is_of_live_log: Bool, lines: LineCount }

test "any number of stray copies join their service, and never join it to another" (
  strays: [Stray],
  is_rotated: Bool,
) {
  io.make_folders("logs")
  for index, stray in strays.first_items(6) {
    start = if stray.is_of_live_log or not is_rotated { 300 } else { 0 }
    prefix = if stray.is_listed_first { "a" } else { "z" }
    io.save("logs/{prefix}{index}.txt", ticks(start, start + stray.lines))
  }

  if not is_rotated {
    expect service_names([("web.log", ticks(300, 305))]) == ["logs/web.log"]
    return
  }

  expect service_names([
    ("all.log", ticks(300, 400)),
    ("all.log.1", ""),
    ("web.log", ticks(300, 305)),
    ("web.log.1", ticks(0, 5)),
  ]) == ["logs/all.log", "logs/web.log"]
}

test "a copied folder fills in what has been deleted since" {
  expect outlines([
    ("live/app.log", ticks(420, 600, 60)),
    ("live/app.log.1", ticks(180, 420, 60)),
    ("saved/app.log", ticks(180, 300, 60)),
    ("saved/app.log.1", ticks(0, 180, 60)),
  ]) == ["saved/app.log.1 0-3, live/app.log.1 0-4, live/app.log 0-3"]
}

test "services that only share some lines stay apart" {
  expect service_names([
    ("a/app.log", ticks(0, 1)),
    ("b/app.log", ticks(0, 1) + ticks(5, 6)),
    ("kern.log", ticks(60, 70)),
    ("kern.log.1", ""),
    ("syslog", ticks(60, 600)),
    ("syslog.1", ""),
  ]) == ["logs/a/app.log", "logs/b/app.log", "logs/kern.log", "logs/syslog"]
}

type SharedLines = Int where 0 <= it <= 20

test "logs that begin alike aren't compared two by two" (shared: SharedLines, has_own_line: Bool) {
  hosts = 20
  for host in 0..hosts {
    own = if has_own_line { ticks(100 + host, 101 + host) } else { "" }
    Fs.write_file("logs/{host}/syslog", ticks(0, shared) + own)
  }

  _ = survey_of([])

  // Each file is opened five times, and a real copy takes three comparisons of two files.
  expect Disk.open.calls.size <= (5 + 3 * 2) * hosts
}
