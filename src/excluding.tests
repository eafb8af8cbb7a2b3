import file_details
import io
import system { FakeDisk }
import ./helpers { ticks }
import ./report
import ./survey_helpers { outline, outlines, survey_of }

with Fs, Disk, FileInfo, FileControl = FakeDisk.new()

test "minutes that an excluded file may have aren't called lost" {
  older = each("app.log.1", "old/app.log.1")
  Fs.write_file("logs/{older}", ticks(0, 300, 60))
  if each(false, true) { Fs.denied = ["logs/{older}"] }
  live = ticks(300, 420, 60) + ticks(480, 600, 60)
  found = survey_of([("app.log", live), ("db.log", "")], ["*.1"])
  expect found.services.map(outline) == ["unknown 0-5, app.log 0-4, silence 7-8", "lost 0-10"]
  expect not found.is_incomplete()
}

test "minutes that may be behind an excluded link aren't called lost" {
  Fs.write_file("disk/app.log.1", ticks(0, 300, 60))
  io.make_folders("logs")
  file_details.make_symlink("../disk", "logs/old")
  expect outlines([("app.log", ticks(300, 600, 60))], ["old"]) == ["unknown 0-5, app.log 0-5"]
}

test "an excluded file is still the one that's next to go, and has no other note" {
  [app] = survey_of([("app.log.1", ticks(0, 600, 60)), ("app.log.2", "")], ["*.2"]).services else {
    panic("not one service")
  }

  expect app.reading_list is [:read(newer)] and not newer.is_next_to_go
  expect app.notes == [report.Note { file: "logs/app.log.2", remark: :next_to_go }]
}

test "an excluded file isn't listed as skipped along with the rest of its rotation" {
  found = survey_of([("README", "hello\n"), ("README.1", "hello\n")], ["*.1"])
  expect found.skipped.map(note => note.file) == ["logs/README"]
}

test "an excluded name still makes numbered files a rotation" {
  expect outlines(
    [("web.log", ""), ("web.1.log", ticks(120, 300, 60)), ("web.2.log", ticks(0, 120, 60))],
    ["web.log"],
  ) == ["web.2.log 0-2, web.1.log 0-3, unknown 5-10"]
}

test "excluding their rotations doesn't join two services that share lines" {
  files: List<(Str, Text)> = [
    ("kern.log", ticks(0, 120, 60)),
    ("kern.log.1", ""),
    ("syslog", ticks(0, 600, 60)),
    ("syslog.1", ""),
  ]

  expect outlines(files, ["*.1"]) == ["kern.log 0-2, unknown 2-10", "syslog 0-10"]
}

test "lines that an excluded file has too are listed from the other" {
  expect outlines([("app.log", ticks(180, 600, 60)), ("app.log.1", ticks(0, 300, 60))], ["*.1"])
    == ["unknown 0-3, app.log 0-7"]
}

test "a link under another name still fills the gap in an excluded file's service" {
  Fs.write_file("logs/app.log.1", ticks(0, 240, 60))
  file_details.make_hard_link("logs/app.log.1", "logs/kept")
  expect outlines([("app.log", ticks(300, 600, 60))], ["*.1"])
    == ["kept 0-4, lost 4-5, app.log 0-5"]
}

test "an excluded file is never opened" {
  found = survey_of([("app.log", ticks(0, 600)), ("app.log.1", ticks(0, 300))], ["app*"])
  expect found.excluded == ["logs/app.log", "logs/app.log.1"]
  expect Disk.open never called
}
