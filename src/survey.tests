import io
import system { FakeDisk }
import ./helpers { at, ticks }
import ./window { Window }

with Fs, Disk, FileInfo, FileControl = FakeDisk.new()

// Surveys these files of the folder "logs", for the ten minutes from 14:00.
fn survey_of(files: [(Str, Text)]) -> Report {
  io.make_folders("logs")
  for (name, text) in files { io.save("logs/{name}", text) }
  query = Query { window: Window { from: at("14:00:00"), to: at("14:10:00") } }
  run(["logs"], Zone.new_utc(), query, at("18:00:00"))
}

// Gives each range as its lines' numbers, and each gap as its minutes past 14:00.
fn outline(coverage: report.Coverage) -> Text {
  start = at("14:00:00")
  coverage.reading_list
    .map(item => match item {
      :read(each) =>
        "{each.file.trim_prefix("logs/")} {each.bytes.start / 26}-{each.bytes.end / 26}"
      :gap(gap) => "{gap.kind.name} {(gap.window.from - start) / 1m}-{(gap.window.to - start) / 1m}"
    })
    .join(", ")
}

fn outlines(files: [(Str, Text)]) -> List<Text> { survey_of(files).services.map(outline) }

test "the order comes from the timestamps, whatever the names say" {
  expect outlines([
    ("app.log", ticks(-600, -60, 60)),
    ("app.log.1", ticks(-120, 120, 60)),
    ("app.log.2", ticks(300, 900, 60)),
    ("db.log", ticks(0, 120, 60) + ticks(240, 480, 60)),
  ]) == ["app.log.1 2-4, lost 2-5, app.log.2 0-5", "db.log 0-6, silence 2-4, lost 8-10"]
}

test "of two files that meet within a second, the older is first" {
  expect outlines([("app.log", ticks(0, 600, 60)), ("app.log.1", ticks(-1, 1))])
    == ["app.log.1 1-2, app.log 0-10"]
}

test "an emptied log is all gap" { expect outlines([("app.log", "")]) == ["lost 0-10"] }

test "a gap isn't called final beside a file that couldn't be searched" {
  expect outlines([("app.log", ticks(300, 600, 60)), ("app.log.1.bz2", "BZh9")])
    == ["unknown 0-5, app.log 0-5"]
}

test "a file that's out of order is listed whole, and hides no gap" {
  expect outlines([
    ("app.log", ticks(540, 900, 60) + ticks(-60, 60, 60)),
    ("app.log.1", ticks(-500, -499) + ticks(-900, -899)),
  ]) == ["app.log 0-8, lost 1-9, app.log.1 0-2"]
}

test "what isn't a log belongs to no service" {
  found = survey_of([("README", "hello\n")])
  expect found.services.is_empty() and not found.is_incomplete()
  expect found.skipped
    == [report.Note { file: "logs/README", remark: :not_searched(:no_timestamps) }]
}
