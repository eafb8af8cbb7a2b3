// Helpers for the tests that survey a fake disk, and look at the report before it's printed.
import io
import system { FakeDisk, Setting }
import zone { Zone }
import ./exclusions { Pattern }
import ./helpers { at }
import ./report { Coverage, Report }
import ./request { Request }
import ./roots { Roots }
import ./search { Query }
import ./survey
import ./window { Window }

with Fs, Disk, FileInfo, FileControl = FakeDisk.new()

// A minute past 14:00 that's in the ten minutes, or near them.
pub type Minute = Int where -3 <= it <= 12

pub type LineNumber = Int where 0 <= it <= 20

pub fn ten_minute_query() -> Query {
  Query { window: Window { from: at("14:00:00"), to: at("14:10:00") } }
}

// A request to survey these paths in UTC, on the evening of the outage.
pub fn request_for(paths: [Setting], query: Query = ten_minute_query()) -> Request {
  Request {
    roots: Roots(paths),
    patterns: [],
    local: Zone.new_utc(),
    query,
    now: at("18:00:00"),
    destination: none,
  }
}

pub fn survey_paths(paths: [Setting], query: Query = ten_minute_query()) -> Report {
  survey.run(request_for(paths, query))
}

// Surveys these files of the folder "logs", for the ten minutes from 14:00.
pub fn survey_of(files: [(Str, Text)], patterns: [Pattern] = []) -> Report {
  io.make_folders("logs")
  for (name, text) in files { Fs.write_file("logs/{name}", text) }
  survey.run(Request { ..request_for(["logs"]), patterns })
}

// Gives each range as its lines' numbers, and each gap as its minutes past 14:00.
pub fn outline(coverage: Coverage) -> Text {
  start = at("14:00:00")
  coverage.reading_list
    .map(item => match item {
      :read(each) =>
        "{each.file.trim_prefix("logs/")} {each.bytes.start / 26}-{each.bytes.end / 26}"
      :gap(gap) => "{gap.kind.name} {(gap.window.from - start) / 1m}-{(gap.window.to - start) / 1m}"
    })
    .join(", ")
}

pub fn outlines(files: [(Str, Text)], patterns: [Pattern] = []) -> List<Text> {
  survey_of(files, patterns).services.map(outline)
}

// The bytes of a service's ranges, in the list's order. Its files are directly in "logs".
pub fn listed_text(coverage: Coverage) -> Text {
  var text = ""
  for each in coverage.reads() {
    contents = io.read_text("logs/{each.file.trim_prefix("logs/")}")
    text.add(contents[each.bytes.start..each.bytes.end])
  }

  text
}

// What may keep a survey from a file or a folder.
pub type Barrier = denied | linked
