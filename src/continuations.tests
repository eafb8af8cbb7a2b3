import io
import system { FakeDisk }
import ./helpers { at, ticks }
import ./search { Query }
import ./survey_helpers {
  LineNumber, Minute, listed_text, outline, outlines, survey_of, survey_paths,
}

with Fs, Disk, FileInfo, FileControl = FakeDisk.new()

// This asks for the incident's lines, and doesn't know the rule that finds them.
test "wherever rotations cut a stream, each entry in the window is listed once with all its trace" (
  cuts: [LineNumber; 3],
  last_minute: Minute,
  is_live_log_copied: Bool,
) {
  // Each entry has a stamp and two more lines, and each file gets a stamp or nothing.
  stream = List.filled_by(63, n => {
    if n % 3 == 0 { ticks(60 * (n / 3 - 5), 60 * (n / 3 - 5) + 1) } else { "\tat frame {n}\n" }
  })

  entries_cut = Set.of(cuts.filter(cut => cut < 20)).keys().sorted()
  edges = [0] + entries_cut.map(entry => 3 * entry + 1 + entry % 3) + [stream.size]
  io.make_folders("logs")
  for index in 1..edges.size {
    text = stream[edges[index - 1]..edges[index]].join("")
    io.save("logs/app.log.{edges.size - index}", text)
    if is_live_log_copied and index == edges.size - 1 { io.save("logs/app.log.bak", text) }
  }

  window = Window { from: at("13:57:00"), to: at("14:01:00") + 1m * last_minute }
  read_out = listed_text(survey_paths(["logs"], Query { window }).services[0])
  expect read_out.ends_with(stream[6..3 * (last_minute + 6)].join(""))
}

// A line of 26 bytes with no stamp.
fn frame(letter: Str) -> Text { "\t{letter.repeat(24)}\n" }

test "only the file whose first stamp comes next is continued, and only after an entry" {
  later: List<(Str, Text)> = [
    ("a.log.1", frame("a") + ticks(900, 901)),
    ("a.log.2", frame("b") + ticks(600, 601)),
  ]
  expect outlines(later + [("a.log", ticks(-1, 0))]) == ["lost 0-10"]
  expect outlines([("a.log", ticks(0, 600, 60))]) == ["a.log 0-10, a.log.2 0-1"]
  expect outlines([("a.log.2", ticks(600, 601))]) == ["a.log 0-10"]
}

test "a continuation is listed once, even if its copies differ below it" {
  rest = frame("b") + ticks(600, 602)
  found = survey_of([
    ("a.log", frame("a") + rest),
    ("a.log.1", ticks(0, 600, 60)),
    ("a.log.bak", each(rest, frame("a") + rest, frame("a") + rest.replace("tick", "tock"))),
  ])

  expect found.services.map(outline) == ["a.log.1 0-10, a.log 0-2"]
  expect found.services[0].notes is [note] and note.remark is :repeats(_)
}

test "a file that's out of order stays whole, and is continued by the stamp at its top" {
  expect outlines([
    ("a.log", frame("a") + ticks(900, 901) + ticks(600, 601)),
    ("a.log.1", ticks(0, 600, 60)),
  ]) == ["a.log.1 0-10, a.log 0-3"]

  expect outlines([("a.log.2", frame("b") + ticks(700, 701))])
    == ["a.log.1 0-10, a.log 0-3, a.log.2 0-1"]
}
