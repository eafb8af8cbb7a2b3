import io
import system { FakeDisk }
import ./helpers { at, ticks }
import ./report
import ./survey_helpers { LineNumber, listed_text, outline, outlines, survey_of }

with Fs, Disk, FileInfo, FileControl = FakeDisk.new()

test "an overlap is read once" {
  found = survey_of([("app.log", ticks(180, 600, 60)), ("app.log.1", ticks(0, 300, 60))])
  expect outline(found.services[0]) == "app.log.1 0-5, app.log 2-7"
  expect found.services[0].reading_list[1] is :read(rest) and rest.period?.first == at("14:05:00")
  repeat = Repeat { bytes: Range { start: 0, end: 52 }, of: "logs/app.log.1" }
  expect found.services[0].notes == [report.Note { file: "logs/app.log", remark: :repeats(repeat) }]
}

test "a stack trace that the other file lacks is still listed, at the time of its entry" {
  trace = "\t" + "x".repeat(24) + "\n"
  found = survey_of([("app.log", ticks(120, 240, 60) + trace), ("app.log.1", ticks(0, 240, 60))])
  expect outline(found.services[0]) == "app.log.1 0-4, app.log 2-3, lost 4-10"
  expect found.services[0].reading_list[1] is :read(rest) and rest.period?.first == at("14:03:00")
}

test "a copy that's under way is left out" {
  expect outlines([("app.log", ticks(0, 600, 60)), ("app.log.1", ticks(0, 300, 60) + "2027")])
    == ["app.log 0-10"]
}

test "a copy that was edited is still listed" {
  original = ticks(0, 600)
  edited = original.replace("14:05:00Z tick", "14:05:00Z tock")
  expect outlines([("app.log", original), ("app.log.bak", edited)])
    == ["app.log 0-600, app.log.bak 0-600"]
}

test "a file that's out of order isn't cut to remove an overlap" {
  expect outlines([("app.log", ticks(0, 600, 60) + ticks(0, 1)), ("app.log.1", ticks(0, 300, 60))])
    == ["app.log 0-11"]
}

// The header is two lines long, so that the file that's out of order is the shorter.
test "a file that's out of order isn't cut, even if it's the shorter of two that overlap" {
  header = "#".repeat(51) + "\n"
  start = ticks(0, 180, 60)
  found = survey_of([("x.log", start + ticks(90, 91)), ("x.log.1", header + start)])
  expect outline(found.services[0]) == "x.log 0-4, x.log.1 0-2, lost 3-10"

  // Only the header is left of the other file, and it has the time of the first entry.
  expect found.services[0].reading_list[1] is :read(rest) and rest.period?.last == at("14:00:00")
}

test "files with headers of their own share their lines once, and keep their headers" {
  header = "#".repeat(25) + "\n"
  found = survey_of([
    ("app.log", header + ticks(180, 600, 60)),
    ("app.log.1", header + ticks(0, 300, 60)),
  ])

  expect outline(found.services[0]) == "app.log.1 0-4, app.log 0-8"
  expect found.services[0].reading_list[0] is :read(rest) and rest.period?.last == at("14:02:00")
  repeat = Repeat { bytes: Range { start: 104, end: 156 }, of: "logs/app.log" }
  expect found.services[0].notes
    == [report.Note { file: "logs/app.log.1", remark: :repeats(repeat) }]
}

// Each file holds a stretch of one stream of lines, which has two lines to each stamp.
test "however a stream is split and copied, each line in the window is read once" (
  stretches: [(LineNumber, LineNumber)],
) {
  stream =
    List.filled_by(41, n => ticks(n / 2 * 45 - 90, n / 2 * 45 - 89).replace("tick", n.zero_pad(4)))
  io.make_folders("logs")
  var surviving = Set<Text>()
  for index, (a, b) in stretches.first_items(6) {
    // The ends are even, so two stretches never share just one line, which wouldn't count as a
    // copy.
    (first, end) = (2 * min(a, b), 2 * max(a, b))
    io.save("logs/app.log.{index}", stream[first..end].join(""))
    for n in max(first, 4)..min(end, 32) { surviving.add(stream[n]) }
  }

  read_out = survey_of([]).services.map(listed_text).join("")
  expect read_out == surviving.keys().sorted().join("")
}
