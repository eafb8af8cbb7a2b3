import system { FakeDisk }
import ./folders
import ./helpers { at, moment, ticks }
import ./search { Range }
import ./survey_helpers { Minute, outline, outlines, survey_of }
import ./window { Window }

with Fs, Disk, FileInfo, FileControl = FakeDisk.new()

fn examine_path(path: Path) -> Contents {
  query = Query { window: Window { from: at("14:00:00"), to: at("14:01:00") } }
  examine(folders.list([path], []).entries.values()[0], Zone.new_utc(), query).contents
}

// The name is a compressed file's, and makes no difference.
fn examine_bytes(contents: [u8]) -> Contents {
  io.save("app.log.gz", contents)
  examine_path("app.log.gz")
}

test "a file's kind comes from its contents" {
  expect examine_bytes(ticks(0, 3)) is :log(_)
  expect examine_bytes(ticks(0, 3) + "\0\0" + ticks(9, 10)) is :log(_)
  expect examine_bytes("\tat ma\0\0" + ticks(9, 10)) is :log(_)
  expect examine_bytes(each("", "\0\0")) == :empty
  expect examine_bytes([0x1f, 0x8b, 8, 0]) == :unsearched(:compressed)
  expect examine_bytes("LPKSHHRH\0\0\n") == :unsearched(:binary)
  expect examine_bytes("no times here\n") == :unsearched(:no_timestamps)
}

test "a range begins after the hole that truncation left" {
  :log(findings) = examine_bytes("\0".repeat(5000) + ticks(0, 2)) else panic("not a log")
  expect findings.range == Range { start: 5000, end: 5052 }
}

test "a stamp with no year is dated by the file's last change, and not by today" {
  io.save("syslog", "Jan  7 14:00:05 host tick\n")
  changed = system.FileTime.of(moment("2025-06-01T00:00:00Z"))
  file_details.set_metadata(io.open_to_write("syslog"), modified: changed)
  :log(findings) = examine_path("syslog") else panic("not a log")
  expect findings.period.first == moment("2025-01-07T14:00:05Z")
}

test "a pipe isn't opened, and a failure is kept" {
  file_details.make_pipe("pipe", 0o600)
  expect examine_path("pipe") == :unsearched(:special)

  io.save("secret", ticks(0, 3))
  file_details.chmod("secret", 0)
  expect examine_path("secret") == :unsearched(:failed(:denied))
}

table Run | bytes: Size {
  byte    | 1
  short   | 100
  most    | 4080
  block   | 4096
  long    | 300_000
}

// The crash may have cut the text anywhere, even inside a character.
test "wherever a crash's zeros fall in a log, and however many they are, it's all listed" (
  trace_lines: u8,
  cut: u8,
  zeros: Run,
  is_trace_after: Bool,
) {
  trace = "\tat caf\u{e9}.main(\u{1b}[1mA\u{1b}[0m)\r\n".repeat(1 + Int(trace_lines))
  above = trace.bytes.first_items(max(trace.size - Int(cut), 1))
  below = (if is_trace_after { "starting\n" } else { "" }) + ticks(0, 2)
  contents = concat([above, "\0".repeat(zeros.bytes), below])
  :log(findings) = examine_bytes(contents) else panic("not a log")
  expect findings.range == Range { start: 0, end: contents.size }
}

test "a binary file isn't searched for text past its zeros" {
  opening = each("\u{10} 0gpts/0", "LPKSHHRH\0\0\u{1}")
  expect examine_bytes(opening + "\0".repeat(300_000) + ticks(0, 2)) == :unsearched(:binary)
  expect Disk.read_at_yielding.calls.size <= 5
}

test "a log that a crash tore above its first timestamp is searched" {
  torn = "\tat ma" + "\0".repeat(26 * 400 - 6)
  expect outlines([("app.log", torn + ticks(0, 600, 60))]) == ["app.log 0-410"]
}

test "a file with no whole stamped line is a log exactly if its only line is in the window" (
  minute: Minute,
) {
  (above, is_only_line) = each(("", true), ("\0\0", true), ("# header\n", false), ("torn\0", false))
  line = ticks(60 * minute, 60 * minute + 1).trim() + each("", "\0\0", "x".repeat(70_000))
  found = survey_of([("app.log", above + line)])
  if is_only_line and 0 <= minute < 10 {
    bytes = Range { start: above.size, end: above.size + line.size }
    expect found.services.map(outline) == ["lost 0-10"] and found.skipped.is_empty()
    expect found.services[0].notes.map(note => note.remark) == [:unfinished_line(bytes)]
  } else {
    expect found.services.is_empty()
    expect found.skipped.map(note => note.remark) == [:not_searched(:no_timestamps)]
  }
}
