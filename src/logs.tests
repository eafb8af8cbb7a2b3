import system { FakeDisk }
import ./helpers { at, moment, ticks }
import ./search { Range }
import ./window { Window }

with Fs, Disk, FileInfo, FileControl = FakeDisk.new()

fn examine_path(path: Path) -> Contents {
  query = Query { window: Window { from: at("14:00:00"), to: at("14:01:00") } }
  examine(folders.list([path]).entries.values()[0], Zone.new_utc(), query).contents
}

// The name is a compressed file's, and makes no difference.
fn examine_bytes(contents: [u8]) -> Contents {
  io.save("app.log.gz", contents)
  examine_path("app.log.gz")
}

test "a file's kind comes from its contents" {
  expect examine_bytes(ticks(0, 3)) is :log(_)
  expect examine_bytes(ticks(0, 3) + "\0\0" + ticks(9, 10)) is :log(_)
  expect examine_bytes("\tat ma\0\0" + ticks(9, 10)) is :log(_)
  expect examine_bytes(each("", "\0\0")) == :empty
  expect examine_bytes([0x1f, 0x8b, 8, 0]) == :unsearched(:compressed)
  expect examine_bytes("LPKSHHRH\0\0\n") == :unsearched(:binary)
  expect examine_bytes("no times here\n") == :unsearched(:no_timestamps)
}

test "a range begins after the hole that truncation left" {
  :log(findings) = examine_bytes("\0".repeat(5000) + ticks(0, 2)) else panic("not a log")
  expect findings.range == Range { start: 5000, end: 5052 }
}

test "a stamp with no year is dated by the file's last change, and not by today" {
  io.save("syslog", "Jan  7 14:00:05 host tick\n")
  changed = system.FileTime.of(moment("2025-06-01T00:00:00Z"))
  file_details.set_metadata(io.open_to_write("syslog"), modified: changed)
  :log(findings) = examine_path("syslog") else panic("not a log")
  expect findings.period.first == moment("2025-01-07T14:00:05Z")
}

test "a pipe isn't opened, and a failure is kept" {
  file_details.make_pipe("pipe", 0o600)
  expect examine_path("pipe") == :unsearched(:special)

  io.save("secret", ticks(0, 3))
  file_details.chmod("secret", 0)
  expect examine_path("secret") == :unsearched(:failed(:denied))
}
