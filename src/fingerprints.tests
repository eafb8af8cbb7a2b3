import system { FakeDisk }
import ./helpers { ticks }

with Fs, Disk, FileInfo, FileControl = FakeDisk.new()

fn holds_after(before: Str, after: Str) -> Bool {
  io.save("log", before)
  fingerprint = of(io.open("log"))
  io.save("log", after)
  fingerprint.holds(io.open("log"))
}

test "a fingerprint still holds of a file that has only grown" {
  expect holds_after(each("", "2027-01-07T14", ticks(0, 50), ticks(0, 99)), ticks(0, 99))
}

test "a file that was emptied is noticed, even once it has grown back" {
  expect not holds_after(ticks(0, 99), each("", ticks(0, 98), ticks(100, 300)))

  header = "#".repeat(1000) + "\n"
  expect not holds_after(header + ticks(0, 99), header + ticks(100, 300))
  expect not holds_after("\0".repeat(1000) + ticks(0, 1), "\0".repeat(1026) + ticks(1, 2))
}

test "a file that was emptied is noticed, though it ends in the same repeated line as before" {
  repeated = "\tat main\n".repeat(100)
  expect not holds_after(ticks(0, 9) + repeated, ticks(10, 19) + repeated)
}
