import io
import system { FakeDisk }
import ./folders
import ./helpers { at, line_at, ticks }

with Fs, Disk, FileInfo, FileControl = FakeDisk.new()

fn whole_day() -> Query {
  Query { window: Window { from: at("00:00:00"), to: at("23:59:59") } }
}

fn log_of(path: Path, text: Str) -> Log {
  io.save(path, text)
  entry = folders.list([path], []).entries.values()[0]
  logs.examine(entry, Zone.new_utc(), whole_day())
}

fn shift_between(a: Str, b: Str) -> Int? {
  find_shift(log_of("a", a), log_of("b", b), Zone.new_utc(), whole_day())
}

test "a copy of the whole, the start, the middle or the end is found" {
  whole = ticks(0, 1000)
  expect shift_between(whole, whole) == 0
  expect shift_between(ticks(0, 1) + "2027-", whole) == 0
  expect shift_between(ticks(400, 402), whole) == 26 * 400
  expect shift_between(whole, ticks(998, 2000)) == -26 * 998
  expect shift_between("ick\n" + ticks(7, 9), whole) == 26 * 7 - 4
}

test "a copy of a log that's out of order is found" {
  expect shift_between(ticks(5, 9) + ticks(0, 3), ticks(5, 9)) == 0
}

test "a copy that begins in the middle of the other file is found, though one is out of order" {
  disordered = ticks(50, 60) + ticks(0, 10) + ticks(60, 70)
  expect shift_between(ticks(65, 80), disordered) == 26 * 25
  expect shift_between(ticks(2, 5), disordered) == 26 * 12
  expect shift_between(ticks(58, 60) + ticks(0, 2), disordered) == 26 * 8
  expect shift_between(disordered, ticks(20, 55)) == 26 * 30
}

test "two logs that are out of order and meet at a rotation aren't read again" {
  a = log_of("a", ticks(1, 2) + ticks(0, 9000))
  b = log_of("b", ticks(9000, 9001) + ticks(8999, 12_000))
  reads = Disk.read_at_yielding.calls.size
  expect find_shift(a, b, Zone.new_utc(), whole_day()) is none
  expect Disk.read_at_yielding.calls.size - reads <= 5
}

test "logs of the same times aren't copies unless their bytes agree" {
  expect shift_between(ticks(0, 9), ticks(9, 20)) is none
  expect shift_between(ticks(0, 9), ticks(3, 20).replace("tick", "tock")) is none
  expect shift_between(ticks(0, 1000), ticks(0, 999) + ticks(1000, 1001)) is none
}

test "one line that's written on both sides of a rotation isn't a copy" {
  same = line_at(9).repeat(each(1, 3))
  expect shift_between(ticks(0, 9) + same, same + ticks(10, 20)) is none
}

test "every byte of a range is compared" {
  original = log_of("a", ticks(0, 1000))
  edited = log_of("b", ticks(0, 1000).replace("14:08:00Z tick", "14:08:00Z tock"))
  expect repeats(original, Range { start: 0, end: 26 * 480 }, edited, 0)
  expect not repeats(original, Range { start: 0, end: 26 * 1000 }, edited, 0)
}
