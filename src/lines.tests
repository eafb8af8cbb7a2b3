import system { FakeDisk }
import ./helpers { file_of, zero_bytes }

with Fs, Disk, FileInfo, FileControl = FakeDisk.new()

table Length    | bytes: Size {
  empty         | 0
  short         | 30
  one_read      | 4095
  one_head      | 65_536
  several_reads | 600_000
}

test "lines of any length are found, and an unfinished one isn't" (
  a: Length,
  b: Length,
  c: Length,
) {
  texts = ["a".repeat(a.bytes), "b".repeat(b.bytes), "c".repeat(c.bytes)]
  file = file_of(texts.join("\n"))
  var lines = Lines.new(file, file.size()), start = 0
  for text in texts[..2] {
    end = start + text.size + 1
    expect lines.end_of_line(start) == end
    expect lines.head(start, end - 1) == text.bytes.first_items(max_head_bytes)
    start = end
  }

  expect lines.end_of_line(start) is none
}

test "zeros end a line if text follows them, and are no part of a head" {
  (torn, count) = (each("", "wri"), each(1, 3, 100_000, 600_000))
  file = file_of(concat(["a\n", torn, zero_bytes(count), "back", zero_bytes(count)]))
  var lines = Lines.new(file, file.size())
  restart = 2 + torn.size + count
  expect lines.end_of_line(2) == restart
  expect lines.head(2, restart - 1) == torn.bytes
  expect lines.end_of_line(restart) is none
  expect lines.head(restart, file.size()) == "back".bytes
}

test "a read fails if the file has shrunk" {
  file = file_of("a\n")
  var lines = Lines.new(file, 4)
  expect lines.end_of_line(0) fails io.Error { reason: :changed, .. }
}
