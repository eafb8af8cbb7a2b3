import system { FakeDisk }

with Fs, Disk, FileInfo, FileControl = FakeDisk.new()

fn file_of(contents: [u8]) -> io.File {
  io.save("log", contents)
  io.open("log")
}

fn zero_bytes(count: Size) -> List<u8> { List.filled(count, u8(0)) }

table Length    | bytes: Size {
  empty         | 0
  short         | 30
  one_read      | 4095
  one_head      | 65_536
  several_reads | 600_000
}

test "lines of any length are found, and an unfinished one isn't" (
  a: Length,
  b: Length,
  c: Length,
) {
  texts = ["a".repeat(a.bytes), "b".repeat(b.bytes), "c".repeat(c.bytes)]
  file = file_of(texts.join("\n"))
  var lines = Lines.new(file, file.size()), start = 0
  for text in texts[..2] {
    end = start + text.size + 1
    expect lines.end_of_line(start) == end
    expect lines.head(start, end - 1) == text.bytes.first_items(max_head_bytes)
    start = end
  }

  expect lines.end_of_line(start) is none
}

test "zeros end a line if text follows them, and are no part of a head" {
  (torn, count) = (each("", "wri"), each(1, 3, 100_000, 600_000))
  file = file_of(concat(["a\n", torn, zero_bytes(count), "back", zero_bytes(count)]))
  var lines = Lines.new(file, file.size())
  restart = 2 + torn.size + count
  expect lines.end_of_line(2) == restart
  expect lines.head(2, restart - 1) == torn.bytes
  expect lines.end_of_line(restart) is none
  expect lines.head(restart, file.size()) == "back".bytes
}

test "a read fails if the file has shrunk" {
  file = file_of("a\n")
  var lines = Lines.new(file, 4)
  expect lines.end_of_line(0) fails io.Error { reason: :changed, .. }
}

test "the text begins after a hole" {
  hole = each(0, 1, max_read_bytes, 3_000_001)
  text = each("", "a\nb\n")
  file = file_of(concat([zero_bytes(hole), text]))
  var lines = Lines.new(file, file.size())
  expect lines.end_of_hole(4096) == hole
  expect Disk.read_at_yielding.calls.size < 40
}

test "text between two holes isn't jumped over" {
  file = file_of(concat([zero_bytes(300_000), "a\n".repeat(9000), zero_bytes(3_000_000), "b\n"]))
  var lines = Lines.new(file, file.size())
  expect lines.end_of_hole(6 * 4096) == 300_000
}

test "a single line between two holes isn't jumped over" {
  file = file_of(concat([zero_bytes(300_000), "a\n", zero_bytes(3_000_000), "b\n"]))
  var lines = Lines.new(file, file.size())
  expect lines.end_of_hole(2 * 4096) == 300_000
}

test "text between two holes isn't jumped over when a third hole makes up for its blocks" {
  pieces = [
    zero_bytes(300_000),
    copy "a\n".bytes,
    zero_bytes(300_000),
    copy "b\n".repeat(200_000).bytes,
    zero_bytes(300_000),
    copy "c\n".bytes,
  ]
  file = file_of(pieces.join([]))
  var lines = Lines.new(file, file.size())
  expect lines.end_of_hole(101 * 4096) == 300_000
}

test "the last words between a hole and a crash's zeros aren't jumped over" {
  file = file_of(concat([zero_bytes(1 << 20), "last words\n", zero_bytes(500)]))
  var lines = Lines.new(file, file.size())
  expect lines.end_of_hole(4096) == 1 << 20
}

table Run | bytes: Size {
  byte    | 1
  line    | 70
  most    | 4000
  block   | 4096
}

test "after a hole, the text begins at its first byte, whatever zeros are written below that" (
  offset: u16,
  runs: [(Run, Run); 3],
  ends_in_text: Bool,
) {
  hole = max_read_bytes + Int(offset)
  var contents = zero_bytes(hole)
  for (text, zeros_after) in runs {
    contents.extend("a".repeat(text.bytes))
    contents.extend(zero_bytes(zeros_after.bytes))
  }

  if ends_in_text { contents.push('\n') }
  stored = contents.size.round_up(block_bytes) - hole / block_bytes * block_bytes
  file = file_of(contents)
  var lines = Lines.new(file, file.size())
  expect lines.end_of_hole(stored) == hole
}

table Piece | blocks: Size {
  small     | 1
  large     | 100
}

test "however many holes a file has, its text begins after the first" (pieces: [(Piece, Bool); 4]) {
  var contents = List<u8>()
  for (piece, is_far) in pieces {
    contents.extend(zero_bytes(block_bytes * (if is_far { 500 } else { 70 })))
    contents.extend("a".repeat(block_bytes * piece.blocks))
  }

  file = file_of(contents)
  var lines = Lines.new(file, file.size())
  expect lines.end_of_hole(block_bytes * pieces.sum(pair => pair.0.blocks)) == contents.find('a')
}

// The space that a disk would give to these bytes, if it stored no block of zeros.
fn space_for(contents: [u8]) -> Int {
  block_bytes * contents.chunks(block_bytes).filter(block => block.skip(0, zeros) < block.size).size
}

table Hole | bytes: Size {
  absent   | 0
  short    | 3000
  block    | 4096
  blocks   | 10_000
  long     | 700_000
}

test "whatever holes follow a file's first text, or end the file, that text is found" (
  offset: u16,
  runs: [(Run, Hole); 3],
) {
  hole = max_read_bytes + Int(offset)
  var contents = zero_bytes(hole)
  for (text, zeros_after) in runs {
    contents.extend("a".repeat(text.bytes))
    contents.extend(zero_bytes(zeros_after.bytes))
    file = file_of(contents)
    var lines = Lines.new(file, file.size())
    expect lines.end_of_hole(space_for(contents)) == hole
  }
}

test "a file's first text is found though a later hole is just as large as it" {
  text = copy "b".repeat(100 * block_bytes).bytes
  contents = concat([
    zero_bytes(100 * block_bytes - 2),
    "a\n",
    zero_bytes(block_bytes),
    text,
    zero_bytes(block_bytes),
    each("", "c\n"),
  ])

  file = file_of(contents)
  var lines = Lines.new(file, file.size())
  expect lines.end_of_hole(space_for(contents)) == contents.find('a')
}
