import system { FakeDisk }
import ./helpers { file_of, zero_bytes }
import ./lines { zeros }

with Fs, Disk, FileInfo, FileControl = FakeDisk.new()

test "the text begins after a hole" {
  hole = each(0, 1, always_read_bytes, 3_000_001)
  text = each("", "a\nb\n")
  file = file_of(concat([zero_bytes(hole), text]))
  var lines = Lines.new(file, file.size())
  expect end_of_hole(edit lines, 4096) == hole
  expect Disk.read_at_yielding.calls.size < 40
}

test "text between two holes isn't jumped over" {
  file = file_of(concat([zero_bytes(300_000), "a\n".repeat(9000), zero_bytes(3_000_000), "b\n"]))
  var lines = Lines.new(file, file.size())
  expect end_of_hole(edit lines, 6 * 4096) == 300_000
}

test "a single line between two holes isn't jumped over" {
  file = file_of(concat([zero_bytes(300_000), "a\n", zero_bytes(3_000_000), "b\n"]))
  var lines = Lines.new(file, file.size())
  expect end_of_hole(edit lines, 2 * 4096) == 300_000
}

test "text between two holes isn't jumped over when a third hole makes up for its blocks" {
  pieces = [
    zero_bytes(300_000),
    copy "a\n".bytes,
    zero_bytes(300_000),
    copy "b\n".repeat(200_000).bytes,
    zero_bytes(300_000),
    copy "c\n".bytes,
  ]
  file = file_of(pieces.join([]))
  var lines = Lines.new(file, file.size())
  expect end_of_hole(edit lines, 101 * 4096) == 300_000
}

test "the last words between a hole and a crash's zeros aren't jumped over" {
  file = file_of(concat([zero_bytes(1 << 20), "last words\n", zero_bytes(500)]))
  var lines = Lines.new(file, file.size())
  expect end_of_hole(edit lines, 4096) == 1 << 20
}

table Run | bytes: Size {
  byte    | 1
  line    | 70
  most    | 4000
  block   | 4096
}

test "after a hole, the text begins at its first byte, whatever zeros are written below that" (
  offset: u16,
  runs: [(Run, Run); 3],
  ends_in_text: Bool,
) {
  hole = always_read_bytes + Int(offset)
  var contents = zero_bytes(hole)
  for (text, zeros_after) in runs {
    contents.extend("a".repeat(text.bytes))
    contents.extend(zero_bytes(zeros_after.bytes))
  }

  if ends_in_text { contents.push('\n') }
  stored = contents.size.round_up(block_bytes) - hole / block_bytes * block_bytes
  file = file_of(contents)
  var lines = Lines.new(file, file.size())
  expect end_of_hole(edit lines, stored) == hole
}

table Piece | blocks: Size {
  small     | 1
  large     | 100
}

test "however many holes a file has, its text begins after the first" (pieces: [(Piece, Bool); 4]) {
  var contents = List<u8>()
  for (piece, is_far) in pieces {
    contents.extend(zero_bytes(block_bytes * (if is_far { 500 } else { 70 })))
    contents.extend("a".repeat(block_bytes * piece.blocks))
  }

  file = file_of(contents)
  var lines = Lines.new(file, file.size())
  expect end_of_hole(edit lines, block_bytes * pieces.sum(pair => pair.0.blocks))
    == contents.find('a')
}

// The space that a disk would give to these bytes, if it stored no block of zeros.
fn space_for(contents: [u8]) -> Int {
  block_bytes * contents.chunks(block_bytes).filter(block => block.skip(0, zeros) < block.size).size
}

table Hole | bytes: Size {
  absent   | 0
  short    | 3000
  block    | 4096
  blocks   | 10_000
  long     | 700_000
}

test "whatever holes follow a file's first text, or end the file, that text is found" (
  offset: u16,
  runs: [(Run, Hole); 3],
) {
  hole = always_read_bytes + Int(offset)
  var contents = zero_bytes(hole)
  for (text, zeros_after) in runs {
    contents.extend("a".repeat(text.bytes))
    contents.extend(zero_bytes(zeros_after.bytes))
    file = file_of(contents)
    var lines = Lines.new(file, file.size())
    expect end_of_hole(edit lines, space_for(contents)) == hole
  }
}

test "a file's first text is found though a later hole is just as large as it" {
  text = copy "b".repeat(100 * block_bytes).bytes
  contents = concat([
    zero_bytes(100 * block_bytes - 2),
    "a\n",
    zero_bytes(block_bytes),
    text,
    zero_bytes(block_bytes),
    each("", "c\n"),
  ])

  file = file_of(contents)
  var lines = Lines.new(file, file.size())
  expect end_of_hole(edit lines, space_for(contents)) == contents.find('a')
}
