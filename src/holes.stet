// Finds where a log's text begins. If a log is emptied under a writer that didn't open it to
// append, the writer keeps its offset, and leaves a hole as large as all that it ever wrote.
// There's no call to ask where a hole ends, so a large one's end is guessed by halving, and then
// checked.
import ./lines { Lines, after_zeros, has_read }

// README.md promises that no text is missed after this many zeros or fewer.
const always_read_bytes = 256 * 1024

// Reading this much of a hole takes about a second.
const quick_hole_bytes = 1 << 30

// Most file systems give out space in blocks of this size.
const block_bytes = 4096

// The text begins with the file, or after zeros. Only a hole's first 256 KiB are sure to be read.
pub spec fn may_begin_text(contents: [u8], at: Int) -> Bool {
  (at == 0 or contents.get(at - 1) == 0)
    and every zero in 0..min(at, 256 * 1024) { contents.get(zero) == 0 }
}

// `stored_bytes` is the space that the file takes on its disk. Returns none for a table such as
// lastlog, which has a few records far apart, and would take minutes to read through.
pub fn end_of_hole(edit source: Lines, stored_bytes: Int) -> Size? {
  claim if succeeds and result is some(start) { start <= source.size }
  claim every contents: List<u8> {
    if succeeds and has_read(old source, contents) {
      source.is_of(contents) and if result is some(start) { may_begin_text(contents, start) }
    }
  }

  // Zeros at the end of a file hide no text in its first GiB, unless other text is found past
  // that, or the disk says that it stores nothing.
  claim every contents: List<u8> {
    if succeeds and has_read(old source, contents) and contents.get(source.size - 1) == 0 {
      match result {
        some(start) => start == after_zeros(contents, 0, source.size)
          or (start > 1 << 30 and (start < source.size or stored_bytes <= 0))
        none => after_zeros(contents, 0, source.size) > 1 << 30
      }
    }
  }

  known_zeros = source.skip_zeros(0, min(source.size, always_read_bytes))
  if known_zeros < always_read_bytes { return known_zeros }

  edge = halve(edit source, known_zeros)

  // A log usually ends in text, and a table ends in the zeros that pad its last record.
  may_be_table = source.bytes_from(source.size - 1, 1)[0] == 0
  if start_in_block(edit source, edge) is some(guess) {
    is_believed = if guess > quick_hole_bytes {
      leaves_no_blocks_out(guess, source.size, stored_bytes)
    } else {
      not may_be_table and is_confirmed(edit source, guess, stored_bytes)
    }

    if is_believed { return guess }
  }

  read_through(edit source, may_be_table)
}

// Returns an offset where a zero gives way to text, or else the file's size. It may jump over text.
fn halve(edit source: Lines, known_zeros: Size) -> Size {
  var low = known_zeros, high = source.size
  while low < high {
    middle = low + (high - low) / 2
    if source.bytes_from(middle, 1)[0] == 0 { low = middle + 1 } else { high = middle }
  }

  low
}

// Returns where the text begins in the block that has `edge`. The disk's count of blocks can't show
// text that halving missed in that one, so it's read.
fn start_in_block(edit source: Lines, edge: Size) -> Size? {
  block_start = edge.round_down(block_bytes)

  // If the byte just before the block isn't a zero, the text began in an earlier one.
  start = source.skip_zeros(block_start - 1, edge)
  if start < block_start { none } else { start }
}

// The space that a file takes if all before `start` is a hole, and nothing after it is.
fn space_from(start: Size, size: Size) -> Int {
  if start < size { size.round_up(block_bytes) - start.round_down(block_bytes) } else { 0 }
}

// Text before the guess would take more space, unless a later hole or compression makes up for it.
// That risk is only taken if the hole is too slow to read.
fn leaves_no_blocks_out(guess: Size, size: Size, stored_bytes: Int) -> Bool {
  stored_bytes <= space_from(guess, size)
}

// An exact count of blocks rules out compression, and text with no zeros rules out a later hole. If
// the text is the longer, it's quicker to read the hole instead.
fn is_confirmed(edit source: Lines, guess: Size, stored_bytes: Int) -> Bool {
  is_text_shorter = source.size - guess < guess
  stored_bytes == space_from(guess, source.size)
    and is_text_shorter
    and not has_zero_from(edit source, guess)
}

fn has_zero_from(edit source: Lines, start: Size) -> Bool {
  claim every contents: List<u8> {
    if succeeds and has_read(old source, contents) { source.is_of(contents) }
  }

  var at = start
  while at < source.size {
    chunk = source.bytes_from(at, 1)
    if chunk.has(0) { return true }
    at += chunk.size
  }

  false
}

// Reads the zeros from the file's start. It gives up on what may be a table, once that gets slow.
fn read_through(edit source: Lines, may_be_table: Bool) -> Size? {
  limit = if may_be_table { min(source.size, quick_hole_bytes + 1) } else { source.size }
  first = source.skip_zeros(0, limit)
  if first == limit and limit < source.size { none } else { first }
}

// Returns where the zeros at `start` end. It gives up on a run that would be slow to read, since
// that may be the hole in a table such as lastlog.
pub fn end_of_crash(edit source: Lines, start: Size) -> Size {
  source.skip_zeros(start, min(source.size, start + quick_hole_bytes))
}
