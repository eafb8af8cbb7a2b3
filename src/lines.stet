// Reads a log's lines at any offset, in bounded memory.
import io

// Only this much of a line is searched for its stamp. The line itself may be of any length.
const max_head_bytes = 1 << 16

// A read after a jump is small, and reads grow while they follow one another.
const min_read_bytes = 1 << 12
const max_read_bytes = 1 << 18

const zeros = ascii_set_where(c => c == 0)

// The first `size` bytes of a file. What's appended later is ignored, and a read fails with
// `changed` if the file has become shorter.
pub type Lines {
  file: read io.File,
  pub readonly size: Size,
  buffer: List<u8> = [],
  buffer_at: Size = 0,
}

pub fn Lines.new(file: io.File, size: Size) -> Lines { Lines { file, size } }

// Returns `needed` bytes or more, from offset `at`.
pub fn Lines.bytes_from(edit self, at: Size, needed: Size) -> edit [u8] fails io.Error {
  require at + needed <= @size

  if at < @buffer_at or at + needed > @buffer_at + @buffer.size { @load(at, needed) }
  @buffer[at - @buffer_at..]
}

fn Lines.load(edit self, at: Size, needed: Size) {
  follows = @buffer_at <= at <= @buffer_at + @buffer.size
  usual = if follows { min(2 * @buffer.size, max_read_bytes) } else { 0 }
  size = min(max(needed, max(usual, min_read_bytes)), @size - at)
  @buffer.truncate(size)
  @buffer.grow_to(size, 0)
  @buffer_at = at
  if @file.read_at(at, edit @buffer) < size { fail @file.error(:changed) }
}

// Returns the offset just past the next line feed, or none if the writer hasn't finished the line.
pub fn Lines.end_of_line(edit self, start: Size) -> Size? {
  claim if succeeds and result is some(end) { start < end }

  var at = start
  while at < @size {
    // A refill begins with the line, so that `head` finds it still in the buffer.
    kept = if at - start < max_head_bytes { at - start } else { 0 }
    chunk = @bytes_from(at - kept, kept + 1)[kept..]
    if chunk.find('\n') is some(index) { return at + index + 1 }
    at += chunk.size
  }

  none
}

// Returns the part of a line that may hold its stamp. A crash can leave zeros before that.
pub fn Lines.head(edit self, start: Size, end: Size) -> edit [u8] fails io.Error {
  text_start = @skip_zeros(start, end)
  size = min(end - text_start, max_head_bytes)
  @bytes_from(text_start, size)[..size]
}

fn Lines.skip_zeros(edit self, start: Size, end: Size) -> Size {
  var at = start
  while at < end {
    chunk = @bytes_from(at, 1)
    if chunk[0] != 0 { return at }
    at += chunk.skip(0, zeros)
  }

  end
}

// Compares `size` bytes of two files, each from its own offset.
pub fn are_same(edit a: Lines, a_at: Size, edit b: Lines, b_at: Size, size: Size) -> Bool {
  var done = 0
  while done < size {
    left = a.bytes_from(a_at + done, 1)
    right = b.bytes_from(b_at + done, 1)
    count = min(min(left.size, right.size), size - done)
    if left[..count] != right[..count] { return false }
    done += count
  }

  true
}

// Returns where the text begins. If a log is emptied under a writer that didn't open it to append,
// the writer keeps its offset, and leaves a hole as large as all that it ever wrote.
// `stored_bytes` is the space that the file takes on its disk.
pub fn Lines.end_of_hole(edit self, stored_bytes: Int) -> Size {
  var low = @skip_zeros(0, min(@size, max_read_bytes)), high = @size
  if low < max_read_bytes { return low }
  while low < high {
    middle = low + (high - low) / 2
    if @bytes_from(middle, 1)[0] == 0 { low = middle + 1 } else { high = middle }
  }

  // If the disk stores more than what follows, the search may have jumped over some text.
  partial_blocks = 2 * min_read_bytes
  if stored_bytes <= @size - low + partial_blocks { low } else { @skip_zeros(0, @size) }
}
