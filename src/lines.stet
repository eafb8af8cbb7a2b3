// Reads a log's lines at any offset, in bounded memory.
import io

// Only this much of a line is searched for its stamp. The line itself may be of any length.
const max_head_bytes = 1 << 16

// A read after a jump is small, and reads grow while they follow one another.
const min_read_bytes = 1 << 12
const max_read_bytes = 1 << 18

pub const zeros = ascii_set_where(c => c == 0)
pub const line_endings = ascii_set_where(c => c is 0 | '\n')

// The first `size` bytes of a file. What's appended later is ignored, and a read fails with
// `changed` if the file has become shorter.
pub type Lines {
  file: read io.File,
  pub readonly size: Size,
  buffer: List<u8> = [],
  buffer_at: Size = 0,
}
  claim @buffer_at + @buffer.size <= @size

pub fn Lines.new(file: io.File, size: Size) -> Lines { Lines { file, size } }

// The buffer has what `contents` has there.
pub spec fn Lines.is_of(self, contents: [u8]) -> Bool {
  @buffer.is_empty() or appears_at(contents, @buffer, @buffer_at)
}

// A proof can't know that a file holds still. So claims are about any `contents` that agrees with
// each read of this call, and with what was in the buffer before it.
pub spec fn has_read(before: Lines, contents: [u8]) -> Bool {
  before.is_of(contents) and io.holds(before.name(), contents)
}

pub spec fn Lines.name(self) -> Str { @file.name }

// A line ends after a line feed, or after zeros that have text after them. Only the first `size`
// bytes count.
pub spec fn ends_line(contents: [u8], at: Int, size: Int) -> Bool {
  0 < at <= min(size, contents.size)
    and (contents[at - 1] == '\n'
      or (contents[at - 1] == 0 and at < min(size, contents.size) and contents[at] != 0))
}

pub spec fn has_no_zero(contents: [u8], from: Int, to: Int) -> Bool {
  every at in from..to { contents.get(at) != 0 }
}

// The first offset after `at` where a line ends.
pub spec fn line_end(contents: [u8], at: Int, size: Int) -> Int? {
  decreases size - at
  claim if result is some(end) { at < end <= size and ends_line(contents, end, size) }
  claim every inside in at + 1..(result else size + 1) { not ends_line(contents, inside, size) }
  claim if result is some(end) and contents.get(end - 1) != 0 { has_no_zero(contents, at, end) }

  if at >= size { return none }
  if ends_line(contents, at + 1, size) { at + 1 } else { line_end(contents, at + 1, size) }
}

// The offset of the first byte from `at` on that isn't a zero, or else `end`.
pub spec fn after_zeros(contents: [u8], at: Int, end: Int) -> Int {
  decreases end - at
  claim if at <= end { at <= result <= end } else { result == end }
  claim every zero in at..result { contents.get(zero) == 0 }
  claim result == end or contents.get(result) != 0

  if at >= end { return end }
  if contents.get(at) == 0 { after_zeros(contents, at + 1, end) } else { at }
}

// Returns `needed` bytes or more, from offset `at`.
pub fn Lines.bytes_from(edit self, at: Size, needed: Size) -> edit [u8] fails io.Error {
  require at + needed <= @size

  if at < @buffer_at or at + needed > @buffer_at + @buffer.size { @load(at, needed) }
  @buffer[at - @buffer_at..]
}

fn Lines.load(edit self, at: Size, needed: Size) {
  claim if succeeds { @buffer_at == at and @buffer.size >= min(needed, @size - at) }
  claim every contents: List<u8> {
    if succeeds and io.holds(@name(), contents) { @is_of(contents) }
  }

  follows = @buffer_at <= at <= @buffer_at + @buffer.size
  usual = if follows { min(2 * @buffer.size, max_read_bytes) } else { 0 }
  size = min(max(needed, max(usual, min_read_bytes)), @size - at)
  @buffer.truncate(size)
  @buffer.grow_to(size, 0)
  @buffer_at = at
  if @file.read_at(at, edit @buffer) < size { fail @file.error(:changed) }
}

// Returns the offset where the next line begins, or none if the writer hasn't finished this one.
pub fn Lines.end_of_line(edit self, start: Size) -> Size? {
  claim if succeeds and result is some(end) { start < end }
  claim every contents: List<u8> {
    if succeeds and has_read(old self, contents) {
      @is_of(contents) and result == line_end(contents, start, @size)
    }
  }

  var at = start
  while at < @size {
    invariant every contents: List<u8> {
      if has_read(old self, contents) {
        @is_of(contents)
          and every seen in start + 1..at + 1 { not ends_line(contents, seen, @size) }
      }
    }

    // A refill begins with the line, so that `head` finds it still in the buffer.
    kept = if at - start < max_head_bytes { at - start } else { 0 }
    chunk = @bytes_from(at - kept, kept + 1)[kept..]

    if chunk.find_in(line_endings) is some(index) {
      if chunk[index] == '\n' { return at + index + 1 }
      text_start = @skip_zeros(at + index + 1, @size)
      return if text_start < @size { text_start } else { none }
    }

    at += chunk.size
  }

  none
}

// Returns the part of a line that may hold its stamp, without the zeros that may end it.
pub fn Lines.head(edit self, start: Size, end: Size) -> edit [u8] fails io.Error {
  limit = min(end - start, max_head_bytes)
  size = @bytes_from(start, limit)[..limit].trim_end_chars(zeros).size
  @bytes_from(start, size)[..size]
}

// Returns the offset of the first byte from `start` on that isn't a zero, or else `end`.
pub fn Lines.skip_zeros(edit self, start: Size, end: Size) -> Size {
  claim if succeeds { min(start, end) <= result <= end }
  claim every contents: List<u8> {
    if succeeds and has_read(old self, contents) {
      @is_of(contents) and result == after_zeros(contents, start, end)
    }
  }

  var at = start
  while at < end {
    chunk = @bytes_from(at, 1)

    if chunk[0] != 0 { return at }
    at += chunk.skip(0, zeros)
  }

  end
}

// `b` has the bytes of `a` from `start` to `end`, and has them `shift` further on.
pub spec fn agree(a: [u8], start: Int, end: Int, b: [u8], shift: Int) -> Bool {
  every at in start..end { a.get(at) is some(byte) and b.get(at + shift) == byte }
}

// Compares `size` bytes of two files, each from its own offset.
pub fn are_same(edit a: Lines, a_at: Size, edit b: Lines, b_at: Size, size: Size) -> Bool {
  claim every in_a: List<u8> {
    every in_b: List<u8> {
      if succeeds and result and has_read(old a, in_a) and has_read(old b, in_b) {
        agree(in_a, a_at, a_at + size, in_b, b_at - a_at)
      }
    }
  }

  var done = 0
  while done < size {
    invariant every in_a: List<u8> {
      every in_b: List<u8> {
        if has_read(old a, in_a) and has_read(old b, in_b) {
          a.is_of(in_a) and b.is_of(in_b) and agree(in_a, a_at, a_at + done, in_b, b_at - a_at)
        }
      }
    }

    left = a.bytes_from(a_at + done, 1)
    right = b.bytes_from(b_at + done, 1)
    prove every in_a: List<u8> {
      every in_b: List<u8> {
        if has_read(old a, in_a) and has_read(old b, in_b) {
          a.is_of(in_a)
            and b.is_of(in_b)
            and appears_at(in_a, left, a_at + done)
            and appears_at(in_b, right, b_at + done)
        }
      }
    }

    count = min(min(left.size, right.size), size - done)
    if left[..count] != right[..count] { return false }
    done += count
  }

  true
}
