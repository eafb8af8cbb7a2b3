// Recognizes a log that was copied from another, by comparing their bytes.
import io
import zone { Zone }
import ./lines { Lines }
import ./logs { Log }
import ./search { Findings, Query, Range, Sampling }
import ./window { Window }

// This much is compared at each end of an overlap to recognize it. Before any bytes are left off a
// reading list, all of them are compared.
const compared_bytes = 4096

// If the text of one log begins inside the other's, and they agree until either ends, returns what
// to add to an offset in `a` to get the same byte's offset in `b`. Two continuations lead up to
// the same time, and may be copies whatever comes after that.
pub fn find_shift(a: Log, b: Log, local: Zone, query: Query) -> Int? {
  (in_a, in_b) = (try a.findings(), try b.findings())
  if in_a.is_continuation() and in_b.is_continuation() {
    return in_b.first_stamp_at - in_a.first_stamp_at
  }

  shift_into(a, b, local, query) else shift_into(b, a, local, query).map(shift => -shift)
}

// Returns the first bytes from the log's first stamp on. If `is_copy` holds of two logs, the
// opening of one begins with the other's. A log of one line has none, since that's no evidence of
// copying.
pub fn opening(log: Log) -> List<u8>? {
  findings = try log.findings()
  file = log.entry.open()
  var text = Lines.new(file, findings.text.end)
  second_line = text.end_of_line(findings.first_stamp_at) else text.size
  if second_line == text.size { return none }
  size = min(text.size - findings.first_stamp_at, compared_bytes)
  copy text.bytes_from(findings.first_stamp_at, size)[..size]
}

// Returns whether two logs agree from their first stamps until either ends.
pub fn is_copy(a: Log, b: Log) -> Bool {
  (some(in_a), some(in_b)) = (a.findings(), b.findings()) else return false
  (a_file, b_file) = (a.entry.open(), b.entry.open())
  var pair = Pair.new(a_file, in_a, b_file, in_b)
  pair.agrees_from(in_b.first_stamp_at) and pair.is_varied_from(in_b.first_stamp_at)
}

// Returns whether the bytes of `range` in `a` are all in `b`, at this shift.
pub fn repeats(a: Log, range: Range, b: Log, shift: Int) -> Bool {
  claim every in_a: List<u8> {
    every in_b: List<u8> {
      if succeeds and result and a.holds(in_a) and b.holds(in_b) {
        lines.agree(in_a, range.start, range.end, in_b, shift)
      }
    }
  }

  (a_file, b_file) = (a.entry.open(), b.entry.open())
  var left = Lines.new(a_file, range.end), right = Lines.new(b_file, range.end + shift)
  lines.are_same(edit left, range.start, edit right, range.start + shift, range.end - range.start)
}

// Returns whether one line ends at this offset, and another begins.
pub fn ends_line(log: Log, at: Size) -> Bool {
  claim every contents: List<u8> {
    if succeeds and result and log.holds(contents) { lines.ends_line(contents, at, contents.size) }
  }

  if at == 0 { return false }
  log.entry.open().read_exact(at - 1, 2) is some([before, after])
    and (before == '\n' or (before == 0 and after != 0))
}

fn shift_into(inner: Log, outer: Log, local: Zone, query: Query) -> Int? {
  (inside, outside) = (try inner.findings(), try outer.findings())
  if not periods_meet(inside, outside, query.jitter) { return none }

  (inner_file, outer_file) = (inner.entry.open(), outer.entry.open())
  var pair = Pair.new(inner_file, inside, outer_file, outside)
  if pair.agrees_from(outside.first_stamp_at) { return outside.first_stamp_at - pair.anchor }

  // The inner log's first line is later than its earliest by no more than it steps back.
  lateness = inside.step_back else query.jitter
  first_line = Window { from: inside.period.first, to: inside.period.first + lateness + 1us }
  if first_line.to <= outside.period.first - query.jitter { return none }

  // That line can only be looked up by its time if the outer log is in order.
  sampling = Sampling { min_samples: 1, read_whole_up_to: 0 }
  candidates = if outside.step_back is none {
    try outer.search_part(outside.text, local, Query {
      ..query,
      window: first_line,
      sampling,
    })?.range
  } else {
    try pair.places_to_try(inside, outside)
  }

  var at = candidates.start
  while at < candidates.end {
    if pair.agrees_from(at) and pair.is_varied_from(at) { return at - pair.anchor }
    at = try pair.outer.end_of_line(at)
  }

  none
}

fn periods_meet(a: Findings, b: Findings, jitter: Duration) -> Bool {
  a.period.first <= b.period.last + jitter and b.period.first <= a.period.last + jitter
}

// `anchor` is the offset of the inner log's first stamped line, which is tried against each offset
// of the outer log where it might be.
type Pair { inner: Lines, outer: Lines, anchor: Size }

fn Pair.new(inner: io.File, inside: Findings, outer: io.File, outside: Findings) -> Pair {
  Pair {
    inner: Lines.new(inner, inside.text.end),
    outer: Lines.new(outer, outside.text.end),
    anchor: inside.first_stamp_at,
  }
}

// Returns the lines of an outer log that's out of order at which the inner one may begin. Files
// that only meet at a rotation are common, so it leaves out all that it can.
fn Pair.places_to_try(edit self, inside: Findings, outside: Findings) -> Range? {
  // From any later offset, the inner log would run past the outer one's end.
  last_fit = @outer.size - (@inner.size - @anchor)
  may_fit =
    outside.period.first <= inside.period.first and inside.period.last <= outside.period.last
  start = if may_fit or last_fit < outside.first_stamp_at {
    outside.first_stamp_at
  } else {
    try @outer.end_of_line(last_fit)
  }

  // If both are out of order, only one that fits in the other can be left off the list.
  Range {
    start,
    end: if inside.step_back is none { @outer.size } else { max(last_fit + 1, start) },
  }
}

fn Pair.overlap_from(self, at: Size) -> Size { min(@inner.size - @anchor, @outer.size - at) }

fn Pair.agrees_from(edit self, at: Size) -> Bool {
  overlap = @overlap_from(at)
  size = min(overlap, compared_bytes)
  tail = overlap - size
  lines.are_same(edit @inner, @anchor, edit @outer, at, size)
    and lines.are_same(edit @inner, @anchor + tail, edit @outer, at + tail, size)
}

// A service may write the same line just before and just after a rotation. So an overlap is only
// evidence of copying if its lines aren't all the same.
fn Pair.is_varied_from(edit self, at: Size) -> Bool {
  second = @outer.end_of_line(at) else return false
  rest = min(@overlap_from(at) - (second - at), compared_bytes)
  rest > 0 and not lines.are_same(edit @inner, @anchor, edit @outer, second, rest)
}
