// Takes the bytes that two of a service's files share off the reading list of one of them.
import zone { Zone }
import ./copies
import ./logs { Log, Repeat }
import ./search { Query, Range }

// Only the start of a range is ever cut, and only while the other file still lists those bytes. If
// two ranges overlap at all, one starts inside the other, so each pair ends up disjoint.
pub fn remove(edit logs: List<Log>, local: Zone, query: Query) {
  for later in 0..logs.size {
    for earlier in 0..later {
      // If the files can't be compared, both stay listed, and nothing is lost.
      _ = logs.edit_two(earlier, later, (a, b) => separate(edit a, edit b, local, query)) catch _ {}
    }
  }
}

fn separate(edit a: Log, edit b: Log, local: Zone, query: Query) {
  (some(a_range), some(b_range)) = (a.findings()?.range, b.findings()?.range) else return
  shift = copies.find_shift(a, b, local, query) else return

  // The shorter is tried first, since it may go altogether.
  if a_range.end - a_range.start < b_range.end - b_range.start {
    _ = trim(edit a, b, shift, local, query) or trim(edit b, a, -shift, local, query)
  } else {
    _ = trim(edit b, a, -shift, local, query) or trim(edit a, b, shift, local, query)
  }
}

// Returns whether it took anything off `log`'s range.
fn trim(edit log: Log, other: Log, shift: Int, local: Zone, query: Query) -> Bool {
  (some(range), some(listed)) = (log.findings()?.range, other.findings()?.range) else return false
  is_whole = log.findings()?.step_back is not none
  cut = first_unlisted(range, is_whole, listed, shift)
  repeated = Range { start: range.start, end: cut }
  if cut == range.start or not copies.repeats(log, repeated, other, shift) { return false }

  rest = if cut < range.end { Range { start: cut, end: range.end } } else { none }
  period = if rest is some(part) {
    log.search_part(part, local, query)?.period_in_window
  } else {
    none
  }

  if edit log.contents is :log(findings) {
    // A rest with no stamp of its own is the end of the last entry.
    findings.narrow(rest, period else findings.period_in_window?.end_only())
  }

  log.repeats.push(Repeat { bytes: repeated, of: other.name() })
  true
}

// Returns where `range` should start, given that another file lists `listed`, and has the same
// bytes `shift` further on. A file that has to be listed whole is dropped or left alone.
fn first_unlisted(range: Range, is_whole: Bool, listed: Range, shift: Int) -> Int {
  // Each byte that's cut is one that the other file lists.
  claim every offset in range.start..result { listed.start <= offset + shift < listed.end }

  // The cut is at an edge of one of the ranges, so it makes no new edge inside a line.
  claim result == range.start or result == range.end or result + shift == listed.end
  claim if is_whole { result == range.start or result == range.end }

  if not (listed.start <= range.start + shift < listed.end) { return range.start }
  cut = min(range.end, listed.end - shift)
  if is_whole and cut < range.end { range.start } else { cut }
}
