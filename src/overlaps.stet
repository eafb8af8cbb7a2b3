// Takes the bytes that two of a service's files share off the reading list of one of them.
import zone { Zone }
import ./copies
import ./logs { Log, Repeat }
import ./search { Findings, Query, Range }

// Bytes are only cut from a range while the other file still lists them.
pub fn remove(edit logs: List<Log>, local: Zone, query: Query) {
  for later in 0..logs.size {
    for earlier in 0..later {
      // If the files can't be compared, both stay listed, and nothing is lost.
      _ = logs.edit_two(earlier, later, (a, b) => separate(edit a, edit b, local, query)) catch _ {}
    }
  }
}

fn separate(edit a: Log, edit b: Log, local: Zone, query: Query) {
  (some(a_range), some(b_range)) = (a.findings()?.range, b.findings()?.range) else return
  shift = copies.find_shift(a, b, local, query) else return

  // If two ranges overlap, one starts inside the other, and it's enough to cut that start. An end
  // is only cut if that can't be done, because the file is out of order or has a header of its own.
  // The shorter is tried first, since it may go altogether.
  is_a_shorter = a_range.end - a_range.start < b_range.end - b_range.start
  for side in Side.all {
    if is_a_shorter and trim(edit a, side, b, shift, local, query) { return }
    if trim(edit b, side, a, -shift, local, query) { return }
    if not is_a_shorter and trim(edit a, side, b, shift, local, query) { return }
  }
}

type Side = start | end

// Returns whether it took anything off that side of `log`'s range.
fn trim(edit log: Log, side: Side, other: Log, shift: Int, local: Zone, query: Query) -> Bool {
  (some(own), some(others)) = (log.findings(), other.findings()) else return false
  (repeated, rest) = split(own, side, others, shift) else return false
  if not copies.repeats(log, repeated, other, shift) { return false }

  // The byte before the cut wasn't compared, so only the other file is known to have a boundary.
  if side is :end and not copies.follows_line_feed(log, repeated.start) { return false }

  period = if rest is some(part) {
    log.search_part(part, local, query)?.period_in_window
  } else {
    none
  }

  if edit log.contents is :log(findings) {
    // A rest with no stamp of its own is the end of the last entry, or the header of the first.
    edge = findings.period_in_window.map(all => if side is :start {
      all.end_only()
    } else {
      all.start_only()
    })

    findings.narrow(rest, period else edge)
  }

  log.repeats.push(Repeat { bytes: repeated, of: other.name() })
  true
}

// Returns the part on one side of `own`'s range that the other file lists, and the rest, if any.
fn split(own: Findings, side: Side, other: Findings, shift: Int) -> (Range, Range?)? {
  (range, listed) = (try own.range, try other.range)
  is_whole = own.step_back is not none
  match side {
    :start => {
      cut = first_unlisted(range, is_whole, listed, shift)
      (try range_of(range.start, cut), range_of(cut, range.end))
    }
    :end => {
      // The files were only found to agree from their first stamps on.
      from = max(listed.start, max(other.first_stamp_at, own.first_stamp_at + shift))
      if is_whole or not (from < range.end + shift <= listed.end) { return none }
      cut = max(range.start, from - shift)
      (try range_of(cut, range.end), range_of(range.start, cut))
    }
  }
}

fn range_of(start: Size, end: Size) -> Range? {
  if start < end { Range { start, end } } else { none }
}

// Returns where `range` should start, given that another file lists `listed`, and has the same
// bytes `shift` further on. A file that has to be listed whole is dropped or left alone.
fn first_unlisted(range: Range, is_whole: Bool, listed: Range, shift: Int) -> Int {
  // Each byte that's cut is one that the other file lists.
  claim every offset in range.start..result { listed.start <= offset + shift < listed.end }

  // The cut is at an edge of one of the ranges, so it makes no new edge inside a line.
  claim result == range.start or result == range.end or result + shift == listed.end
  claim if is_whole { result == range.start or result == range.end }

  if not (listed.start <= range.start + shift < listed.end) { return range.start }
  cut = min(range.end, listed.end - shift)
  if is_whole and cut < range.end { range.start } else { cut }
}
