// Takes the bytes that two of a service's files share off the reading list of one of them.
import zone { Zone }
import ./copies
import ./lines { ends_line }
import ./logs { Log, Repeat }
import ./search { Findings, Query, Range }

// Bytes are only cut from a range while the other file still lists them. Files that can't be
// compared both stay listed, and are added to `unsettled`.
pub fn remove(edit logs: List<Log>, local: Zone, query: Query, edit unsettled: Set<Text>) {
  claim are_narrowed(logs, old logs)

  // If the files hold still, each range is still whole lines, and each line is still listed.
  claim every files: List<List<u8>> {
    if hold(old logs, files) and are_aligned(old logs, files) { keep_all(logs, old logs, files) }
  }

  for later in 0..logs.size {
    invariant are_narrowed(logs, old logs)
    invariant every files: List<List<u8>> {
      if hold(old logs, files) and are_aligned(old logs, files) { keep_all(logs, old logs, files) }
    }

    for earlier in 0..later {
      invariant are_narrowed(logs, old logs)
      invariant every files: List<List<u8>> {
        if hold(old logs, files) and are_aligned(old logs, files) {
          keep_all(logs, old logs, files)
        }
      }

      _ = logs.edit_two(earlier, later, (a, b) => separate(edit a, edit b, local, query)) catch _ {
        unsettled.extend([logs[earlier].name(), logs[later].name()])
      }
    }
  }
}

fn separate(edit a: Log, edit b: Log, local: Zone, query: Query) {
  claim is_narrowed(a, old a) and is_narrowed(b, old b)
  claim every in_a: List<u8> {
    every in_b: List<u8> {
      if (old a).holds(in_a)
          and (old b).holds(in_b)
          and (old a).is_aligned(in_a)
          and (old b).is_aligned(in_b) {
        a.is_aligned(in_a) and b.is_aligned(in_b) and every line: List<u8> {
          if is_line(line) and (lists(old a, in_a, line) or lists(old b, in_b, line)) {
            lists(a, in_a, line) or lists(b, in_b, line)
          }
        }
      }
    }
  }

  (some(a_range), some(b_range)) = (a.findings()?.range, b.findings()?.range) else return
  shift = copies.find_shift(a, b, local, query) else return

  // If two ranges overlap, one starts inside the other, and it's enough to cut that start. An end
  // is only cut if that can't be done, because the file is out of order or has a header of its own.
  // The shorter is tried first, since it may go altogether.
  is_a_shorter = a_range.end - a_range.start < b_range.end - b_range.start
  for side in Side.all {
    invariant identical(a, old a) and identical(b, old b)

    if is_a_shorter and trim(edit a, side, b, shift, local, query) { return }
    if trim(edit b, side, a, -shift, local, query) { return }
    if not is_a_shorter and trim(edit a, side, b, shift, local, query) { return }
  }
}

type Side = start | end

// Returns whether it took anything off that side of `log`'s range.
fn trim(edit log: Log, side: Side, other: Log, shift: Int, local: Zone, query: Query) -> Bool {
  claim is_narrowed(log, old log)
  claim if fails or not result { identical(log, old log) }
  claim every own: List<u8> {
    every others: List<u8> {
      if log.holds(own)
          and other.holds(others)
          and (old log).is_aligned(own)
          and other.is_aligned(others) {
        log.is_aligned(own) and every line: List<u8> {
          if is_line(line) and lists(old log, own, line) {
            lists(log, own, line) or lists(other, others, line)
          }
        }
      }
    }
  }

  (some(in_log), some(in_other)) = (log.findings(), other.findings()) else return false
  (repeated, rest) = split(in_log, side, in_other, shift) else return false
  if not copies.repeats(log, repeated, other, shift) { return false }

  // Only one side of the cut was compared, so only the other file is known to have a boundary.
  cut = if side is :start { repeated.end } else { repeated.start }
  if rest is not none and not copies.ends_line(log, cut) { return false }

  prove every own: List<u8> {
    every others: List<u8> {
      if log.holds(own)
          and other.holds(others)
          and log.is_aligned(own)
          and other.is_aligned(others) {
        lines.agree(own, repeated.start, repeated.end, others, shift) and every line: List<u8> {
          every at: Int {
            if is_line(line) and appears_at(own, line, at) {
              (rest is none or at + line.size <= cut or cut <= at)
                and if repeated.start <= at and at + line.size <= repeated.end {
                  appears_at(others, line, at + shift)
                }
            }
          }
        }
      }
    }
  }

  period = if rest is some(part) {
    log.search_part(part, local, query)?.period_in_window
  } else {
    none
  }

  if edit log.contents is :log(findings) {
    // A rest with no stamp of its own is the end of the last entry, or the header of the first.
    edge = findings.period_in_window.map(all => if side is :start {
      all.end_only()
    } else {
      all.start_only()
    })

    findings.narrow(rest, period else edge)
  }

  log.repeats.push(Repeat { bytes: repeated, of: other.name() })
  true
}

// Returns the part on one side of `own`'s range that the other file lists, and the rest, if any.
fn split(own: Findings, side: Side, other: Findings, shift: Int) -> (Range, Range?)? {
  (range, listed) = (try own.range, try other.range)
  is_whole = own.step_back is not none
  match side {
    :start => {
      cut = first_unlisted(range, is_whole, listed, shift)
      (try range_of(range.start, cut), range_of(cut, range.end))
    }
    :end => {
      // The files were only found to agree from their first stamps on.
      from = max(listed.start, max(other.first_stamp_at, own.first_stamp_at + shift))
      if is_whole or not (from < range.end + shift <= listed.end) { return none }
      cut = max(range.start, from - shift)
      (try range_of(cut, range.end), range_of(range.start, cut))
    }
  }
}

fn range_of(start: Size, end: Size) -> Range? {
  if start < end { Range { start, end } } else { none }
}

// Returns where `range` should start, given that another file lists `listed`, and has the same
// bytes `shift` further on. A file that has to be listed whole is dropped or left alone.
fn first_unlisted(range: Range, is_whole: Bool, listed: Range, shift: Int) -> Int {
  // Each byte that's cut is one that the other file lists.
  claim every offset in range.start..result { listed.start <= offset + shift < listed.end }

  // The cut is at an edge of one of the ranges, so it makes no new edge inside a line.
  claim result == range.start or result == range.end or result + shift == listed.end
  claim if is_whole { result == range.start or result == range.end }

  if not (listed.start <= range.start + shift < listed.end) { return range.start }
  cut = min(range.end, listed.end - shift)
  if is_whole and cut < range.end { range.start } else { cut }
}

// No line ends inside it.
spec fn is_line(line: [u8]) -> Bool {
  not line.is_empty() and every at in 1..line.size { not ends_line(line, at, line.size) }
}

// The log's range has these bytes.
spec fn lists(log: Log, contents: [u8], line: [u8]) -> Bool {
  log.range() is some(range) and any at in range.start..range.end {
    at + line.size <= range.end and appears_at(contents, line, at)
  }
}

// The log is what it was, but for a range that may be smaller. So its gaps are the same.
spec fn is_narrowed(log: Log, was: Log) -> Bool {
  identical(log.entry, was.entry)
    and log.unfinished_line == was.unfinished_line
    and match (log.contents, was.contents) {
      (:log(now), :log(before)) => identical(now.minutes, before.minutes)
        and (now.tears, now.is_sampled) == (before.tears, before.is_sampled)
        and (now.text, now.period, now.step_back) == (before.text, before.period, before.step_back)
        and (now.range is not some(range)
          or (before.range is some(all) and all.start <= range.start and range.end <= all.end))
      else => identical(log.contents, was.contents)
    }
}

spec fn are_narrowed(logs: [Log], were: [Log]) -> Bool {
  logs.size == were.size and every index in 0..logs.size { is_narrowed(logs[index], were[index]) }
}

// `files` has the contents of each log.
spec fn hold(logs: [Log], files: [List<u8>]) -> Bool {
  files.size == logs.size and every index in 0..logs.size { logs[index].holds(files[index]) }
}

spec fn are_aligned(logs: [Log], files: [List<u8>]) -> Bool {
  files.size == logs.size and every index in 0..logs.size { logs[index].is_aligned(files[index]) }
}

spec fn is_listed(line: [u8], logs: [Log], files: [List<u8>]) -> Bool {
  any index in 0..min(logs.size, files.size) { lists(logs[index], files[index], line) }
}

spec fn keep_all(logs: [Log], were: [Log], files: [List<u8>]) -> Bool {
  are_aligned(logs, files) and every line: List<u8> {
    if is_line(line) and is_listed(line, were, files) { is_listed(line, logs, files) }
  }
}
