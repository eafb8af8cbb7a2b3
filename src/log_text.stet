// The words that claims use for a log's lines and their times. None of this is built.
import ./dating { Dating, Reading }
import ./lines { ends_line, has_no_zero, line_end, zeros }
import ./tally { Period }
import ./window { Window, minute_of }

// The text is the bytes of `contents` from `start` up to `size`.
pub data LogText { contents: List<u8>, start: Size, size: Size, dating: Dating }

pub spec fn LogText.is_boundary(self, at: Int) -> Bool {
  at == @start or (@start < at and ends_line(@contents, at, @size))
}

// The end of the line at this offset, if its writer has finished it.
pub spec fn LogText.end_of_line(self, at: Int) -> Int? { line_end(@contents, at, @size) }

// The time of the whole line that starts at this offset, if there is one and it has a stamp.
pub spec fn LogText.time_at(self, at: Int) -> Reading? {
  opaque

  claim if result is not none { @is_boundary(at) and @end_of_line(at) is not none }

  if not @is_boundary(at) { return none }
  end = try @end_of_line(at)
  @dating.read(head_of(@contents, at, end - 1))
}

// A line's stamp is in its first 64 KiB.
pub spec fn head_of(contents: [u8], start: Int, end: Int) -> [u8] {
  to = min(end, start + 64 * 1024)
  if 0 <= start <= to <= contents.size { contents[start..to].trim_end_chars(zeros) } else { [] }
}

pub spec fn LogText.has_no_stamp(self, from: Int, to: Int) -> Bool {
  every at in from..to { @time_at(at) is none }
}

// If two entries are neighbors with zeros between them, their times.
pub spec fn LogText.tear_between(self, above: Int, below: Int) -> Period? {
  (a, b) = (try @time_at(above), try @time_at(below))
  if above < below
      and @has_no_stamp(above + 1, below)
      and not has_no_zero(@contents, above, below) {
    Period { first: min(a.earlier, b.earlier), last: max(a.earlier, b.earlier) }
  } else {
    none
  }
}

// The line at this offset may have been written in the window.
pub spec fn LogText.is_in(self, window: Window, at: Int) -> Bool {
  @time_at(at) is some(time) and (window.has(time.earlier) or window.has(time.later))
}

// Some line from `from` up to `to` may have been written at this moment.
pub spec fn LogText.has_time(self, moment: Moment, from: Int, to: Int) -> Bool {
  any at in from..to {
    @time_at(at) is some(time) and (time.earlier == moment or time.later == moment)
  }
}

// Some line before offset `end` may have been written in this minute of the window.
pub spec fn LogText.has_minute(self, window: Window, minute: Int, end: Int) -> Bool {
  any at in @start..end {
    @time_at(at) is some(time)
      and ((window.has(time.earlier) and minute_of(time.earlier) == minute)
        or (window.has(time.later) and minute_of(time.later) == minute))
  }
}

// The minute of the line at this offset, if it has just one time and that's in the window.
pub spec fn LogText.minute_at(self, window: Window, at: Int) -> Int? {
  time = try @time_at(at)
  if time.earlier == time.later and window.has(time.earlier) {
    minute_of(time.earlier)
  } else {
    none
  }
}

// The last entry before offset `end` is in the window.
pub spec fn LogText.is_in_up_to(self, window: Window, end: Int) -> Bool {
  any last in @start..end { @is_in(window, last) and @has_no_stamp(last + 1, end) }
}

// No line before offset `end` is earlier than `first`, or later than `last`.
pub spec fn LogText.lies_between(self, first: Moment, last: Moment, end: Int) -> Bool {
  every at in @start..end {
    @time_at(at) is not some(time) or first <= time.earlier <= last
  }
}

// No line has a local time in the hour that clocks repeat.
pub spec fn LogText.is_unambiguous(self) -> Bool {
  every at in @start..@size { @time_at(at) is not some(time) or time.earlier == time.later }
}

// No line before offset `end` is further behind an earlier line than the jitter allows.
pub spec fn LogText.is_in_order(self, jitter: Duration, end: Int) -> Bool {
  every later in @start..end {
    every earlier in @start..later {
      if @time_at(earlier) is some(a) and @time_at(later) is some(b) {
        a.earlier - b.earlier <= jitter
      }
    }
  }
}

// This is what sampling relies on.
pub spec fn LogText.is_orderly(self, jitter: Duration) -> Bool {
  @is_unambiguous() and @is_in_order(jitter, @size)
}
