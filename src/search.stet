// Samples one log's timestamps, and searches it for the window's edges and minutes.
part proofs/search

import io
import ./dating { Calendar, Reading }
import ./lines { Lines }
import ./log_text { LogText }
import ./tally { Jitter, Period, Sample, Tally }
import ./window { Window, minute_of }

// `start` is the offset of the first byte, and `end` is the offset after the last.
pub data Range { start: Size, end: Size }

pub fn Range.size(self) -> Int { @end - @start }

pub data Query { window: Window, jitter: Jitter = 0s, sampling: Sampling = Sampling {} }

type Positive = Int where 1 <= it <= 1 << 30

pub data Sampling {
  min_samples: Positive = 64,  // spread over the file, to notice disorder far from the window
  sample_bytes: Positive = 4096,
  read_whole_up_to: Size = 1 << 20,
}

// There are no `findings` if no whole line has a stamp. `unfinished_line` is the bytes after the
// last whole line, if they belong to the window.
pub data Outcome { findings: Findings?, unfinished_line: Range? }

pub type Findings {
  pub readonly text: Range,           // all of the whole lines
  pub readonly first_stamp_at: Size,  // the offset of the first line that has a stamp
  pub readonly first_stamp: Moment,   // the time of that line
  pub readonly period: Period,
  // What to read. It has the entries in the window, or the whole text if that's out of order.
  // `list_top` may add the lines above the first stamp.
  pub readonly range: Range?,
  pub readonly period_in_window: Period?,
  pub readonly minutes: Set<Int>,  // those with a line in the window
  // The times of each two neighboring entries that have zeros between them, and may have a gap.
  pub readonly tears: List<Period>,
  // If the file is out of order, the furthest that a stamp is behind an earlier one.
  pub readonly step_back: Duration?,
  pub readonly is_sampled: Bool,  // and not then read in full
}
  // A file that's out of order is never listed in part.
  claim @step_back is none or @range is none or @range == @text

// Lists only `rest`, whose lines in the window have this period.
pub fn Findings.narrow(edit self, rest: Range?, period: Period?) {
  proved require @step_back is none or rest is none

  @range = rest
  @period_in_window = period
}

// Lists the lines above the first stamp, if there are any. A file that's out of order has already.
pub fn Findings.list_top(edit self) {
  if @step_back is none and @text.start < @first_stamp_at {
    @range = Range { start: @text.start, end: @range?.end else @first_stamp_at }
  }
}

// Returns whether all that's listed is the lines above the first stamp, for another file's entry.
pub fn Findings.is_continuation(self) -> Bool {
  @range is not none and @period_in_window is none and @step_back is none
}

pub spec fn Findings.differs_only_in_range(self, other: Findings) -> Bool {
  identical(self, Findings { ..other, range: @range })
}

pub spec fn Findings.is_right_about(self, log: LogText, query: Query) -> Bool {
  // These two hold in whatever order the lines are.
  @has_whole_lines(log)
    and @has_true_times(log, query)
    // No line of the window is missed, unless it says that it took samples, and they miss disorder.
    and (if not @is_sampled or log.is_orderly(query.jitter) { @has_all_of(log, query.window) })
    and (if query.reads_whole(log) or @step_back is not none { not @is_sampled })
    // No zeros that lie across a gap are missed, even between samples.
    and (if log.is_orderly(query.jitter) { @has_each_tear(log, query.window) })
    // Reading every line finds any disorder, and the earliest and latest times.
    and if query.reads_whole(log) and log.is_unambiguous() {
      (@step_back is not none or log.is_orderly(query.jitter))
        and log.lies_between(@period.first, @period.last, log.size)
    }
}

pub spec fn Findings.has_whole_lines(self, log: LogText) -> Bool {
  @text.start == log.start
    and log.is_boundary(@text.end)
    and log.end_of_line(@text.end) is none
    and log.is_boundary(@first_stamp_at)
    and (@range is not some(range)
      or (log.is_boundary(range.start) and log.is_boundary(range.end) and range.start < range.end))
}

pub spec fn Findings.has_true_times(self, log: LogText, query: Query) -> Bool {
  log.time_at(@first_stamp_at)?.earlier == @first_stamp
    and log.has_no_stamp(log.start, @first_stamp_at)
    and log.has_time(@period.first, log.start, log.size)
    and log.has_time(@period.last, log.start, log.size)
    and (every minute in @minutes { log.has_minute(query.window, minute, log.size) })
    and (@step_back is none or not log.is_orderly(query.jitter))
}

// It has the minute of each line in the window, and a range that's right for them.
pub spec fn Findings.has_all_of(self, log: LogText, window: Window) -> Bool {
  (every at in log.start..log.size {
    log.minute_at(window, at) is not some(minute) or @minutes.has(minute)
  })
    and match @range {
      some(range) => has_each_entry(range, log, window)
        and if @step_back is not none { range == @text } else { has_no_more(range, log, window) }
      none => @step_back is none and every at in log.start..log.size { not log.is_in(window, at) }
    }
}

pub spec fn Findings.has_each_tear(self, log: LogText, window: Window) -> Bool {
  every below in log.start..log.size {
    every above in log.start..below {
      if log.tear_between(above, below) is some(tear) {
        @tears.has(tear) or tear.has_no_gap(window, @minutes)
      }
    }
  }
}

// The range has each line in the window, with the stack trace below it, and the header if it's the
// first.
pub spec fn has_each_entry(range: Range, log: LogText, window: Window) -> Bool {
  (every at in log.start..log.size {
    if log.is_in(window, at) {
      range.start <= at < range.end
        and (range.start == log.start or not log.has_no_stamp(log.start, at))
    }
  }) and (log.time_at(range.end) is not none or log.end_of_line(range.end) is none)
}

// The range's first and last entries are in the window.
pub spec fn has_no_more(range: Range, log: LogText, window: Window) -> Bool {
  (any first in range.start..range.end {
    log.is_in(window, first) and log.has_no_stamp(range.start, first)
  }) and log.is_in_up_to(window, range.end)
}

pub spec fn Query.reads_whole(self, log: LogText) -> Bool {
  log.size - log.start <= @sampling.read_whole_up_to
}

// `log` is what a search of these lines has read.
pub spec fn is_searched(log: LogText, text: Lines, start: Size, calendar: Calendar) -> Bool {
  lines.has_read(text, log.contents)
    and log.start == start <= log.size == text.size
    and identical(log.dating, calendar.dating)
}

// Searches the text that begins at `start`.
pub fn search(take lines: Lines, start: Size, calendar: Calendar, query: Query) -> Outcome {
  claim every log: LogText {
    if succeeds
        and is_searched(log, old lines, start, calendar)
        and result.findings is some(findings) {
      findings.is_right_about(log, query)
    }
  }

  // A file is only said to have no stamps if it has none.
  claim every log: LogText {
    if succeeds and is_searched(log, old lines, start, calendar) and result.findings is none {
      log.has_no_stamp(log.start, log.size)
    }
  }

  size = lines.size
  var state = Search { lines, calendar, query, start, at: start, tally: query.new_tally() }
  if size - start > query.sampling.read_whole_up_to {
    state.read_samples()
    if not state.tally.is_out_of_order() { return state.outcome(is_sampled: true) }

    // Nothing is known of what was skipped in a file that's out of order.
    (state.at, state.tally, state.first_stamp) = (start, query.new_tally(), none)
  }

  _ = state.read_until(size)
  state.outcome(is_sampled: false)
}

fn Query.new_tally(self) -> Tally { Tally.new(@window, @jitter) }

// Moves through the file from front to back. All that's before `at` has been tallied or skipped.
type Search {
  lines: Lines,
  calendar: Calendar,
  query: Query,
  start: Size,
  at: Size,
  tally: Tally,
  first_stamp: (Size, Moment)? = none,  // with the offset of its line
}

// Halves the stretch up to the nearest sample until it can be skipped, or is short enough to read.
fn Search.read_samples(edit self) {
  claim every log: LogText {
    if succeeds and is_reading(old self, log) {
      is_sound(self, log)
        and (@tally.is_out_of_order() or log.end_of_line(@at) is none)
        and if log.is_orderly(@query.jitter) and is_complete(old self, log) {
          is_complete(self, log)
        }
    }
  }

  claim every log: LogText {
    if succeeds
        and is_reading(old self, log)
        and log.is_orderly(@query.jitter)
        and tracks_all(old self, log) {
      tracks_all(self, log)
    }
  }

  sample_bytes = @query.sampling.sample_bytes
  longest_skip = (@lines.size - @start) / @query.sampling.min_samples
  var ahead = List<Sample>()  // The nearest is last.
  while @at < @lines.size and not @tally.is_out_of_order() {
    invariant every log: LogText {
      if is_reading(old self, log) {
        is_sound(self, log)
          and are_ahead(ahead, @at)
          and (if log.is_orderly(@query.jitter) and is_complete(old self, log) {
            is_complete(self, log)
          })
          and every sample in ahead { is_true_sample(sample, log) }
      }
    }

    invariant every log: LogText {
      if is_reading(old self, log) and log.is_orderly(@query.jitter) and tracks_all(old self, log) {
        tracks_all(self, log)
      }
    }

    limit = ahead.last()?.at else @lines.size
    distance = limit - @at
    if ahead.last() is some(next)
        and (distance == 0 or (distance <= longest_skip and @tally.can_skip_to(next))) {
      @skip_to(next)
      _ = ahead.pop()
    } else if distance > sample_bytes and @sample(@at + distance / 2, limit) is some(sample) {
      ahead.push(sample)
    } else if not @read_until(limit) {
      return
    }
  }
}

fn Search.skip_to(edit self, sample: Sample) {
  proved require @at == sample.at or @tally.can_skip_to(sample)

  claim every log: LogText {
    if succeeds
        and is_reading(old self, log)
        and is_true_sample(sample, log)
        and old @at <= sample.at {
      is_sound(self, log) and @at == sample.end
    }
  }

  // In an orderly log, nothing is missed by a skip that the tally allows.
  claim every log: LogText {
    if succeeds
        and is_reading(old self, log)
        and is_true_sample(sample, log)
        and old @at <= sample.at
        and log.is_orderly(@query.jitter)
        and is_complete(old self, log) {
      is_complete(self, log)
    }
  }

  // Nor do any zeros that are skipped lie across a gap.
  claim every log: LogText {
    if succeeds
        and is_reading(old self, log)
        and is_true_sample(sample, log)
        and old @at <= sample.at
        and log.is_orderly(@query.jitter)
        and tracks_all(old self, log) {
      tracks_all(self, log)
    }
  }

  // The lines that are skipped lie between the latest one so far and the sample's, give or take the
  // jitter. So does the last line that was read.
  prove every log: LogText {
    if is_sound(self, log) and is_true_sample(sample, log) and log.is_orderly(@query.jitter) {
      every at in log.start..sample.at {
        if log.time_at(at) is some(time) and @tally.period is some(period) {
          time.earlier == time.later
            and time.earlier <= sample.latest + @query.jitter
            and if log.has_no_stamp(at + 1, @at) { period.last - @query.jitter <= time.earlier }
        }
      }
    }
  }

  // So if one of those is in the window, the sample has a later line that is too.
  prove every log: LogText {
    if is_sound(self, log)
        and is_true_sample(sample, log)
        and log.is_orderly(@query.jitter)
        and @at < sample.at {
      every at in log.start..sample.at {
        if log.is_in(@tally.window, at) and log.has_no_stamp(at + 1, @at) {
          @tally.found is not none
            and @tally.window.has(sample.latest)
            and log.minute_at(@tally.window, at) is some(minute)
            and (@tally.counted_minutes.has(minute) or minute == minute_of(sample.latest))
        }
      }
    }
  }

  @at = sample.at
  _ = @read_until(sample.end)
}

// Tallies the lines that start before `limit`. Returns false if it comes to an unfinished one.
fn Search.read_until(edit self, limit: Size) -> Bool {
  claim every log: LogText {
    if succeeds and is_reading(old self, log) {
      is_sound(self, log)
        and (if result { @at >= limit } else { log.end_of_line(@at) is none })
        and if log.is_boundary(limit) and old @at <= limit { result and @at == limit }
    }
  }

  claim every log: LogText {
    if succeeds and is_reading(old self, log) { has_read_on(self, old self, log) }
  }

  claim every log: LogText {
    if succeeds and is_reading(old self, log) { has_tracked(self, old self, log) }
  }

  while @at < limit {
    invariant every log: LogText {
      if is_reading(old self, log) {
        is_sound(self, log) and if log.is_boundary(limit) and old @at <= limit { @at <= limit }
      }
    }

    invariant every log: LogText {
      if is_reading(old self, log) { has_read_on(self, old self, log) }
    }

    invariant every log: LogText {
      if is_reading(old self, log) { has_tracked(self, old self, log) }
    }

    if not @read_line() { return false }
  }

  true
}

fn Search.read_line(edit self) -> Bool {
  claim every log: LogText {
    if succeeds and is_reading(old self, log) {
      is_sound(self, log)
        and result == (log.end_of_line(old @at) is not none)
        and @at == (log.end_of_line(old @at) else old @at)
    }
  }

  claim if succeeds { extends(@tally, old @tally, old @at) }
  claim every log: LogText {
    if succeeds and is_reading(old self, log) { accounts_for(@tally, log, old @at, @at) }
  }

  claim every log: LogText {
    if succeeds
        and is_reading(old self, log)
        and (is_tight(old @tally, log, old @at) or (result and log.is_in(@tally.window, old @at))) {
      is_tight(@tally, log, @at)
    }
  }

  claim every log: LogText {
    if succeeds
        and is_reading(old self, log)
        and log.is_unambiguous()
        and has_judged_all(old @tally, log, old @at) {
      has_judged_all(@tally, log, @at)
    }
  }

  claim every log: LogText {
    if succeeds and is_reading(old self, log) { has_tracked(self, old self, log) }
  }

  end = @lines.end_of_line(@at) else return false
  prove every log: LogText {
    if is_reading(old self, log) { log.has_no_stamp(@at + 1, end) }
  }

  if @read_stamp(@at, end - 1) is some(reading) {
    @tally.add(@at, reading)
    if @first_stamp is none { @first_stamp = (@at, reading.earlier) }
  }

  if @lines.bytes_from(end - 1, 1)[0] == 0 { @tally.add_zeros() }
  @at = end
  true
}

// Looks at the first stamped lines that start between the two offsets. It takes several, so that
// one late line can't make the search jump over the window.
fn Search.sample(edit self, after: Size, before: Size) -> Sample? {
  claim every log: LogText {
    if succeeds and is_reading(old self, log) and @start <= after {
      is_sound(self, log)
        and if result is some(found) {
          is_true_sample(found, log)
            and after < found.at
            and if log.is_boundary(before) { found.end <= before }
        }
    }
  }

  var at = try @lines.end_of_line(after), limit = before, sample: Sample? = none
  while at < limit {
    invariant after < at and limit <= before
    invariant every log: LogText {
      if is_reading(old self, log) and @start <= after {
        is_sound(self, log)
          and log.is_boundary(at)
          and if sample is some(found) {
            is_true_sample(found, log)
              and after < found.at
              and found.end <= at
              and if log.is_boundary(before) { found.end <= before }
          }
      }
    }

    end = @lines.end_of_line(at) else break
    if @read_stamp(at, end - 1) is some(reading) {
      so_far = sample else Sample { at, end, latest: reading.later, is_ambiguous: false }
      limit = min(before, so_far.at + @query.sampling.sample_bytes)
      sample = Sample {
        at: so_far.at,
        end,
        latest: max(so_far.latest, reading.later),
        is_ambiguous: so_far.is_ambiguous or reading.is_ambiguous(),
      }
    }

    at = end
  }

  sample
}

fn Search.read_stamp(edit self, start: Size, end: Size) -> Reading? {
  claim every log: LogText {
    if succeeds and is_reading(old self, log) {
      @lines.is_of(log.contents)
        and if log.is_boundary(start) and log.end_of_line(start) == end + 1 {
          result == log.time_at(start)
        }
    }
  }

  @calendar.read(@lines.head(start, end))
}

fn Search.outcome(edit self, is_sampled: Bool) -> Outcome {
  findings = @findings(is_sampled)

  // A file with no entries is no log, unless it has only begun to write its first line.
  may_be_log = findings is not none or @at == @start
  unfinished_line = if may_be_log { @unfinished_line(findings?.range) } else { none }
  Outcome { findings, unfinished_line }
}

fn Search.findings(self, is_sampled: Bool) -> Findings? {
  claim every log: LogText {
    if is_sound(self, log) and log.end_of_line(@at) is none {
      match result {
        some(findings) => findings.has_whole_lines(log) and findings.has_true_times(log, @query)
        none => log.has_no_stamp(log.start, log.size)
      }
    }
  }

  claim if result is some(findings) {
    (findings.step_back is not none) == @tally.is_out_of_order()
      and findings.period == @tally.period
      and findings.is_sampled == is_sampled
  }

  claim every log: LogText {
    if is_sound(self, log)
        and log.end_of_line(@at) is none
        and is_complete(self, log)
        and result is some(findings) {
      findings.has_all_of(log, @query.window)
    }
  }

  claim every log: LogText {
    if is_sound(self, log)
        and log.end_of_line(@at) is none
        and log.is_orderly(@query.jitter)
        and tracks_all(self, log)
        and result is some(findings) {
      findings.has_each_tear(log, @query.window)
    }
  }

  prove every log: LogText {
    if is_sound(self, log) and log.end_of_line(@at) is none { log.has_no_stamp(@at, log.size) }
  }

  text = Range { start: @start, end: @at }
  (first_stamp_at, first_stamp) = try @first_stamp
  Findings {
    text,
    first_stamp_at,
    first_stamp,
    period: try @tally.period,
    range: range_to_read(@tally, text, first_stamp_at),
    period_in_window: @tally.found?.period,
    minutes: @tally.covered_minutes(),
    tears: @tally.tears,
    step_back: if @tally.is_out_of_order() { @tally.largest_step_back } else { none },
    is_sampled,
  }
}

// Lines above the first stamp, such as a header, go with the first entry.
fn range_to_read(tally: Tally, text: Range, first_stamp_at: Size) -> Range? {
  claim if tally.is_out_of_order() { result == text }

  if tally.is_out_of_order() { return text }
  found = try tally.found
  Range {
    start: if found.start == first_stamp_at { text.start } else { found.start },
    end: found.end else text.end,
  }
}

// A line with no stamp belongs to the window if the entry above it is listed.
fn Search.unfinished_line(edit self, range: Range?) -> Range? {
  line = Range { start: @at, end: @lines.size }
  if @lines.head(line.start, line.end).is_empty() { return none }
  belongs = match @read_stamp(line.start, line.end) {
    some(reading) => @query.window.has(reading.earlier) or @query.window.has(reading.later)
    none => range?.end == line.start
  }

  if belongs { line } else { none }
}
