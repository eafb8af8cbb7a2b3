import system { FakeDisk }
import zone
import ./helpers { at, berlin, file_of, line_at, moment, ticks }
import ./window { minute_of }

with Fs, Disk, FileInfo, FileControl = FakeDisk.new()

// These make the search skip in files of a few lines.
const sparse = Sampling { min_samples: 1, sample_bytes: 1, read_whole_up_to: 0 }

fn seconds(from: Int, to: Int) -> Window {
  Window { from: at("14:00:00") + 1s * from, to: at("14:00:00") + 1s * to }
}

fn outcome_of(text: Str, query: Query, local: zone.Zone = zone.Zone.new_utc()) -> Outcome {
  file = file_of(text)
  search(Lines.new(file, text.size), 0, Calendar.new(local, at("18:00:00")), query)
}

fn search_text(text: Str, query: Query, local: zone.Zone = zone.Zone.new_utc()) -> Findings? {
  outcome_of(text, query, local).findings
}

type Second = Int where -30 <= it <= 600
type Lateness = Int where 0 <= it <= 3
type SampleBytes = Int where 1 <= it <= 100

table Pause | seconds: Int {
  tie       | 0
  second    | 1
  short     | 20
  minute    | 60
  long      | 150
}

// A run of entries, each of which is a stamped line and perhaps a stack trace.
data Burst { pause: Pause, count: Lateness, lateness: Lateness, has_trace: Bool }

test "the search agrees with reading every line" (
  bursts: [Burst],
  edges: (Second, Second),
  has_jitter: Bool,
  sample_bytes: SampleBytes,
  is_unfinished: Bool,
) {
  (from, to) = (min(edges.0, edges.1), max(edges.0, edges.1))
  var text = "", clock = 0, expected: Range? = none, minutes = Set<Int>()
  for burst in bursts {
    for _ in 0..=2 * burst.count {
      clock += burst.pause.seconds
      second = if has_jitter and clock % 2 == 0 { clock - burst.lateness } else { clock }
      start = text.size
      text.add(line_at(second))
      if burst.has_trace { text.add("\tat main\n\n") }
      if from <= second < to {
        expected = Range { start: expected?.start else start, end: text.size }
        minutes.add(minute_of(at("14:00:00")) + (second + 60) / 60 - 1)
      }
    }
  }

  if is_unfinished { text.add(line_at(clock).trim()) }
  jitter = if has_jitter { 3s } else { 0s }
  query = Query { window: seconds(from, to), jitter, sampling: Sampling { ..sparse, sample_bytes } }
  findings = search_text(text, query)
  expect (findings is none) == bursts.is_empty()
  expect findings?.range == expected
  expect (findings?.minutes else Set()) == minutes
}

test "in any order, a range is whole lines, and is all of them if disorder was found" (
  times: [Second],
  from: Second,
) {
  text = times.map(second => line_at(second)).join("") + "cut sho"
  findings =
    search_text(text, Query { window: seconds(from, from + 90), sampling: sparse }) else return
  if findings.range is some(range) {
    expect range.start < range.end and range.start % 26 == 0 and range.end % 26 == 0
  }

  if findings.step_back is not none {
    expect not times.is_sorted()
    expect findings.range == Range { start: 0, end: 26 * times.size }
  }
}

table Step | minutes: Int {
  tie      | 0
  short    | 1
  long     | 20
}

type Minute = Int where 0 <= it <= 200

// The proofs about minutes and sampling leave this hour out. Berlin's clocks show 02:00 at 00:00
// UTC, and again at 01:00.
test "through the repeated hour, a line is listed by either time and counted by its real one" (
  steps: [Step; 20],
  edges: (Minute, Minute),
  sample_bytes: SampleBytes,
) {
  start = moment("2026-10-24T23:20:00Z")
  (from, to) = (min(edges.0, edges.1), max(edges.0, edges.1) + 1)
  var text = "", clock = 0, expected: Range? = none, minutes = Set<Int>()
  for step in steps {
    clock += step.minutes
    offset = text.size
    text.add("{berlin().format("%F %T", start + 1m * clock)} tick\n")
    other = match clock {
      40..=99 => clock + 60
      100..=159 => clock - 60
      else => clock
    }

    if from <= clock < to { minutes.add(minute_of(start) + clock) }
    if from <= clock < to or from <= other < to {
      expected = Range { start: expected?.start else offset, end: text.size }
    }
  }

  window = Window { from: start + 1m * from, to: start + 1m * to }
  sampling = each(Sampling {}, Sampling { ..sparse, sample_bytes })
  findings = search_text(text, Query { window, sampling }, berlin()) else panic("no stamps")
  expect findings.step_back is none
  expect findings.range == expected
  expect findings.minutes == minutes
}

type RepeatedMinute = Int where 0 <= it < 120

// Minutes count from the first time that the clocks show 02:00.
test "a file that begins in the repeated hour covers both readings, unless it steps back there" (
  first: RepeatedMinute,
  steps: [Step],
  edges: (Minute, Minute),
) {
  start = moment("2026-10-25T00:00:00Z")
  written = List.filled_by(steps.size + 1, n => first + steps[..n].sum(step => step.minutes))
  shown = written.filter(minute => minute < 120).map(minute => minute % 60)
  both = if shown.is_sorted() { shown + shown.map(minute => minute + 60) } else { [] }

  (from, to) = (min(edges.0, edges.1), max(edges.0, edges.1) + 1)
  text = written.map(minute => berlin().format("%F %T tick\n", start + 1m * minute)).join("")
  window = Window { from: start + 1m * from, to: start + 1m * to }
  expected = (written + both).filter(minute => from <= minute < to)
  expect search_text(text, Query { window, sampling: each(Sampling {}, sparse) }, berlin())?.minutes
    == Set.of(expected.map(minute => minute_of(start) + minute))
}

test "in a file's opening hour, jitter is no step back, and nor is a step in another hour" {
  (later_lines, jitter, is_covered) = each(
    ("2026-10-25 02:30:00\n", 5s, true),
    ("2026-10-25 02:30:00\n", 4s, false),
    ("2026-10-25 03:10:00\n2026-10-25 02:40:00\n", 0s, false),
    ("2026-10-25 03:10:00\n2026-10-25 03:05:00\n", 0s, true),
    ("2026-10-25 01:31:00Z\n2026-10-25 02:32:00\n", 0s, true),
    ("2027-10-31 02:50:00\n2027-10-31 02:10:00\n", 0s, true),
  )

  from = moment("2026-10-25T01:30:00Z")
  query = Query { window: Window { from, to: from + 1m }, jitter }
  findings = search_text("2026-10-25 02:30:05\n{later_lines}", query, berlin())
  expect findings?.minutes.has(minute_of(from)) == is_covered
}

test "in the repeated hour, a small step back is still disorder" {
  text = "2026-10-25 02:30:05 tick\n2026-10-25 02:30:00 tick\n"
  expect search_text(text, Query { window: seconds(0, 9) }, berlin())?.step_back == 5s
}

test "in the repeated hour, a line's time is the one that's in the window" {
  text = "2026-10-25 02:50:00 tick\n2026-10-25 02:10:00 tick\n2026-10-25 02:11:00 unfinished"
  (first, second) = (moment("2026-10-25T00:10:00Z"), moment("2026-10-25T01:10:00Z"))
  from = each(first, second)
  outcome = outcome_of(text, Query { window: Window { from, to: from + 5m } }, berlin())
  expect outcome.findings?.period_in_window == Period { first: from, last: from }
  expect outcome.unfinished_line == Range { start: 50, end: text.size }
}

// The middle of the file is at its one late line.
test "one late line doesn't make the search jump over the window" {
  text = line_at(-900).repeat(150) + ticks(0, 51) + line_at(-800) + line_at(500).repeat(199)
  query = Query { window: seconds(0, 60), sampling: Sampling { ..sparse, sample_bytes: 60 } }
  expect search_text(text, query)?.minutes == Set.of([minute_of(at("14:00:00"))])
}

test "a large file is sampled and not read" {
  text = line_at(-5).repeat(100_000) + ticks(0, 120) + line_at(500).repeat(100_000)
  findings = try search_text(text, Query { window: seconds(30, 90) })
  expect findings.range == Range { start: 26 * 100_030, end: 26 * 100_090 }
  expect 64 <= Disk.read_at_yielding.calls.size <= 500
}

test "samples notice disorder far from the window, and then every minute is counted" {
  text = line_at(-900).repeat(30_000)
    + line_at(70)
    + line_at(-900).repeat(30_000)
    + line_at(-1000).repeat(3000)
    + line_at(200).repeat(30_000)
  findings = try search_text(text, Query { window: seconds(0, 120) })
  expect findings.range == Range { start: 0, end: text.size }
  expect findings.step_back == 1070s
  expect findings.minutes.keys() == [minute_of(at("14:01:00"))]
}

test "a header goes with the first entry" {
  text = "# fields\n" + ticks(0, 2)
  expect search_text(text, Query { window: seconds(0, 1) })?.range == Range { start: 0, end: 35 }
  expect search_text(text, Query { window: seconds(1, 2) })?.range == Range { start: 35, end: 61 }
}

fn unfinished_after_one_line(rest: Str, window: Window) -> Range? {
  outcome_of(line_at(0) + rest, Query { window }).unfinished_line
}

test "an unfinished line is pointed out if it belongs to the window" {
  expect unfinished_after_one_line(line_at(5).trim(), seconds(5, 9)) == Range { start: 26, end: 51 }
  expect unfinished_after_one_line("\tat ma", seconds(0, 9)) == Range { start: 26, end: 32 }
  expect unfinished_after_one_line(line_at(9).trim(), seconds(0, 9)) is none
  expect unfinished_after_one_line("\tat ma", seconds(5, 9)) is none
  expect unfinished_after_one_line(each("", "\0\0"), seconds(0, 9)) is none
}
