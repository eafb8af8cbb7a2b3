// Cuts one drawn stream of lines into files that overlap, and compares the survey with a plain
// model that's written from SPEC.md and NOTES.md. The model knows each line's time, and reads no
// file.
import io
import system { FakeDisk }
import time
import unix { FakeProcess }
import ./destination { Destination }
import ./exclusions { Pattern }
import ./helpers { at, line_at }
import ./report { Coverage, GapKind, Read }
import ./request { Request }
import ./search { Query, Sampling }
import ./survey
import ./survey_helpers { request_for }
import ./window { Window }

with Fs, Disk, FileInfo, FileControl = FakeDisk.new(), Process = FakeProcess.new()

table Pause | seconds: Int {
  second    | 1
  tie       | 0
  short     | 19
  minute    | 60
  long      | 150
}

table Lateness | seconds: Int {
  on_time      | 0
  jittery      | 2
  disordered   | 70
}

table Length | bytes: Size {
  short      | 0
  medium     | 7
  long       | 300
}

// A crash leaves zeros after an entry's last line feed, or in place of it.
type Crash = between_lines | in_line

type TraceLines = Int where 0 <= it <= 2
type Position = Int where 0 <= it <= 12
type Second = Int where -60 <= it <= 700

// A stamped line, and its stack trace. Only one entry in four may be late, so that many files are
// in order. As few may end in a crash.
data Entry {
  pause: Pause,
  lateness: (Lateness, Bool, Bool),
  length: Length,
  trace_lines: TraceLines,
  crash: (Crash, Bool, Bool),
}

// A header is the same in each file that has one. A torn file begins in the middle of a line.
type Opening = plain | header | torn | hole

// A file holds the stream between two positions, which are twelfths of its lines.
data Stretch { ends: (Position, Position), opening: Opening, is_unfinished: Bool }

// `second` counts from 14:00. A line's `number` is its place in the stream, and a header has none.
data Line { text: Text, second: Int?, number: Int? }

fn stream_of(entries: [Entry], max_lateness: Lateness) -> List<Line> {
  var lines = List<Line>(), clock = 0
  for entry in entries {
    clock += entry.pause.seconds
    lateness = if entry.lateness is (late, true, true) { late.seconds } else { 0 }
    second = clock - min(lateness, max_lateness.seconds)
    text = line_at(second).replace("tick", "entry {lines.size}{"x".repeat(entry.length.bytes)}")
    lines.push(Line { text, second, number: lines.size })
    for _ in 0..entry.trace_lines {
      lines.push(Line { text: "\tat frame {lines.size}\n", second: none, number: lines.size })
    }

    if entry.crash is (crash, true, true) {
      if crash is :between_lines {
        lines.push(Line { text: "", second: none, number: lines.size })
      }

      edit last = lines[lines.size - 1]
      last.text = last.text.trim_suffix("\n") + "\0\0\0"
    }
  }

  lines
}

data File { name: Text, hole_bytes: Size, has_header: Bool, lines: List<Line>, unfinished: Text }

fn file_from(name: Str, stretch: Stretch, stream: [Line]) -> File {
  (a, b) = stretch.ends
  (first, end) = (min(a, b) * stream.size / 12, max(a, b) * stream.size / 12)
  var lines = copy stream[first..end]
  if stretch.opening is :header {
    lines.insert(0, Line { text: "# time, level and message\n", second: none, number: none })
  }

  if stretch.opening is :torn and first > 0 {
    lines.insert(0, Line { text: stream[first - 1].text.last_bytes(4), second: none, number: none })
  }

  // Zeros at a file's start are a hole, and those at its end finish no line.
  var hole_bytes = if stretch.opening is :hole { 37 } else { 0 }
  if lines.first()?.text.starts_with("\0") == true { hole_bytes += lines.remove(0).text.size }
  var unfinished: Text = if stretch.is_unfinished {
    stream.get(end)?.text.trim_end() else ""
  } else {
    ""
  }

  if unfinished.is_empty() and lines.last()?.text.ends_with("\0") == true {
    unfinished = lines.remove(lines.size - 1).text
  }

  File { name, hole_bytes, has_header: stretch.opening is :header, lines, unfinished }
}

fn File.text(self) -> Text { @lines.map(line => copy line.text).join("") }

fn File.save(self) {
  io.save("./logs/{@name}", "\0".repeat(@hole_bytes) + @text() + @unfinished)
}

// The offset of each line, and of the end of the last.
fn File.boundaries(self) -> List<Int> {
  List.filled_by(@lines.size + 1, n => @hole_bytes + @lines[..n].sum(line => line.text.size))
}

fn seconds_in(lines: [Line]) -> List<Int> { lines.filter_map(line => line.second) }

// The time of the entry that the line at `index` belongs to.
fn File.entry_second(self, index: Size) -> Int? {
  seconds_in(@lines[..=index]).last() else seconds_in(@lines).first()
}

// The window is from `from` up to `to`. Excluded files aren't among the `files`.
data World { files: List<File>, from: Int, to: Int, jitter: Int, has_excluded: Bool = false }

fn World.has(self, second: Int) -> Bool { @from <= second < @to }

fn World.is_out_of_order(self, file: File) -> Bool {
  seconds = seconds_in(file.lines)
  any index, second in seconds { seconds[..index].any(earlier => earlier - second > @jitter) }
}

// The lines above the file's first stamp may be the rest of the window's last entry.
fn World.goes_on_in(self, file: File) -> Bool {
  all = @files.map(each => seconds_in(each.lines))
  next = all.filter_map(seconds => seconds.first()).filter(first => first >= @to).min()
  all.any(seconds => seconds.any(line => @has(line)))
    and not all.any(seconds => seconds.any(line => line < @to) and seconds.any(line => line >= @to))
    and next is not none
    and seconds_in(file.lines).first() == next
}

// The lines that would be listed if no other file had them, by their indexes.
fn World.wanted(self, file: File) -> List<Int> {
  all = List.filled_by(file.lines.size, index => index)
  if @is_out_of_order(file) { return all }
  if @goes_on_in(file) {
    return all.filter(index => seconds_in(file.lines[..=index]).is_empty())
  }

  inside = all.filter(index => file.entry_second(index) is some(second) and @has(second))
  (some(first), some(last)) = (inside.first(), inside.last()) else return []
  copy all[first..=last]
}

// The file has entries on both sides of a gap, and no zeros where it passes from one side to the
// other. With jitter, it may pass over a very short gap more than once.
fn World.is_silent(self, file: File, from: Int, to: Int) -> Bool {
  seconds = seconds_in(file.lines)
  if not (seconds.any(line => line < from) and seconds.any(line => line >= to)) { return false }
  not @is_out_of_order(file) and not any index, line in file.lines {
    line.text.has(0)
      and seconds_in(file.lines[..=index]).last() is some(above)
      and seconds_in(file.lines[index + 1..]).first() is some(below)
      and (above < from) != (below < from)
  }
}

// The file's only line is unfinished, and was written in the window.
fn World.has_only_begun(self, file: File) -> Bool {
  file.lines.is_empty()
    and time.parse(file.unfinished.cut(' ').0) is some(written)
    and moment_at(@from) <= written < moment_at(@to)
}

// The kind of gap that a second of the window is in, if any.
fn World.gap_at(self, second: Int) -> GapKind? {
  minute = second.floor_div(60)
  for file in @files {
    if seconds_in(file.lines).any(line => @has(line) and line.floor_div(60) == minute) {
      return none
    }
  }

  // The gap runs as far as the nearest minutes that have lines, or the window's edges.
  covered = @files.flat_map(file => seconds_in(file.lines)).filter(line => @has(line))
  from = covered.filter(line => line < second).max().map(line => 60 * line.floor_div(60) + 60)
  to = covered.filter(line => line > second).min().map(line => 60 * line.floor_div(60))
  if @files.any(file => @is_silent(file, from else @from, to else @to)) { return :silence }

  has_unsearched = @files.any(file => {
    seconds_in(file.lines).is_empty()
      and not @has_only_begun(file)
      and (file.text() + file.unfinished).bytes.any(byte => byte != 0)
  })

  if has_unsearched or @has_excluded { :unknown } else { :lost }
}

fn moment_at(second: Int) -> Moment { at("14:00:00") + 1s * second }

fn read_of(file: File, coverage: Coverage) -> Read? {
  for item in coverage.reading_list {
    if item is :read(each) and each.file.ends_with("/{file.name}") { return each }
  }

  none
}

// The indexes of the lines that the reading list sends me to.
fn listed_in(file: File, coverage: Coverage) -> List<Int> {
  each = read_of(file, coverage) else return []
  boundaries = file.boundaries()
  first = boundaries.find(each.bytes.start) else panic("a range starts inside a line")
  end = boundaries.find(each.bytes.end) else panic("a range ends inside a line")
  List.filled_by(end - first, n => first + n)
}

fn expect_right_ranges(world: World, coverage: Coverage) {
  read_out =
    world.files.flat_map(file => listed_in(file, coverage).map(n => copy file.lines[n].text))
  for file in world.files {
    (wanted, listed) = (world.wanted(file), listed_in(file, coverage))

    // A torn line may be listed as the end of a whole one.
    expect wanted.all(n => read_out.any(text => text.ends_with(file.lines[n].text)))
    expect listed.all(n => wanted.has(n))

    each = read_of(file, coverage) else continue
    expect not listed.is_empty()
    expect (each.step_back is not none) == world.is_out_of_order(file)
    if world.is_out_of_order(file) { expect listed == wanted }
  }
}

fn numbers_in(lines: [Line]) -> List<Int> { lines.filter_map(line => line.number) }

fn File.from_first_stamp(self) -> List<Int> {
  numbers_in(@lines[@lines.find_where(line => line.second is not none) else @lines.size..])
}

// These are the cases that NOTES.md gives, in which two files may both list a line of the stream.
fn World.may_repeat(self, a: File, b: File, number: Int) -> Bool {
  (in_a, in_b) = (a.from_first_stamp(), b.from_first_stamp())
  (is_a_whole, is_b_whole) = (@is_out_of_order(a), @is_out_of_order(b))

  // One shared line is no evidence of copying, unless it begins both files.
  if in_a.count(each => in_b.has(each)) < 2 and in_a.first() != in_b.first() { return true }

  // Neither file may be cut, and neither has all of the other.
  if is_a_whole and is_b_whole {
    return not a.text().contains(b.text()) and not b.text().contains(a.text())
  }

  // An end is only cut at a stamp, so what's above the other file's first stamp may stay.
  if not in_a.has(number) or not in_b.has(number) {
    return is_a_whole or is_b_whole or a.has_header or b.has_header
  }

  // A range is one piece, so nothing is cut from between a file's header and its own last lines.
  (is_a_whole and b.has_header and in_b.last() != in_a.last() and in_b.has(in_a[in_a.size - 1]))
    or (is_b_whole
      and a.has_header
      and in_a.last() != in_b.last()
      and in_a.has(in_b[in_b.size - 1]))
}

fn expect_no_repeats(world: World, coverage: Coverage) {
  listed = world.files.map(file => listed_in(file, coverage).filter_map(n => file.lines[n].number))
  for b in 0..listed.size {
    for a in 0..b {
      repeated = listed[a].filter(number => listed[b].has(number))
      expect repeated.all(number => world.may_repeat(world.files[a], world.files[b], number))
    }
  }
}

fn expect_right_gaps(world: World, coverage: Coverage) {
  for minute in world.from.floor_div(60)..world.to.ceil_div(60) {
    for second in [max(60 * minute, world.from), min(60 * minute + 59, world.to - 1)] {
      kinds = coverage.reading_list.filter_map(item => {
        if item is :gap(gap) and gap.window.has(moment_at(second)) { gap.kind } else { none }
      })

      expect kinds.size <= 1 and kinds.first() == world.gap_at(second)
    }
  }
}

// The list is in the order of time. A range's times are those of its own lines in the window. A
// line that wasn't sampled may be outside them by `slack` seconds.
fn expect_right_times(world: World, coverage: Coverage, slack: Int) {
  starts = coverage.reading_list.map(item => match item {
    :read(each) => each.period?.first else moment_at(world.to)
    :gap(gap) => gap.window.from
  })

  expect starts.is_sorted()
  is_continued = coverage.reading_list.map(item => {
    item is :read(each) and each.period is none and each.step_back is none
  })

  expect is_continued.is_sorted()
  for file in world.files {
    if read_of(file, coverage) is some(each) and not world.is_out_of_order(file) {
      expect (each.period is none) == world.goes_on_in(file)
    }

    lines = listed_in(file, coverage).map(n => copy file.lines[n])
    seconds = seconds_in(lines).filter(second => world.has(second))
    (some(first), some(last)) = (seconds.min(), seconds.max()) else continue
    period = read_of(file, coverage)?.period else panic("a range has no times")
    expect seconds.any(second => period.first == moment_at(second) and second <= first + slack)
    expect seconds.any(second => period.last == moment_at(second) and second >= last - slack)
  }
}

// The saved file has each row's lines in turn, and the row says where they begin.
fn expect_right_copy(world: World, coverage: Coverage) {
  var expected = ""
  for item in coverage.reading_list {
    :read(each) = item else continue
    file = world.files.first_where(it => each.file == "logs/{it.name}") else panic("no such file")
    expect each.saved_at == expected.size
    for n in listed_in(file, coverage) { expected.add(file.lines[n].text) }
  }

  if expected.is_empty() {
    expect coverage.saved_as is none and not io.exists("kept/001-app.log")
  } else {
    expect coverage.saved_as == report.SavedFile { name: "001-app.log", size: expected.size }
    expect io.read_text("kept/001-app.log") == expected
  }
}

test "however a stream is written, split and copied, the report agrees with a plain model" (
  entries: [Entry; 10],
  stretches: [Stretch; 4],
  edges: (Second, Second),
  max_lateness: Lateness,
  has_jitter: Bool,
  is_sampled: Bool,
  are_excluded: [Bool; 4],
) {
  set_time_limit(120s)
  stream = stream_of(entries, max_lateness)
  world = World {
    files: List.filled_by(4, n => file_from("app.log.{n}", stretches[n], stream)),
    from: min(edges.0, edges.1) - 30,
    to: max(edges.0, edges.1) + 30,
    jitter: if has_jitter { Lateness.jittery.seconds } else { 0 },
  }

  io.make_folders("logs")
  io.save("logs/app.log", "")
  for file in world.files { file.save() }

  // Samples may miss disorder, as README.md says, so they're only taken if there's none.
  may_skip = is_sampled and not world.files.any(file => world.is_out_of_order(file))
  sampling = if may_skip {
    Sampling { min_samples: 1, sample_bytes: 1, read_whole_up_to: 0 }
  } else {
    Sampling {}
  }

  window = Window { from: moment_at(world.from), to: moment_at(world.to) }
  query = Query { window, jitter: 1s * world.jitter, sampling }
  request = request_for(["logs"], query)
  [coverage] = survey.run(request).services else panic("not one service")
  expect_right_ranges(world, coverage)
  expect_no_repeats(world, coverage)
  expect_right_gaps(world, coverage)
  expect_right_times(world, coverage, slack: if may_skip { world.jitter } else { 0 })

  folder = Destination { path: "kept", name: "kept", limit: 1 << 30 }
  saved = survey.run(Request { ..request, destination: folder }).services[0]
  expect_right_ranges(world, saved)
  expect_right_copy(world, saved)

  // With some files excluded, the report is right about the others, and nothing else is saved.
  io.remove_tree("kept")
  excluded =
    world.files.filter(file => any n in 0..4 { are_excluded[n] and file == world.files[n] })
  rest = World {
    ..world,
    files: world.files.filter(file => not excluded.has(file)),
    has_excluded: not excluded.is_empty(),
  }

  patterns: List<Pattern> = excluded.map(file => copy file.name)
  narrowed = survey.run(Request { ..request, patterns, destination: folder })
  expect (narrowed.excluded else []) == excluded.map(file => "logs/{file.name}")
  expect_right_ranges(rest, narrowed.services[0])
  expect_no_repeats(rest, narrowed.services[0])
  expect_right_gaps(rest, narrowed.services[0])
  expect_right_copy(rest, narrowed.services[0])
}
