// Opens one file, works out what kind it is, and searches it if it's a plain text log.
import file_details
import io
import system { FsError }
import zone { Zone }
import ./dating { Calendar }
import ./entries { Entry }
import ./fingerprints { Fingerprint }
import ./holes { may_begin_text }
import ./lines { Lines, ends_line, line_endings }
import ./log_text { LogText }
import ./search { Findings, Query, Range }
import ./stamps

pub data Log {
  entry: Entry,
  contents: Contents,
  unfinished_line: Range? = none,    // after the last whole one, if it belongs to the window
  fingerprint: Fingerprint? = none,  // of the bytes that were searched
  has_shrunk: Bool = false,          // since the survey began
  is_next_to_go: Bool = false,       // in line for deletion at the next rotation
  repeats: List<Repeat> = [],
}

// Bytes that were taken off a log's range, because the file named `of` has them too.
pub data Repeat { bytes: Range, of: Text }

pub fn Log.name(self) -> Str { @entry.name }

pub fn Log.findings(self) -> read Findings? {
  if @contents is :log(findings) { findings } else { none }
}

// Each read of the file has agreed with `contents`.
pub spec fn Log.holds(self, contents: [u8]) -> Bool { io.holds(@entry.path.display(), contents) }

pub spec fn Log.range(self) -> Range? {
  if @contents is :log(findings) { findings.range } else { none }
}

// The range starts with the text or where a line ends, and ends where one does.
pub spec fn Log.is_aligned(self, contents: [u8]) -> Bool {
  if @contents is :log(findings) and findings.range is some(range) {
    range.start < range.end
      and ends_line(contents, range.end, contents.size)
      and (ends_line(contents, range.start, contents.size)
        or (range.start == findings.text.start and may_begin_text(contents, range.start)))
  }
}

// The same holds of the lines above the first stamp, if there are any.
pub spec fn Log.is_top_aligned(self, contents: [u8]) -> Bool {
  if @contents is :log(findings) {
    may_begin_text(contents, findings.text.start)
      and (findings.range is not some(range) or findings.text.start <= range.start)
      and (findings.first_stamp_at == findings.text.start
        or ends_line(contents, findings.first_stamp_at, contents.size))
  }
}

pub type Contents =
  | log(Findings)
  | just_begun  // Its only line is unfinished, and has a stamp in the window.
  | empty
  | unsearched(Obstacle)

pub type Obstacle =
  | excluded
  | compressed
  | binary
  | sparse
  | no_timestamps
  | link
  | special
  | failed(FsError)

// These begin the files of gzip, zstd, xz, lz4, zip, compress and bzip2.
const compression_marks: List<List<u8>> = [
  [0x1f, 0x8b],
  [0x28, 0xb5, 0x2f, 0xfd],
  [0xfd, '7', 'z', 'X', 'Z'],
  [0x04, 0x22, 0x4d, 0x18],
  ['P', 'K', 3, 4],
  [0x1f, 0x9d],
  ['B', 'Z', 'h'],
]

const opening_bytes = 4096

// The control characters, apart from a crash's zeros, spacing and the escape of a color code.
const binary_bytes = ascii_set_where(c => c < ' ' and c is not 0 | '\t'..='\r' | 0x1b)

// The findings are right about the first `size` bytes of `contents`, from the end of any hole.
spec fn is_right(findings: Findings, contents: [u8], size: Int, local: Zone, query: Query) -> Bool {
  any log: LogText {
    log.contents == contents
      and may_begin_text(contents, log.start)
      and log.size == size
      and identical(log.dating.zone, local)
      and findings.is_right_about(log, query)
  }
}

pub fn examine(entry: Entry, local: Zone, query: Query) -> Log {
  // If the file holds still, what's found is true of its bytes, and its range is whole lines.
  claim every contents: List<u8> {
    if io.holds(entry.path.display(), contents) and result.contents is :log(findings) {
      result.fingerprint is some(searched)
        and is_right(findings, contents, searched.size, local, query)
        and result.is_aligned(contents)
        and result.is_top_aligned(contents)
    }
  }

  // An empty file gets no note, so that mustn't be said of one with text.
  claim every contents: List<u8> {
    if io.holds(entry.path.display(), contents) and result.contents is :empty {
      result.fingerprint is some(searched) and may_begin_text(contents, searched.size)
    }
  }

  // An excluded file isn't searched, and no other is taken for one.
  claim (result.contents is :unsearched(:excluded)) == entry.is_excluded
  claim if entry.is_excluded { search.search never called and io.open never called }

  if entry.is_excluded { return Log { entry, contents: :unsearched(:excluded) } }
  if entry.kind is :link { return Log { entry, contents: :unsearched(:link) } }
  if entry.kind is not :file { return Log { entry, contents: :unsearched(:special) } }
  examine_file(entry, local, query) catch e {
    Log { entry, contents: :unsearched(:failed(e.reason)) }
  }
}

fn examine_file(entry: Entry, local: Zone, query: Query) -> Log {
  file = entry.open()
  fingerprint = fingerprints.of(file)
  (contents, unfinished_line) = contents_of(file, fingerprint.size, local, query)
  Log { entry, contents, unfinished_line, fingerprint }
}

// Also returns the file's unfinished line.
fn contents_of(file: io.File, file_size: Size, local: Zone, query: Query) -> (Contents, Range?) {
  claim every contents: List<u8> {
    if succeeds and io.holds(file.name, contents) and result.0 is :log(findings) {
      is_right(findings, contents, file_size, local, query)
    }
  }

  claim every contents: List<u8> {
    if succeeds and io.holds(file.name, contents) and result.0 is :empty {
      may_begin_text(contents, file_size)
    }
  }

  details = file_details.metadata_of(file)
  var lines = Lines.new(file, file_size)
  start =
    holes.end_of_hole(edit lines, 512 * details.blocks) else return (:unsearched(:sparse), none)
  if start == lines.size { return (:empty, none) }

  if obstacle_at(edit lines, start) is some(obstacle) { return (:unsearched(obstacle), none) }

  calendar = Calendar.new(local, details.modified.moment())
  outcome = search.search(lines, start, calendar, query)
  findings = outcome.findings else {
    if outcome.unfinished_line is none { return (:unsearched(:no_timestamps), none) }
    return (:just_begun, outcome.unfinished_line)
  }

  prove every contents: List<u8> {
    if io.holds(file.name, contents) {
      findings.is_right_about(
        LogText { contents, start, size: file_size, dating: calendar.dating },
        query,
      )
    }
  }

  (:log(findings), outcome.unfinished_line)
}

// Searches some of a log's lines again.
pub fn Log.search_part(self, part: Range, local: Zone, query: Query) -> Findings? {
  file = @entry.open()
  stat = file.stat()
  calendar = Calendar.new(local, stat.modified.moment())

  // It takes the next byte to tell that zeros end the last line.
  size = if part.end < stat.size { part.end + 1 } else { part.end }
  search.search(Lines.new(file, size), part.start, calendar, query).findings
}

// What has become of a file since it was examined. One that's gone or can't be read has `moved`.
pub type Change = intact | shrank | moved

// Returns whether the file still has the text that was searched. A service that starts again may
// empty its log and write the same banner and the same trace, so the first stamp is compared too.
pub fn Log.is_still_in(self, file: io.File, local: Zone) -> Bool {
  (some(fingerprint), some(findings)) = (@fingerprint, @findings()) else return false
  if not fingerprint.holds(file) { return false }
  var lines = Lines.new(file, fingerprint.size)
  var calendar = Calendar.new(local, fingerprint.modified.moment())
  end = lines.end_of_line(findings.first_stamp_at) else return false
  calendar.read(lines.head(findings.first_stamp_at, end - 1))?.earlier == findings.first_stamp
}

// A zero byte alone doesn't make a file binary, since a crash can leave some in a log.
fn obstacle_at(edit lines: Lines, start: Size) -> Obstacle? {
  opening = opening_at(edit lines, start)
  if compression_marks.any(mark => opening.starts_with(mark)) { return :compressed }
  zero = try opening.find(0)
  if has_stamp(opening) { return none }
  if opening.find_in(binary_bytes) is not none { return :binary }

  // If a crash came before the first stamp, that may be any number of blocks further on.
  restart = holes.end_of_crash(edit lines, start + zero)
  if has_stamp(opening_at(edit lines, restart)) { none } else { :binary }
}

fn opening_at(edit lines: Lines, at: Size) -> List<u8> {
  size = min(opening_bytes, lines.size - at)
  copy lines.bytes_from(at, size)[..size]
}

fn has_stamp(text: [u8]) -> Bool {
  text.split_in(line_endings).any(line => stamps.find(line) is not none)
}
