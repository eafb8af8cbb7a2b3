// Decides which timestamp in a line is the line's own.
import ./formats { Stamp }
import ./labels { Label }

// A host, a level or a thread may come before the stamp. Any later, and it's part of the message.
const max_words_before = 3

const time_fields: List<Text> = [
  "time",
  "timestamp",
  "ts",
  "t",
  "@timestamp",
  "@t",
  "$date",
  "datetime",
  "asctime",
  "time_local",
  "time_iso8601",
]

const quotes_and_spaces = ascii_set("\" ")
const quotes_and_backslashes = ascii_set("\"\\")
const quotes_and_brackets = ascii_set("\"[]\{}")

const name_characters =
  ascii_set_where(c => c is 'a'..='z' | 'A'..='Z' | '0'..='9' | '_' | '-' | '.' | '@')

// Returns none for a line that continues the entry above it, as those of a stack trace do.
pub fn find(line: [u8]) -> Stamp? {
  if line.has(escape) { find_in_plain(without_colors(line)) } else { find_in_plain(line) }
}

const escape: u8 = 0x1b
const color_numbers = ascii_set("0123456789;:")

// A color code is an escape, a bracket, some numbers and a letter.
fn without_colors(line: [u8]) -> List<u8> {
  var plain = List<u8>()
  for index, piece in line.split(escape).list() {
    code_size = if index > 0 and piece.starts_with("[") {
      piece.skip(1, color_numbers) + 1
    } else {
      0
    }

    plain.extend(piece[min(code_size, piece.size)..])
  }

  plain
}

fn find_in_plain(line: [u8]) -> Stamp? {
  if line.starts_with("\t") or line.starts_with("  ") { return none }
  if line.starts_with("\{") { return in_json(line) else among_first_words(line) }

  // Most lines begin with their stamp, and needn't be searched for a label.
  if formats.read_calendar(line) is some(stamp) and not labels.may_begin_with_client(line) {
    return stamp
  }

  if labels.find(line) is some(label) { return in_labeled(line, label) }
  in_logfmt(line) else among_first_words(line) else leading_epoch(line) else in_later_field(line)
}

// A label's stamp only gives way to that of a program that passed the line on, or that quotes it.
fn in_labeled(line: [u8], label: Label) -> Stamp {
  prefix = line[..label.start]
  is_quoted = ends_in_quoted_value(line[..label.at])
  in_logfmt(if is_quoted { line } else { prefix })
    else among_first_words(prefix)
    else epoch_before(label, line)
    else (if is_quoted { in_later_field(line, skips_quoted: true) } else { none })
    else label.stamp
}

// Like any date, a label's outranks a leading epoch if it's in the first words.
fn epoch_before(label: Label, line: [u8]) -> Stamp? {
  epoch = try leading_epoch(line[..label.start])
  words_before = line[..=label.at].words().count() - 1
  if words_before > max_words_before { epoch } else { none }
}

// Returns whether the text stops partway through a field such as `msg="two words"`.
fn ends_in_quoted_value(text: [u8]) -> Bool {
  var at = 0
  while text[at..].find_bytes("=\"") is some(distance) {
    at = end_of_string(text, at + distance + 1) else return true
  }

  false
}

// A tab only ends a word after a leading epoch. Without one, the date may be in any column.
fn among_first_words(line: [u8]) -> Stamp? {
  splits_at_tabs = leading_epoch(line) is not none
  var words = 0, previous: u8 = ' '
  for at, written in line {
    byte = if splits_at_tabs and written == '\t' { ' ' } else { written }
    if byte == ' ' and previous != ' ' { words += 1 }
    if words > max_words_before { break }
    starts_token = is_alphanumeric(byte) and not is_alphanumeric(previous)
    if starts_token and formats.read_calendar(line[at..]) is some(stamp) { return stamp }
    previous = byte
  }

  none
}

fn is_alphanumeric(byte: u8) -> Bool { byte.is_letter() or byte.is_digit() }

fn leading_epoch(line: [u8]) -> Stamp? { formats.read_epoch(line.strip_prefix("[") else line) }

// A nested time field is usually data, and only counts if the record has none of its own.
fn in_json(line: [u8]) -> Stamp? {
  var at = 0, depth = 0, nested: Stamp? = none
  while line[at..].find_in(quotes_and_brackets) is some(distance) {
    start = at + distance
    if line[start] != '"' {
      depth += if line[start] is '{' | '[' { 1 } else { -1 }
      at = start + 1
      continue
    }

    at = end_of_string(line, start) else break
    value = line[at..].strip_prefix(":") else continue
    stamp = time_in_field(line[start + 1..at - 1], value) else continue
    if depth == 1 { return stamp }
    nested = nested else stamp
  }

  nested
}

// Reads fields such as `level=info msg="two words"` for as long as the line has nothing else.
fn in_logfmt(line: [u8]) -> Stamp? {
  var rest = line
  loop {
    name = rest[..rest.skip(0, name_characters)]
    value = try rest[name.size..].strip_prefix("=")
    if time_in_field(name, value) is some(stamp) { return stamp }
    quoted = if value.starts_with("\"") { try end_of_string(value, 0) } else { 0 }
    rest = (try value[quoted..].cut(' ').1).trim_start()
  }
}

// Finds a field such as `time=2027-01-07T14:03:22Z` after other words.
fn in_later_field(line: [u8], skips_quoted: Bool = false) -> Stamp? {
  var rest = line
  while rest.cut('=') is (before, some(value)) {
    if time_in_field(before.cut_last(' ').1 else before, value) is some(stamp) { return stamp }
    quoted = if skips_quoted and value.starts_with("\"") { try end_of_string(value, 0) } else { 0 }
    rest = value[quoted..]
  }

  none
}

// `value` runs to the end of the line.
fn time_in_field(name: [u8], value: [u8]) -> Stamp? {
  if not time_fields.any(field => field.bytes == name) { return none }
  text = value[value.skip(0, quotes_and_spaces)..]
  formats.read_calendar(text) else formats.read_epoch(text) else labels.read_bracketed(text)
}

// Returns the offset after the quote that closes the one at `start`.
fn end_of_string(text: [u8], start: Size) -> Size? {
  var at = start + 1
  while at < text.size {
    at += try text[at..].find_in(quotes_and_backslashes)
    if text[at] == '"' { return at + 1 }
    at += 2
  }

  none
}
