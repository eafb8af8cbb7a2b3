// Decides which timestamp in a line is the line's own.
import ./formats { Stamp }
import ./labels { Label }

// A host, a level or a thread may come before the stamp. Any later, and it's part of the message.
const max_words_before = 3

const time_fields: List<Text> = [
  "time",
  "timestamp",
  "ts",
  "t",
  "@timestamp",
  "@t",
  "$date",
  "datetime",
  "asctime",
  "time_local",
  "time_iso8601",
]

const spaces = ascii_set(" ")
const spaces_and_tabs = ascii_set(" \t")
const whitespace = ascii_set_where(c => c.is_space())
const quotes_and_spaces = ascii_set("\" ")
const quotes_and_backslashes = ascii_set("\"\\")
const quotes_and_brackets = ascii_set("\"[]\{}")

const name_characters =
  ascii_set_where(c => c is 'a'..='z' | 'A'..='Z' | '0'..='9' | '_' | '-' | '.' | '@')

// Returns none for a line that continues the entry above it, as those of a stack trace do.
pub fn find(line: [u8]) -> Stamp? {
  if line.has(escape) { find_in_plain(without_colors(line)) } else { find_in_plain(line) }
}

const escape: u8 = 0x1b
const color_numbers = ascii_set("0123456789;:")

// A color code is an escape, a bracket, some numbers and a letter.
fn without_colors(line: [u8]) -> List<u8> {
  var plain = List<u8>()
  for index, piece in line.split(escape).list() {
    code_size = if index > 0 and piece.starts_with("[") {
      piece.skip(1, color_numbers) + 1
    } else {
      0
    }

    plain.extend(piece[min(code_size, piece.size)..])
  }

  plain
}

// This is the whole order of precedence. The first rule that finds a stamp decides.
fn find_in_plain(text: [u8]) -> Stamp? {
  if text.starts_with("\t") or text.starts_with("  ") { return none }
  if text.starts_with("\{") { return in_json(text) else among_first_words(text) }
  if leading_date(text) is some(stamp) { return stamp }

  line = Line.new(text)
  line.logfmt_field()
    else line.early_date()
    else line.early_epoch()
    else line.later_field()
    else line.label?.stamp
}

// This is a rule of its own, though it also spares most lines the search for a label. In
// "2027-01-07 14:03:22 - - [", the time of day would pass for a client, and `early_date` would then
// miss it. A date that's just one word may really be in a client's place, where it can be forged.
fn leading_date(text: [u8]) -> Stamp? {
  stamp = try formats.read_calendar(text)
  if labels.may_begin_with_client(text) { none } else { stamp }
}

// A line with a label is a web server's or an audit record, and has text that someone else chose.
// So the label's stamp only gives way to that of a program that passed the line on, which is in the
// `prefix`, or to that of a record that quotes it. With no label, the prefix is the whole text.
type Line { text: [u8], label: Label?, prefix: [u8], quotes_label: Bool }

inline fn Line.new(text: [u8]) -> Line {
  label = labels.find(text)
    else return Line { text, label: none, prefix: text, quotes_label: false }
  quotes_label = ends_in_quoted_value(text[..label.at])
  Line { text, label, prefix: text[..label.start], quotes_label }
}

fn Line.logfmt_field(self) -> Stamp? {
  in_logfmt(if @quotes_label { @text } else { @prefix })
}

fn Line.early_date(self) -> Stamp? { among_first_words(@prefix) }

// An epoch may be an id. So like any date in the first words, a label's there outranks it.
fn Line.early_epoch(self) -> Stamp? {
  epoch = try leading_epoch(@prefix)
  label = @label else return epoch
  var words_before = 0
  for at in 0..label.at {
    if ends_word(@text, at, whitespace) { words_before += 1 }
  }

  if words_before <= max_words_before { none } else { epoch }
}

// Finds a field such as `time=2027-01-07T14:03:22Z` after other words. Once a line has a label,
// only the fields of a record that quotes it can be trusted, and not what's in their quotes.
fn Line.later_field(self) -> Stamp? {
  if @label is not none and not @quotes_label { return none }
  var rest = @text
  while rest.cut('=') is (before, some(value)) {
    if time_in_field(before.cut_last(' ').1 else before, value) is some(stamp) { return stamp }
    rest = if @quotes_label { try after_any_string(value) } else { value }
  }

  none
}

// Returns whether the text stops partway through a field such as `msg="two words"`.
fn ends_in_quoted_value(text: [u8]) -> Bool {
  var at = 0
  while text[at..].find_bytes("=\"") is some(distance) {
    at = end_of_string(text, at + distance + 1) else return true
  }

  false
}

// A tab only ends a word after a leading epoch. Without one, the date may be in any column.
fn among_first_words(line: [u8]) -> Stamp? {
  separators = if leading_epoch(line) is none { spaces } else { spaces_and_tabs }
  var words_before = 0, at = 0
  while at < line.size and words_before <= max_words_before {
    if is_alphanumeric(line[at]) {
      if formats.read_calendar(line[at..]) is some(stamp) { return stamp }
      while at < line.size and is_alphanumeric(line[at]) { at += 1 }
    } else {
      if ends_word(line, at, separators) { words_before += 1 }
      at += 1
    }
  }

  none
}

fn is_alphanumeric(byte: u8) -> Bool { byte.is_letter() or byte.is_digit() }

// A stamp is in the first words if no more than `max_words_before` end before it.
fn ends_word(line: [u8], at: Size, separators: AsciiSet) -> Bool {
  at > 0 and separators.has(line[at]) and not separators.has(line[at - 1])
}

fn leading_epoch(line: [u8]) -> Stamp? { formats.read_epoch(line.strip_prefix("[") else line) }

// A nested time field is usually data, and only counts if the record has none of its own.
fn in_json(line: [u8]) -> Stamp? {
  var at = 0, depth = 0, nested: Stamp? = none
  while line[at..].find_in(quotes_and_brackets) is some(distance) {
    start = at + distance
    if line[start] != '"' {
      depth += if line[start] is '{' | '[' { 1 } else { -1 }
      at = start + 1
      continue
    }

    at = end_of_string(line, start) else break
    value = line[at..].strip_prefix(":") else continue
    stamp = time_in_field(line[start + 1..at - 1], value) else continue
    if depth == 1 { return stamp }
    nested = nested else stamp
  }

  nested
}

// Reads fields such as `level=info msg="two words"` for as long as the line has nothing else.
fn in_logfmt(line: [u8]) -> Stamp? {
  var rest = line
  loop {
    name = rest[..rest.skip(0, name_characters)]
    value = try rest[name.size..].strip_prefix("=")
    if time_in_field(name, value) is some(stamp) { return stamp }
    after = try after_any_string(value)
    rest = (try after.cut(' ').1).trim_start()
  }
}

// `value` runs to the end of the line.
fn time_in_field(name: [u8], value: [u8]) -> Stamp? {
  if not time_fields.any(field => field.bytes == name) { return none }
  text = value[value.skip(0, quotes_and_spaces)..]
  formats.read_calendar(text) else formats.read_epoch(text) else labels.read_bracketed(text)
}

// Passes over the quoted string that `value` may begin with. Returns none if it isn't closed.
fn after_any_string(value: [u8]) -> [u8]? {
  if value.starts_with("\"") { value[(try end_of_string(value, 0))..] } else { value }
}

// Returns the offset after the quote that closes the one at `start`.
fn end_of_string(text: [u8], start: Size) -> Size? {
  var at = start + 1
  while at < text.size {
    at += try text[at..].find_in(quotes_and_backslashes)
    if text[at] == '"' { return at + 1 }
    at += 2
  }

  none
}
