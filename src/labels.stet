// Finds the stamp of a web server's line or an audit record, by the brackets or the word that label
// it. The rest of such a line has text that a visitor or a file's name put there.
import addr
import ./formats { Stamp }

// `at` is the offset of the stamp. Only the text before `start` can be another program's, such as
// syslog's, that passed the line on.
pub data Label { stamp: Stamp, at: Size, start: Size }

// Each kind of line may have the other's label in its text, so the one that starts first counts.
pub fn find(line: [u8]) -> Label? {
  request = of_request(line)
  of_audit(line[..request?.start else line.size]) else request
}

// Reads a stamp such as [07/Jan/2027:14:03:22 +0100] from the start of `text`.
pub fn read_bracketed(text: [u8]) -> Stamp? {
  if text is ['[', _, _, '/', ..] { formats.read_calendar(text[1..]) } else { none }
}

fn of_audit(line: [u8]) -> Label? {
  start = try line.find_bytes("audit(")
  at = start + "audit(".size
  Label { stamp: try formats.read_epoch(line[at..]), at, start }
}

fn of_request(line: [u8]) -> Label? {
  first = try first_bracketed(line)
  quote = line.find_bytes(" \"")
  start = start_of_clients(line[..min(first.at, quote else line.size)])

  // After a client comes a user's name, which may look like a stamp but can't have a bare quote. So
  // the real stamp is the one just before the quoted request.
  may_be_user_name = start < first.at
  last = if may_be_user_name and quote is some(end) {
    bracketed_at_end(line[..end], after: first.at)
  } else {
    none
  }

  Label { ..(last else first), start }
}

// Reads the stamp that `text` ends with, if that's a word of its own and begins after this offset.
fn bracketed_at_end(text: [u8], after: Size) -> Label? {
  if not text.ends_with("]") { return none }
  at = try text.find_last('[')
  if at <= after or text[at - 1] != ' ' { return none }
  Label { stamp: try read_bracketed(text[at..]), at, start: at }
}

// The stamp is in the line's first brackets, or in any that follow the dash after its client.
fn first_bracketed(line: [u8]) -> Label? {
  first = try line.find('[')
  var at = first
  loop {
    if read_bracketed(line[at..]) is some(stamp) {
      if at != first and not line[..at].contains(" - ") { return none }
      return Label { stamp, at, start: at }
    }

    at += 1 + (try line[at + 1..].find('['))
  }
}

// Returns where a text such as "10.0.0.1, 10.0.0.2 - ann " begins in what's `before` a stamp.
fn start_of_clients(before: [u8]) -> Size {
  for end, byte in before {
    if byte != ' ' or not before[end..].starts_with(" - ") { continue }
    var start = start_of_host(before[..end])
    if before[end..] != " - - ".bytes and not is_host(before[start..end]) { continue }
    while before[..start].strip_suffix(", ") is some(proxies) { start = start_of_host(proxies) }
    return start
  }

  before.size
}

// Returns whether the first word is followed by what follows a proxy or a client, which a visitor
// may forge.
pub fn may_begin_with_client(line: [u8]) -> Bool {
  (word, some(rest)) = line.cut(' ') else return false
  word.ends_with(",") or rest.starts_with("- ")
}

const host_characters =
  ascii_set_where(c => c is 'a'..='z' | 'A'..='Z' | '0'..='9' | '.' | ':' | '-')

fn start_of_host(text: [u8]) -> Size { text.trim_end_chars(host_characters).size }

// A level or a time of day may come before a dash too.
fn is_host(word: [u8]) -> Bool {
  word.cut(':').0.has('.') or word == "localhost".bytes or addr.parse(word) is not none
}
