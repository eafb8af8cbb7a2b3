// What a file's name says: whose log it is, and where it stands in the rotation. A name never says
// which times the file covers.

// A date's key sorts as the date does.
pub type Generation = unmarked | numbered(Int) | dated(key: Text)

// `service` is the path that the live log would have, and `stem` is the last part of that.
pub data Name { service: Text, stem: Text, generation: Generation }

const compressed_endings: List<Text> = [".gz", ".bz2", ".xz", ".zst", ".lz4", ".zip", ".Z"]
const copy_endings: List<Text> = [".old", ".bak", ".backup", ".copy", ".orig", ".save", "~"]

// Rotators move old logs to subfolders with these names.
const archive_folders: List<Text> = ["old", "archive", "archives", "archived", "rotated"]

const digits = ascii_set_where(c => c is '0'..='9')
const separators = ascii_set("-_.:T")

pub fn parse(path: Str) -> Name {
  (folder, file) = split_path(path)
  plain = without_ending(without_ending(file, compressed_endings), copy_endings)
  (stem, generation) = cut_date(plain) else cut_number(plain) else (copy plain, Generation.unmarked)
  (parent, subfolder) = split_path(folder.trim_suffix("/"))
  home = if archive_folders.any(name => name == subfolder) { parent } else { folder }
  Name { service: "{home}{stem}", stem, generation }
}

// The folder keeps its slash.
fn split_path(path: Str) -> (Str, Str) {
  at = path.find_last('/').map(slash => slash + 1) else 0
  (path[..at], path[at..])
}

fn without_ending(name: Str, endings: [Text]) -> Str {
  from name

  for ending in endings {
    if name.strip_suffix(ending) is some(rest) and not rest.is_empty() { return rest }
  }

  name
}

// app.log-20270107, app-2027-01-07T14-00.log or app.2027-01-07.3.log
fn cut_date(name: Str) -> (Text, Generation)? {
  for start in 0..name.size {
    if not name[start].is_digit() or (start > 0 and name[start - 1].is_digit()) { continue }
    end = end_of_numbers(name, start)
    numbers = name[start..end].split_in(separators).list()
    if not is_date(numbers) { continue }

    before = if start == 0 { "*" } else { name[..start].trim_suffix("-").trim_suffix("_") }
    key = numbers.map(number => number.pad_start(20, '0')).join("")
    return ("{before.trim_suffix(".")}{name[end..]}", :dated(key))
  }

  none
}

// Passes over numbers that have one separator between each and the next.
fn end_of_numbers(name: Str, start: Size) -> Size {
  var end = name.skip(start, digits)
  while end + 1 < name.size and separators.has(name[end]) and name[end + 1].is_digit() {
    end = name.skip(end + 1, digits)
  }

  end
}

// A date begins with a year and a month, or is the seconds since 1970.
fn is_date(numbers: [Str]) -> Bool {
  first = numbers[0]
  if first.size == 10 and first.starts_with("1") { return true }
  joined = numbers.join("")
  if first.size < 4 or first.size % 2 != 0 or joined.size < 6 { return false }
  joined.starts_with("20") and joined[4..6].parse_digits(10) is some(1..=12)
}

// app.log.1 or app.1.log, but neither the address in 10.0.0.1 nor the version in php8.2.log
fn cut_number(name: Str) -> (Text, Generation)? {
  (rest, some(last)) = name.cut_last('.') else return none
  (stem, middle) = rest.cut_last('.')
  if number_in(last) is some(number) {
    if middle is some(part) and number_in(part) is not none { return none }
    return (rest, :numbered(number))
  }

  number = try number_in(try middle)
  if (try stem.bytes.last()).is_digit() { return none }
  ("{stem}.{last}", :numbered(number))
}

fn number_in(text: Str) -> Int? { Int.of(try text.parse_digits(10)) }
