// What a file's name says: whose log it is, and where it stands in the rotation. A name never says
// which times the file covers.

// A date's key sorts as the date does.
pub type Generation = unmarked | numbered(Int) | dated(key: Text)

// `service` is the path that the live log would have, and `stem` is the last part of that.
// `is_copy` is for an ending such as .bak.
pub data Name { service: Text, stem: Text, generation: Generation, is_copy: Bool = false }

const compressed_endings: List<Text> = [".gz", ".bz2", ".xz", ".zst", ".lz4", ".zip", ".Z"]
const copy_endings: List<Text> = [".old", ".bak", ".backup", ".copy", ".orig", ".save", "~"]

// Rotators move old logs to subfolders with these names.
const archive_folders: List<Text> = ["old", "archive", "archives", "archived", "rotated"]

const digits = ascii_set_where(c => c is '0'..='9')
const hex_digits = ascii_set("0123456789abcdef")
const separators = ascii_set("-+_.:TZ")

// A run of this many hex digits is an id, such as a container's, and has no date in it.
const min_id_size = 32

// The names that a survey found. They decide whether the number in app.1.log is a rotation's.
pub type Catalog {
  files: Set<(Text, Text)> = Set(),     // each by its live log's folder, and its own name
  real_paths: Map<Text, Text> = Map(),  // for a folder that was reached by several paths
}

pub fn Catalog.new() -> Catalog { Catalog {} }

pub fn Catalog.add(edit self, path: Str) {
  (folder, file) = split_path(path)
  @files.add((home_of(folder), copy file))
}

pub fn Catalog.add_real_path(edit self, path: Str, real_path: Str) {
  @add(real_path)
  @real_paths[path] = real_path
}

pub fn Catalog.parse(self, path: Str) -> Name {
  (folder, file) = split_path(path)
  name = parse_file(file, other => {
    @has_beside(path, other) or (@real_paths.get(path) is some(real) and @has_beside(real, other))
  })

  Name { ..name, service: "{home_of(folder)}{name.stem}" }
}

fn Catalog.has_beside(self, path: Str, file: Str) -> Bool {
  @files.has((home_of(split_path(path).0), copy file))
}

// The folder of the live log.
pub fn Name.home(self) -> Str { @service.trim_suffix(@stem) }

// The folder of the live logs whose files are in this one. It ends in a slash, or is empty.
pub fn home_of(folder: Str) -> Text {
  path = tidy(folder)
  (parent, subfolder) = split_path(path)
  is_home = not subfolder.is_empty() and not archive_folders.any(name => name == subfolder)
  if is_home { "{path}/" } else { parent }
}

// Drops the dots and slashes that make no difference. A `..` stays, since it may follow a link.
pub fn tidy(path: Str) -> Text {
  parts = path.split('/').filter(part => part != "" and part != ".")
  "{if path.starts_with("/") { "/" } else { "" }}{parts.join("/")}"
}

pub fn last_part(path: Str) -> Str { split_path(path).1 }

// The folder keeps its slash.
pub fn split_path(path: Str) -> (Str, Str) {
  at = path.find_last('/').map(slash => slash + 1) else 0
  (path[..at], path[at..])
}

// A name may have been marked more than once, as app-2027-01-07.log.1.gz was. Its place in the
// rotation comes from its date, if it has one.
fn parse_file(file: Str, is_found: fn(Str) -> Bool) -> Name {
  var stem = copy file, generation = Generation.unmarked, is_copy = false
  loop {
    original = cut_ending(stem, copy_endings)
    if original is not none { is_copy = true }
    if (original else cut_ending(stem, compressed_endings)) is some(rest) {
      stem = rest
      continue
    }

    // app.1.log.gz is a rotation if there's an app.log or an app.log.gz. Beside a date, as in
    // app.8080.2027-01-07.log, an inner number is part of the name.
    endings = if generation is :unmarked { file[stem.size..] } else { "" }
    inner = if generation is :dated(_) { none } else { cut_inner_number(stem) }
    is_rotated = inner is some((live, _)) and (is_found(live) or is_found("{live}{endings}"))
    (rest, mark) = cut_date(stem)
      else cut_last_number(stem)
      else (if is_rotated { inner } else { none })
      else return Name { service: stem, stem, generation, is_copy }
    stem = rest
    if generation is :unmarked { generation = mark }
  }
}

fn cut_ending(name: Str, endings: [Text]) -> Text? {
  for ending in endings {
    if name.strip_suffix(ending) is some(rest) and not rest.is_empty() { return rest }
  }

  none
}

// app.log-20270107, app-2027-01-07T14-00.log or app.2027-01-07.3.log
fn cut_date(name: Str) -> (Text, Generation)? {
  for start in 0..name.size {
    if not name[start].is_digit() or (start > 0 and name[start - 1].is_digit()) { continue }
    end = end_of_numbers(name, start)
    numbers = name[start..end].split_in(separators).list()
    if not is_date(numbers) or is_in_id(name, start) { continue }

    before = if start == 0 { "*" } else { name[..start].trim_suffix("-").trim_suffix("_") }
    key = numbers.map(number => number.pad_start(20, '0')).join("")
    return ("{before.trim_suffix(".")}{name[end..]}", :dated(key))
  }

  none
}

fn is_in_id(name: Str, at: Size) -> Bool {
  start =
    name.bytes[..at].find_last_where(byte => not hex_digits.has(byte)).map(it => it + 1) else 0
  name.skip(start, hex_digits) - start >= min_id_size
}

// Passes over numbers that have one separator between each and the next.
fn end_of_numbers(name: Str, start: Size) -> Size {
  var end = end_of_number(name, start)
  while end + 1 < name.size and separators.has(name[end]) and name[end + 1].is_digit() {
    end = end_of_number(name, end + 1)
  }

  end
}

// A time in UTC may end in Z.
fn end_of_number(name: Str, start: Size) -> Size {
  end = name.skip(start, digits)
  starts_word = name.get(end + 1) is some(next) and next.is_letter()
  if name.get(end) == 'Z' and not starts_word { end + 1 } else { end }
}

// A date begins with a year and a month, or is the seconds since 1970.
fn is_date(numbers: [Str]) -> Bool {
  first = numbers[0]
  if first.size == 10 and first.starts_with("1") { return true }
  joined = numbers.join("")
  if first.size < 4 or first.size % 2 != 0 or joined.size < 6 { return false }
  joined.starts_with("20") and joined[4..6].parse_digits(10) is some(1..=12)
}

// app.log.1, but not the address in 10.0.0.1
fn cut_last_number(name: Str) -> (Text, Generation)? {
  (rest, some(last)) = name.cut_last('.') else return none
  if rest.cut_last('.').1 is some(middle) and number_in(middle) is not none { return none }
  (rest, :numbered(try number_in(last)))
}

// app.1.log
fn cut_inner_number(name: Str) -> (Text, Generation)? {
  (rest, some(last)) = name.cut_last('.') else return none
  (stem, some(middle)) = rest.cut_last('.') else return none
  if number_in(last) is not none { return none }
  ("{stem}.{last}", :numbered(try number_in(middle)))
}

fn number_in(text: Str) -> Int? { Int.of(try text.parse_digits(10)) }
